// The figures under the tray, which count in tenths of a drop.
import ./splash { units_per_drop }
import ./tray { Totals }

pub data Figures { acid: Int, alkali: Int, difference: Int }

pub fn of(totals: Totals) -> Figures {
  // Whoever does the subtraction gets the difference that's shown.
  claim result.acid - result.alkali == result.difference
  claim is_near(result.acid, totals.acid) and is_near(result.alkali, totals.alkali)
  claim is_near(result.difference, totals.acid - totals.alkali)

  // What was poured and what has canceled are each rounded once, so the figures move in step.
  acid_poured = in_tenths(totals.acid + totals.salt)
  alkali_poured = in_tenths(totals.alkali + totals.salt)
  canceled = in_tenths(totals.salt)
  Figures {
    acid: acid_poured - canceled,
    alkali: alkali_poured - canceled,
    difference: acid_poured - alkali_poured,
  }
}

// It's off by less than a tenth of a drop, so none at all shows as 0.0.
spec fn is_near(tenths: Int, units: Int) -> Bool {
  (tenths * units_per_drop - units * 10).abs() < units_per_drop
}

// While the two cancel, the difference stands still and neither figure rises.
pub proof fn fall_together(was: Totals, now: Totals) {
  require was.acid - now.acid == was.alkali - now.alkali == now.salt - was.salt
    and now.salt >= was.salt
  claim of(now).difference == of(was).difference
  claim of(now).acid <= of(was).acid and of(now).alkali <= of(was).alkali
}

fn in_tenths(units: Int) -> Int { (units * 10 + units_per_drop / 2).floor_div(units_per_drop) }

pub fn written(tenths: Int) -> Text {
  "{if tenths < 0 { "−" } else { "" }}{tenths.abs() / 10}.{tenths.abs() % 10}"
}

expect [0, -1, 2_800_000, -7_000_000].map(units => written(in_tenths(units)))
  == ["0.0", "0.0", "1.0", "−2.5"]
