// Trays that tests set up by hand.
import ../cell { Dose, Liquid }
import ../grid { Side }
import ../secrets { Secret }
import ../surround { Surround }
import ../tray { Grain, Tray }

// It has no veins, and no buffer of its own.
pub fn even_tray(width: Side, height: Side) -> Tray {
  Tray.new(width, height, (_, _) => Grain { capacity: 0, ease: 64 })
}

pub fn wash(edit tray: Tray, liquid: Liquid, dose: Dose) {
  for index in 0..tray.cells.size { _ = tray.pour(index, liquid, dose) }
}

// On a tray of ten cells by two, its outline is the top row and its surround is the other.
pub fn two_row_secret() -> Secret {
  Secret("crab", List.filled_by(10, k => k), Surround([List.filled_by(10, k => 10 + k)]))
}
