// What it took to find a tray's secrets.

pub type Who = person | child

// The drops and the lumps are the person's own.
pub data Score { drops: Size = 0, lumps: Size = 0, has_child_helped: Bool = false }

pub fn Score.count_drop(edit self, who: Who) {
  if who == :person { @drops += 1 } else { @has_child_helped = true }
}

pub fn Score.count_lump(edit self, who: Who) {
  if who == :person { @lumps += 1 } else { @has_child_helped = true }
}

pub fn Score.written(self) -> Text {
  own =
    "All found, with {@drops.with_noun("drop", "drops")} and {@lumps.with_noun("lump", "lumps")}"
  if @has_child_helped { "{own}. The child helped." } else { own }
}

expect Score { drops: 41, lumps: 2 }.written() == "All found, with 41 drops and 2 lumps"

expect Score { drops: 1, has_child_helped: true }.written()
  == "All found, with 1 drop and 0 lumps. The child helped."
