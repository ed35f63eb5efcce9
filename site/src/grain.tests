test "veins cover a small part of the jelly, and let liquid through much faster" {
  seed: u16 = each(0, 65_535)
  veins = veins_of(Grid { width: 100, height: 100 }, seed)
  expect veins.all(vein => 0 <= vein <= 1) and 500 < veins.count(vein => vein > 0.5) < 3000
  expect of_vein(1).ease > of_vein(0).ease * 5
}
