import test_tabs
import ./helpers/looking { look, pixel }
import ./helpers/page { open_plain_tray }

test "veins cover a small part of the jelly, and let liquid through much faster" {
  seed: u16 = each(0, 65_535)
  veins = veins_of(Grid { width: 100, height: 100 }, seed)
  expect veins.all(vein => 0 <= vein <= 1) and 500 < veins.count(vein => vein > 0.5) < 3000
  expect of_vein(1).ease > of_vein(0).ease * 5
}

// On the page.

test "bare jelly has pale veins" with test_tabs {
  set_time_limit(10m)
  tab = open_plain_tray()
  look(tab)
  greens = List.filled_by(100, k => pixel(tab, 250 + k * 3, 130).g)
  expect greens.any(green => green < 28) and greens.any(green => green > 34)
}
