import test_tabs { wait }
import ./helpers/hunts { dot_in_ring, link_to_three_secrets }
import ./helpers/page {
  figures, finds, is_child_on, open_page, pour_fresh, press_at, progress, reload,
}

with test_tabs

const damaged = "This link is damaged, so here's a garden instead."

test "a link that's cut short or altered gets a message and an ordinary garden" {
  set_time_limit(10m)
  whole = link_to_three_secrets()
  altered = "{whole[..40]}{if whole[40] == 'A' { "B" } else { "A" }}{whole[41..]}"
  tab = open_page(each(whole[..whole.size - 1], altered[..], "/#", "/#%zz"), 800, 520)
  wait(200ms)
  expect tab.is_visible(damaged) and progress(tab) == "1 of 6" and is_child_on(tab)
  expect not tab.is_visible("Copy link")

  // The whole link is then pasted into the same tab.
  tab.visit(whole)
  tab.set_gpu_drawing(false)
  wait(200ms)
  expect not tab.is_visible(damaged) and progress(tab) == "0 of 3" and not is_child_on(tab)
}

test "a reload starts a hunt again, until another tray is chosen" {
  set_time_limit(10m)
  tab = open_page(link_to_three_secrets(), 1100, 720)
  expect progress(tab) == "0 of 3" and figures(tab) == ["0.0", "0.0", "0.0"]

  press_at(tab, 868, 240)
  wait(1s)
  expect progress(tab) == "1 of 3" and finds(tab) == ["ёжик 🦔", "?", "?"]

  reload(tab)
  expect progress(tab) == "0 of 3" and figures(tab) == ["0.0", "0.0", "0.0"]

  pour_fresh(tab, "Plain jelly")
  expect tab.address() == "/" and not tab.is_visible("Copy link")

  reload(tab)
  expect progress(tab) == "1 of 6" and not tab.is_visible(damaged)
}

test "Back from a link that was opened in the same tab gives a garden, with the child still off" {
  set_time_limit(10m)
  tab = open_page("/", 800, 520)
  tab.visit(dot_in_ring)
  tab.set_gpu_drawing(false)
  wait(200ms)
  expect progress(tab) == "0 of 2" and tab.is_visible("Copy link")

  tab.back()
  tab.set_gpu_drawing(false)
  wait(200ms)
  expect progress(tab) == "1 of 6" and tab.address() == "/"
  expect not tab.is_visible("Copy link") and not is_child_on(tab)
}
