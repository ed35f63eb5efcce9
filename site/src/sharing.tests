import test_tabs { css, role, wait }
import ./helpers/hunts { dot_in_ring, link_to_three_secrets }
import ./helpers/page {
  figures, finds, is_child_on, open_page, pour_fresh, press_at, progress, reload,
}

with test_tabs

const damaged = "This link is damaged, so here's a garden instead."

test "a link that's cut short or altered gets a message and an ordinary garden" {
  set_time_limit(10m)
  whole = link_to_three_secrets()
  altered = "{whole[..40]}{if whole[40] == 'A' { "B" } else { "A" }}{whole[41..]}"
  tab = open_page(each(whole[..whole.size - 1], altered[..], "/#", "/#%zz"), 800, 520)
  wait(200ms)
  expect tab.is_visible(damaged) and progress(tab) == "1 of 6" and is_child_on(tab)
  expect not tab.is_visible("Copy link")

  // The whole link is then pasted into the same tab.
  tab.visit(whole)
  tab.set_gpu_drawing(false)
  wait(200ms)
  expect not tab.is_visible(damaged) and progress(tab) == "0 of 3" and not is_child_on(tab)
}

test "a reload starts a hunt again, until another tray is chosen" {
  set_time_limit(10m)
  tab = open_page(link_to_three_secrets(), 1100, 720)
  expect progress(tab) == "0 of 3" and figures(tab) == ["0.0", "0.0", "0.0"]

  press_at(tab, 868, 240)
  wait(1s)
  expect progress(tab) == "1 of 3" and finds(tab) == ["ёжик 🦔", "?", "?"]

  reload(tab)
  expect progress(tab) == "0 of 3" and figures(tab) == ["0.0", "0.0", "0.0"]

  pour_fresh(tab, "Plain jelly")
  expect tab.address() == "/" and not tab.is_visible("Copy link")

  reload(tab)
  expect progress(tab) == "1 of 6" and not tab.is_visible(damaged)
}

test "Copy link copies the page's address and the hunt, without a query" {
  set_time_limit(10m)
  tab = open_page(link_to_three_secrets().replace("/#", "/?from=chat#"), 800, 520)
  tab.click("Copy link")
  copied = tab.copied() else panic("it was copied")
  expect copied.starts_with("http")
    and copied.ends_with(link_to_three_secrets())
    and not copied.has('?')
  expect tab.is_visible("The link is copied. Send it to a friend!")
}

type Refusing {}

Refusing is Copier {
  fn put(self, _text: Str) -> Copier.put { :refused }
}

test "a link that the browser won't copy is shown" with Copier = Refusing {} {
  set_time_limit(10m)
  tab = open_page(link_to_three_secrets(), 800, 520)
  tab.click("Copy link")
  expect tab.copied() is none and tab.value("Link to this hunt").ends_with(link_to_three_secrets())

  tab.click("Back to the jelly")
  expect tab.count(role(:dialog)) == 0
}

test "the child finds a hunt's secrets, says that it helped, and pours nothing over it" {
  set_time_limit(30m)
  tab = open_page(link_to_three_secrets(), 800, 520)
  tab.click("Play by itself")
  tab.set_frame_rate(15)
  wait(5m)
  expect progress(tab) == "3 of 3" and tab.address() == link_to_three_secrets()
  expect finds(tab).sorted() == ["moon", "secret 2", "ёжик 🦔"]
  expect tab.texts(css(".score")) == ["All found, with 0 drops and 0 lumps. The child helped."]
}

test "Back from a link that was opened in the same tab gives a garden, with the child still off" {
  set_time_limit(10m)
  tab = open_page("/", 800, 520)
  tab.visit(dot_in_ring)
  tab.set_gpu_drawing(false)
  wait(200ms)
  expect progress(tab) == "0 of 2" and tab.is_visible("Copy link")

  tab.back()
  tab.set_gpu_drawing(false)
  wait(200ms)
  expect progress(tab) == "1 of 6" and tab.address() == "/"
  expect not tab.is_visible("Copy link") and not is_child_on(tab)
}
