import test_tabs { css, role, wait }
import ./hunt { supply }
import ./helpers/hunts { link_to_three_secrets }
import ./helpers/looking { is_painted, picture }
import ./helpers/page {
  draw_line, draw_path, drip_round_moon, figures, finds, gauge, hide_three_secrets, is_child_on,
  open_easel, open_page, pour_fresh, press_at, progress, reload,
}

with test_tabs

test "Copy link copies the page's address and the hunt, without a query" {
  set_time_limit(10m)
  tab = open_page(link_to_three_secrets().replace("/#", "/?from=chat#"), 800, 520)
  tab.click("Copy link")
  copied = tab.copied() else panic("it was copied")
  expect copied.starts_with("http")
    and copied.ends_with(link_to_three_secrets())
    and not copied.has('?')
  expect tab.is_visible("The link is copied. Send it to a friend!")
}

type Refusing {}

Refusing is Copier {
  fn put(self, _text: Str) -> Copier.put { :refused }
}

test "a link that the browser won't copy is shown" with Copier = Refusing {} {
  set_time_limit(10m)
  tab = open_page(link_to_three_secrets(), 800, 520)
  tab.click("Copy link")
  expect tab.copied() is none and tab.value("Link to this hunt").ends_with(link_to_three_secrets())

  tab.click("Back to the jelly")
  expect tab.count(role(:dialog)) == 0
}

test "a link opens the hunt from its start in another browser, and leaves the work there alone" {
  set_time_limit(20m)
  maker = open_easel(1100, 720)
  hide_three_secrets(maker)
  (hidden, code) = (picture(maker), maker.address())
  drip_round_moon(maker)
  maker.click("Secret buffer")
  draw_line(maker, (500, 200), (700, 200))
  maker.click("Copy link")
  copied = maker.copied() else panic("it was copied")
  expect progress(maker) == "1 of 3" and copied.ends_with(code)
  maker.close()

  friend = open_page(code, 390, 780, browser: "phone")
  expect progress(friend) == "0 of 3" and figures(friend) == ["0.0", "0.0", "0.0"]
  expect not is_child_on(friend)

  friend.resize(1100, 720)
  expect picture(friend) == hidden

  drip_round_moon(friend)
  friend.resize(390, 780)
  expect finds(friend) == ["moon", "?", "?"] and friend.is_visible("moon")

  pour_fresh(friend, "Make a hunt")
  expect gauge(friend) == supply and friend.value("Name of secret 1") == ""

  draw_path(friend, [(200, 300)])
  friend.visit(code)
  reload(friend)
  pour_fresh(friend, "Make a hunt")
  expect gauge(friend) == supply - 5
}

test "the largest hunt has a link of at most 4,000 characters, which opens it" {
  set_time_limit(20m)
  name = "👩🏻‍❤️‍💋‍👨🏼".repeat(20)
  tab = open_easel()
  for k in 0..6 {
    if k > 0 { tab.click("Next secret") }
    draw_path(tab, [(100 + k * 100, 110)])
    tab.type("Name of secret {k + 1}", name)
  }

  draw_path(tab, List.filled_by(24, k => (80 + k % 2 * 640, 170 + k * 5)))
  expect gauge(tab) == 0 and tab.has_text(css(".gauge"), "No buffer left")
  expect tab.is_disabled("Next secret")

  draw_path(tab, [(200, 380), (400, 380)])
  _ = picture(tab)
  expect is_painted(tab, 80, 170) and not is_painted(tab, 300, 380)

  tab.click("Hide them")
  tab.click("Copy link")
  copied = tab.copied() else panic("it was copied")
  opened = link.hunt_of(copied.cut('#').1 else "") else panic("it's whole")
  expect 3600 < copied.size <= 4000 and opened.sketches.map(sketch => sketch.name) == [name; 6]

  reload(tab)
  press_at(tab, 100, 110)
  wait(1s)
  expect progress(tab) == "1 of 6" and finds(tab)[0] == name
}
