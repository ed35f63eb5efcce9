import test_tabs { css, open_tab, wait }

with test_tabs

test "the help opens and closes" {
  tab = open_tab("/")
  tab.press("?")
  expect tab.has_text(css("dialog"), "they cancel, one for one")
  expect tab.has_text(css("dialog"), "Drawing sends the child away")
  expect tab.has_text(css("dialog"), "A secret must be drawn on purple jelly")
  expect tab.has_text(css("dialog"), "The tester reads the jelly at its tip")
  for words in ["Make a hunt", "Next secret", "Undo", "Hide them", "Copy link", "your score"] {
    expect tab.has_text(css("dialog"), words)
  }

  tab.click("Back to the jelly")
  expect tab.count(css("dialog")) == 0
}

test "the help opens at its beginning, in any window" {
  set_time_limit(10m)
  tab = open_tab("/")
  for (width, height) in [(844, 390), (800, 520), (320, 640), (1280, 800)] {
    tab.resize(width, height)
    tab.press("?")
    wait(500ms)
    expect tab.bounding_box(css("dialog h2")).y >= tab.bounding_box(css("dialog")).y
    tab.press("escape")
  }
}
