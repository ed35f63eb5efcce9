// The page's address, which ends in a hunt's code for as long as that hunt is on the tray.
import browser
import router

// What follows the "#", which is empty if a link was cut just there.
pub fn code() -> Text? { window.location.href.cut('#').1.map(rest => "{rest}") }

pub fn show(code: Str) { router.replace("#{code}") }

pub fn clear() {
  if code() is not none and Href.on_this_site(window.location.pathname) is some(here) {
    router.replace(here)
  }
}

// The page's own address, with no code and no query.
pub fn of_page() -> Text { window.origin + window.location.pathname }
