import test_tabs { css, open_tab, role, wait }
import ./reading { hands, text_of, tied }

with test_tabs

test "the keys play, step, rewind, undo and redo" {
  tab = open_tab("/")
  tab.press("b")
  expect hands(tab) == ".x..xx."
  tab.press("r")
  expect hands(tab) == "x..xx.."
  tab.click("String from person 1")
  tab.press("ctrl+z")
  expect tied(tab) == "3 7"
  tab.press("ctrl+shift+z")
  expect tied(tab) == "1 3 7"
  tab.press("p")
  expect tab.is_visible("Pause")
}

test "T taps once, however long it's held" {
  tab = open_tab("/")
  tab.key_down("t")
  wait(300ms)
  tab.key_repeat("t")
  tab.key_up("t")
  for _ in 0..2 {
    wait(300ms)
    tab.press("t")
  }

  expect text_of(tab, ".step[aria-pressed=true]") == "1 3 4"
}

test "the help opens and closes" {
  tab = open_tab("/")
  tab.click("How it works")
  expect tab.has_text(role(:dialog), "Tap a rhythm")
  tab.click("Close")
  expect tab.count(role(:dialog)) == 0
}

test "sixteen people fit on a phone and a tablet" {
  tab = open_tab("/")
  tab.resize(each(360, 720), 800)
  tab.click("Tunes")
  tab.click("All Night Long")
  expect not tab.overflows_horizontally(css("html"))
  (place, peg) =
    (tab.bounding_box(css(".place:last-child")), tab.bounding_box("Chime watches person 16"))
  expect (place.x - peg.x).abs() < 1.0
}

test "no run of clicks and keys breaks the page" {
  set_time_limit(120s)
  open_tab("/").run_random_steps(80)
}
