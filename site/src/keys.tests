import test_tabs { open_tab, wait }
import ./reading { draft, hands, text_of, tied }

with test_tabs

test "the keys play, step, rewind, undo and redo" {
  tab = open_tab("/")
  tab.press("b")
  expect hands(tab) == ".x..xx."
  tab.press("r")
  expect hands(tab) == "x..xx.."
  tab.click("String from person 1")
  tab.press("ctrl+z")
  expect tied(tab) == "3 7"
  tab.press("ctrl+shift+z")
  expect tied(tab) == "1 3 7"
  tab.press("p")
  expect tab.is_visible("Pause")
}

test "T taps once, however long it's held" {
  tab = open_tab("/")
  tab.key_down("t")
  wait(300ms)
  tab.key_repeat("t")
  tab.key_up("t")
  for _ in 0..2 {
    wait(300ms)
    tab.press("t")
  }

  expect text_of(tab, ".step[aria-pressed=true]") == "1 3 4"
}

test "T doesn't tap while the help or the Tunes menu is open" {
  tab = open_tab("/")
  for button in ["How it works", "Tunes"] {
    tab.click(button)
    tab.press("t")
    tab.press("escape")
    expect draft(tab) == ""
  }

  tab.press("t")
  expect draft(tab) == "x"
}

test "holding P doesn't pause the music again" {
  tab = open_tab("/")
  tab.key_down("p")
  tab.key_repeat("p")
  tab.key_up("p")
  expect tab.is_visible("Pause")
}
