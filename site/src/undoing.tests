import test_tabs { open_tab, wait }
import ./playing { enter, tap_out }
import ./reading { draft, text_of, tied }
import ./sound/listening { FakeSpeaker }
import ./sound/speaker { Speaker }

with test_tabs, Speaker = FakeSpeaker {}

test "one Undo brings back the rhythm that a run of taps replaced" {
  tab = open_tab("/")
  enter(tab, "x..x..x...x.x...")
  tap_out(tab, "xxx")
  expect draft(tab) == "xxx"
  tab.press("ctrl+z")
  expect draft(tab) == "x..x..x...x.x..."
  expect text_of(tab, ".finding")
    == "That takes 8 people and 4 strings. Their chain loops every 255 beats."
  tab.click("Redo")
  expect draft(tab) == "xxx"
}

test "changes to the rhythm and the song are undone in order, and the music plays on" {
  tab = open_tab("/")
  for button in ["Step 1", "String from person 1", "Step 3", "Play"] { tab.click(button) }

  // At 220 beats a minute, the fourth beat comes at 818 ms and the fifth at 1,091 ms.
  wait(1s)
  tab.click("Undo")
  expect draft(tab) == "x" and tied(tab) == "1 3 7" and tab.is_visible("On beat 4")
  wait(200ms)
  expect tab.is_visible("On beat 5")
  tab.click("Undo")
  expect draft(tab) == "x" and tied(tab) == "3 7"
  tab.click("Undo")
  expect draft(tab) == "" and tab.is_disabled("Undo")
}
