import test_tabs { open_tab, role }
import ../playing { pick }
import ../reading { hands, text_of, tied }
import ../sound/listening { FakeSpeaker }
import ../sound/speaker { Speaker }

with test_tabs, Speaker = FakeSpeaker {}

test "each tune plays from its start, and has the loop that the menu promised" {
  tab = open_tab("/")
  for tune in tunes.all {
    pick(tab, tune.title)
    expect tune.blurb.ends_with(" {text_of(tab, ".length")}")
    expect tab.is_visible("Pause") and tab.is_visible("On beat 1")
  }
}

test "each surprise is another chain" {
  tab = open_tab("/")
  tab.click("Surprise me")
  first = (hands(tab), tied(tab))
  tab.click("Surprise me")
  expect (hands(tab), tied(tab)) != first and tab.is_visible("Pause")
}

test "the help opens and closes" {
  tab = open_tab("/")
  tab.click("How it works")
  for words in ["Tap a rhythm", "32 steps", "press its column", "Download MIDI", "Download sound"] {
    expect tab.has_text(role(:dialog), words)
  }

  tab.click("Close")
  expect tab.count(role(:dialog)) == 0
}
