import test_tabs { open_tab }
import ../playing { pick }
import ../reading { draft, hands, text_of, tied }
import ../sound/listening { FakeSpeaker }
import ../sound/speaker { Speaker }

with test_tabs, Speaker = FakeSpeaker {}

test "each tune plays from its start, and has the loop that the menu promised" {
  tab = open_tab("/")
  for tune in tunes.all {
    pick(tab, tune.title)
    expect tune.blurb.ends_with(" {text_of(tab, ".length")}")
    expect tab.is_visible("Pause") and tab.is_visible("On beat 1")
  }
}

test "each surprise is another chain" {
  tab = open_tab("/")
  tab.click("Surprise me")
  first = (hands(tab), tied(tab))
  tab.click("Surprise me")
  expect (hands(tab), tied(tab)) != first and tab.is_visible("Pause")
}

test "Undo brings back the song that a built chain replaced, and Redo replaces it again" {
  tab = open_tab("/")
  expect tab.is_disabled("Undo") and tab.is_disabled("Redo")
  tab.click("Step 3")
  tab.click("Build the shortest chain")
  tab.click("Build the shortest chain")
  tab.click("Undo")
  expect hands(tab) == "x..xx.." and text_of(tab, ".length") == "127 beats"
  expect text_of(tab, ".handbell .peg.lit") == "1 4" and draft(tab) == "..x"
  tab.click("Undo")
  expect draft(tab) == "" and tab.is_disabled("Undo")
  for _ in 0..2 { tab.click("Redo") }
  expect hands(tab) == "x.." and text_of(tab, ".length") == "3 beats"
}

test "undoing a change to the band or the tempo doesn't move the squeezes" {
  tab = open_tab("/")
  tab.type("Tempo", "100")
  tab.click("Handbell watches person 1")
  for tempo in [110, 120, 130] { tab.type("Tempo", "{tempo}") }
  tab.click("One beat")
  tab.click("Undo")
  expect tab.value("Tempo") == "100" and text_of(tab, ".handbell .peg.lit") == "1"
  tab.click("Undo")
  expect hands(tab) == ".x..xx." and text_of(tab, ".handbell .peg.lit") == "2"
}

test "a tempo that's chosen after an Undo can be undone too" {
  tab = open_tab("/")
  for tempo in ["100", "300"] {
    tab.type("Tempo", tempo)
    tab.click("Undo")
    expect tab.value("Tempo") == "220"
  }
}
