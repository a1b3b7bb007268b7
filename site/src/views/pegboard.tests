import test_tabs { css, open_tab }
import ../reading { text_of }
import ../sound/listening { FakeSpeaker, heard }
import ../sound/speaker { Speaker }

with test_tabs, Speaker = FakeSpeaker {}

test "the pegs of squeezing hands are lit, and so are the instruments that they sound" {
  tab = open_tab("/")
  expect text_of(tab, ".handbell .peg.lit") == "1 4" and text_of(tab, ".low_bell .peg.lit") == "2 3"
  expect text_of(tab, ".sounding .name") == "Handbell Low bell Bass drum"
}

test "a bell's pegs are numbered afresh when one is pulled, and it plays their sum" {
  tab = open_tab("/")
  tab.click("Handbell watches person 1")
  expect text_of(tab, ".handbell .peg[aria-pressed=true]") == "1 2 3"
  tab.click("One beat")
  expect text_of(tab, ".handbell .peg.lit") == "1"
  expect heard() == ["handbell 0", "low_bell 4", "shaker"]
}

test "muting, a trigger and the scale each change what's heard" {
  tab = open_tab("/")
  tab.click("Mute Shaker")
  tab.type("Woodblock plays on", "any")
  tab.type("Scale", "Dusky scale")
  tab.click("One beat")
  expect heard() == ["handbell 3", "low_bell 5", "woodblock"]
  tab.click("Mute Shaker")
  expect tab.count(css(".shaker.sounding")) == 1
}

test "someone who is removed gets their pegs back, even after a reload" {
  tab = open_tab("/")
  tab.click("Remove the last person")
  expect text_of(tab, ".chime .peg[aria-pressed=true]") == "1 2"
  tab.click("Chime watches person 1")
  tab.reload()
  tab.click("Add a person")
  expect text_of(tab, ".chime .peg:last-child[aria-pressed=true]") == "4"
}
