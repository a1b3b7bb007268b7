import test_tabs { open_tab, wait }
import ./reading { hands }
import ./sound/listening { FakeSpeaker, heard }

with test_tabs, Speaker = FakeSpeaker {}

// The first tune's hands go x..xx.. .x..xx. ..x..xx, and these were worked out from them by hand.
const first_beat: List<Text> = ["handbell 9", "low_bell 9", "bass_drum"]
const second_beat: List<Text> = ["handbell 2", "low_bell 4", "shaker"]
const third_beat: List<Text> = ["handbell 4", "woodblock"]

test "the page is silent until Play, and then sounds each beat once, even across a pause" {
  tab = open_tab("/")
  tab.type("Tempo", "60")
  wait(2s)
  expect heard() == []
  tab.click("Play")
  wait(1500ms)
  tab.click("Pause")
  wait(3s)
  expect heard() == first_beat + second_beat
  tab.click("Play")
  wait(500ms)
  expect heard() == first_beat + second_beat + third_beat
}

test "Play keeps to the tempo until it's paused" {
  tab = open_tab("/")
  tab.type("Tempo", "60")
  tab.click("Play")
  wait(2500ms)
  expect hands(tab) == "..x..xx"
  tab.click("Pause")
  wait(5s)
  expect hands(tab) == "..x..xx"
}

test "One beat stops the music, and sounds the beat that it moves to" {
  tab = open_tab("/")
  tab.type("Tempo", "60")
  tab.click("Play")
  tab.click("One beat")
  wait(3s)
  expect heard() == first_beat + second_beat
}

test "Rewind while playing sounds the first beat again, and gives it its full time" {
  tab = open_tab("/")
  tab.type("Tempo", "60")
  tab.click("Play")
  wait(1700ms)
  tab.click("Rewind")
  wait(700ms)
  expect heard() == first_beat + second_beat + first_beat
}

test "a chain that's changed during a pause is heard from its first beat" {
  tab = open_tab("/")
  tab.click("One beat")
  tab.click("String from person 1")
  tab.click("Play")
  expect heard() == second_beat + second_beat
}

test "a chain that Undo brings back is heard from its first beat" {
  tab = open_tab("/")
  tab.click(each("Person 2 squeezes", "Add a person", "String from person 1"))
  tab.click("One beat")
  earlier = heard()
  tab.click("Undo")
  tab.click("Play")
  expect heard() == earlier + first_beat
}

test "a change while playing neither repeats a beat nor moves the next one" {
  tab = open_tab("/")
  tab.type("Tempo", "60")
  tab.click("Play")
  wait(1500ms)
  tab.click("Add a person")
  wait(400ms)
  expect heard() == first_beat + second_beat
  wait(200ms)
  expect heard() == first_beat + second_beat + third_beat
}

test "a new tempo takes over from the next beat" {
  tab = open_tab("/")
  tab.type("Tempo", "60")
  tab.click("Play")
  tab.type("Tempo", "300")
  wait(1100ms)
  expect heard() == first_beat + second_beat
  wait(200ms)
  expect heard() == first_beat + second_beat + third_beat
}
