import test_tabs { css, open_tab }
import ../reading { hands, text_of }
import ../sound/listening { FakeSpeaker }
import ../sound/speaker { Speaker }

with test_tabs, Speaker = FakeSpeaker {}

test "the first tune's loop is as long as seven people's can be" {
  tab = open_tab("/")
  expect text_of(tab, ".figures") == "Repeats every 127 beats 35 seconds On beat 1"
  expect text_of(tab, ".verdict") == "That's the longest loop that 7 people can make."
  tab.type("Tempo", "60")
  expect text_of(tab, ".time") == "2 min 7 s"
}

test "the hands on the stage first come back after the number of beats that's reported" {
  tab = open_tab("/")
  tab.click("String from person 3")
  expect text_of(tab, ".length") == "7 beats"
  expect text_of(tab, ".verdict")
    == "With other strings, 7 people can go 127 beats without repeating."
  for beat in 2..=7 {
    tab.click("One beat")
    expect hands(tab) != "x..xx.." and text_of(tab, ".progress") == "On beat {beat}"
  }

  tab.click("One beat")
  expect hands(tab) == "x..xx.." and text_of(tab, ".progress") == "On beat 1"
}

test "a lead-in is told apart from the loop, and so is running out of squeezes" {
  tab = open_tab("/")
  tab.click("String from person 7")

  // The hands go x..xx.. .x..xx. ..x..xx, and then x..x..x starts a loop of three.
  expect text_of(tab, ".length") == "3 beats" and text_of(tab, ".progress") == "Lead-in 1 of 3"
  expect tab.has_text(css(".verdict"), "a lead-in of 3 beats")
  for progress in ["Lead-in 2 of 3", "Lead-in 3 of 3", "On beat 1", "On beat 2"] {
    tab.click("One beat")
    expect text_of(tab, ".progress") == progress
  }

  tab.click("Rewind")
  tab.click("String from person 3")
  expect text_of(tab, ".length") == "1 beat"
  expect tab.has_text(css(".verdict"), "run out after 7 beats")
}

test "the longest loop can be tied even when nobody is squeezing" {
  tab = open_tab("/")
  for person in [1, 4, 5] { tab.click("Person {person} squeezes") }
  expect tab.has_text(css(".verdict"), "Nobody is squeezing.")
  for _ in 0..9 { tab.click("Add a person") }
  tab.click("Tie the longest loop")
  expect text_of(tab, ".figures") == "Repeats every 65,535 beats 4 h 58 min On beat 1"
}

test "the wheel's thread visits the patterns in the order that they're played" {
  tab = open_tab("/")
  for _ in 0..5 { tab.click("Remove the last person") }
  tab.click("Tie the longest loop")

  // Two people have four pins, one at each corner, and go through the patterns 1, 3 and 2.
  expect tab.attribute(css(".thread"), "points") == "67.9,-67.9 -67.9,67.9 -67.9,-67.9 67.9,-67.9"
  tab.click("One beat")
  expect tab.attribute(css(".needle"), "points") == "-67.9,67.9 -67.9,-67.9"
  expect tab.count(css(".bead[cx^='-67.8'][cy^='67.8']")) == 1
}

test "Undo and Redo of any change to the chain keep the stage and the report together" {
  tab = open_tab("/")

  // This leaves a ring of six, which repeats sooner because its two squeezes are evenly spaced.
  for button in [
    "Remove the last person",
    "String from person 3",
    "String from person 6",
    "Person 5 squeezes",
  ] {
    tab.click(button)
  }

  (change, changed_hands, changed_length) = each(
    ("Person 2 squeezes", "xx.x..", "6 beats"),
    ("Add a person", "x..x...", "3 beats"),
    ("String from person 6", "x..x..", "1 beat"),
  )
  tab.click(change)
  tab.click("One beat")
  tab.click("Undo")
  expect hands(tab) == "x..x.." and text_of(tab, ".length") == "3 beats"
  expect text_of(tab, ".progress") == "On beat 1"
  tab.click("One beat")
  tab.click("Redo")
  expect hands(tab) == changed_hands and text_of(tab, ".length") == changed_length
}
