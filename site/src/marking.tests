import random
import test_tabs { BrowserTab, css, open_tab, wait }
import ./playing { enter, go_to, two_claves }
import ./reading { draft, hands, lit_in, marked_in, song_in, text_of, tied }
import ./rules/rhythm { Ending, Rhythm, shortest_chain }
import ./rules/sketches { marks }
import ./rules/song_code { decode }
import ./sound/listening { FakeSpeaker, heard }
import ./sound/speaker { Speaker }

with test_tabs, Speaker = FakeSpeaker {}

test "a son clave and a rumba clave are built, and each of their steps is lit and heard in turn" {
  tab = open_tab("/")
  tab.type("Tempo", "240")
  enter(tab, two_claves)
  tab.click("Build the shortest chain")
  expect tab.is_visible("16 people") and tied(tab) == "1 4 10 14 16"
  expect hands(tab) == "...x.x...x..x..x" and text_of(tab, ".length") == "9,765 beats"
  wait(125ms)
  var count = 0
  for step, is_hit in marks(two_claves) {
    expect lit_in(tab) == "{step + 1}"
    expect heard()[count..].has("woodblock") == is_hit
    count = heard().size
    wait(250ms)
  }

  expect text_of(tab, ".showing") == "Beat 33" and tab.count(css(".step.current")) == 0
  tab.click("Pause")
  count = heard().size
  go_to(tab, 24)
  expect lit_in(tab) == "24" and heard()[count..].has("woodblock")
}

test "the score marks the rhythm only while the chain is the one that was built" {
  tab = open_tab("/")
  tab.click("Shave and a Haircut")
  tab.click("Build the shortest chain")
  tab.click("One beat")
  expect marked_in(tab) == 14 and lit_in(tab) == "2"
  tab.click("String from person 1")
  expect tab.count(css(".tapped, .step.current")) == 0
}

test "a built rhythm that Undo brings back is lit and marked" {
  tab = open_tab("/")
  enter(tab, two_claves)
  for button in ["Build the shortest chain", "Clear", "Shave and a Haircut"] { tab.click(button) }
  for button in ["Build the shortest chain", "Undo", "Undo", "Undo"] { tab.click(button) }
  expect tab.is_visible("16 people") and tab.value("Tempo") == "220"
  wait(100ms)
  for step in 1..=32 {
    expect lit_in(tab) == "{step}" and marked_in(tab) == 32
    wait(1m / 220)
  }

  expect lit_in(tab) == ""
}

test "a built rhythm is lit and marked after a reload, for as long as its chain is on the stage" {
  tab = open_tab("/")
  enter(tab, two_claves)
  tab.click("Build the shortest chain")
  tab.reload()
  expect lit_in(tab) == "1" and text_of(tab, ".yours") == "Your rhythm"
  go_to(tab, 24)
  expect lit_in(tab) == "24"
  go_to(tab, 33)
  expect lit_in(tab) == ""
  for button in ["Rewind", "String from person 2"] { tab.click(button) }
  expect lit_in(tab) == "" and tab.count(css(".tapped, .yours")) == 0
  tab.click("Undo")
  expect lit_in(tab) == "1" and marked_in(tab) == 32
}

test "a rhythm that was never built is lit and marked if a link has its chain" {
  tab = open_tab("/")
  enter(tab, "xx.x")
  tab.visit("/?song=2.3.3.0.90-0.0.0-0.0.0-0.0.0-2.0.0-0.0.0-0.0.0")
  expect lit_in(tab) == "1" and marked_in(tab) == 4
  tab.click("One beat")
  expect lit_in(tab) == "2" and tab.stored(:local, "song") is none
}

test "the last build stays marked when the pad is changed, and lit when only the switch is" {
  tab = open_tab("/")
  for button in ["Shave and a Haircut", "Build the shortest chain", "Pause"] { tab.click(button) }
  tab.click("Make them repeat it")
  expect lit_in(tab) == "1" and marked_in(tab) == 14
  tab.click("Clear")
  expect lit_in(tab) == "" and marked_in(tab) == 14
}

test "a shorter or a longer rhythm with the same chain is lit too, and both are marked" {
  (button, step_count, columns) = each(("Remove the last step", 2, 3), ("Step 4", 4, 4))
  tab = open_tab("/")
  enter(tab, "xxx")
  for pressed in ["Build the shortest chain", "Pause", button] { tab.click(pressed) }
  for beat in 1..=5 {
    go_to(tab, beat)
    expect lit_in(tab) == if beat <= step_count { "{beat}" } else { "" }
    expect marked_in(tab) == columns
  }
}

test "a rhythm that repeats is lit and marked only the first time round" {
  tab = open_tab("/")
  for button in ["Shave and a Haircut", "Make them repeat it"] { tab.click(button) }
  for button in ["Build the shortest chain", "Pause"] { tab.click(button) }
  go_to(tab, 14)
  expect lit_in(tab) == "14"
  go_to(tab, 15)
  expect lit_in(tab) == "" and marked_in(tab) == 14
}

test "a mark needs 7 steps to say whose it is" {
  tab = open_tab("/")
  enter(tab, "x..x.x")
  tab.click("Build the shortest chain")
  expect marked_in(tab) == 6 and text_of(tab, ".yours") == "On its own"
  for button in ["Add a rest", "Build the shortest chain"] { tab.click(button) }
  expect marked_in(tab) == 7 and text_of(tab, ".yours") == "Your rhythm On its own"
}

test "all of a long rhythm is marked, and no label runs off the end on a phone" {
  (step_count, width, labels) = each(
    (25, "78.125%", "Your rhythm On its own"),
    (26, "81.25%", "Your rhythm"),
    (32, "100%", "Your rhythm"),
  )
  tab = open_tab("/")
  tab.resize(320, 800)
  for _ in 0..2 { tab.click("Step {step_count}") }
  for button in ["Build the shortest chain", "Pause", "Rewind"] { tab.click(button) }
  expect tab.attribute(css(".tapped"), "width") == width and text_of(tab, ".yours") == labels
  score = tab.bounding_box(css(".score"))
  expect tab.bounding_boxes(css(".yours"))
    .all(label => label.x + label.width <= score.x + score.width)
}

fn starting_chain(tab: BrowserTab) -> Chain {
  code = song_in(tab) else panic("a link was copied")
  (decode(code) else panic("the page's own link is whole")).chain
}

fn chain_for_pad(tab: BrowserTab) -> Chain? {
  ending: Ending = if tab.is_checked("Make them repeat it") { :repeat } else { :wander }
  shortest_chain(try Rhythm.of(marks(draft(tab))), ending)
}

// These are the buttons of a walk, where one that's listed twice is pressed twice as often.
const walk_buttons: List<Text> = [
  "Step 1", "Step 3", "Add a rest", "Remove the last step", "Make them repeat it",
  "Build the shortest chain", "Build the shortest chain", "Undo", "Undo", "Undo", "Redo",
  "One beat", "One beat", "Rewind", "String from person 1", "Person 1 squeezes",
]

test "however the pad and the stage came to match, the rhythm is lit and marked, and only then" {
  set_time_limit(120s)
  var dice = random.new(each(0..4))
  tab = open_tab("/")
  enter(tab, "x.xx")

  // The chain and the steps of the last build since the page was loaded.
  var remembered: (Chain, Text)? = none
  for _ in 0..50 {
    button = walk_buttons[dice.below(walk_buttons.size)]
    if dice.below(10) == 0 {
      tab.reload()
      remembered = none
    } else if tab.is_enabled(button) {
      tab.click(button)
      if button == "Build the shortest chain" { remembered = (starting_chain(tab), draft(tab)) }
    }

    (chain, steps) = (starting_chain(tab), draft(tab))
    var played = List<Text>()
    if chain_for_pad(tab) == chain { played.push(steps) }
    if remembered is some((built_chain, built_steps)) and built_chain == chain {
      played.push(built_steps)
    }

    beat = text_of(tab, ".showing")["Beat ".size..].to_int() else panic("it's a number")
    expect lit_in(tab) == if played.has(steps) and beat <= steps.size { "{beat}" } else { "" }
    expect marked_in(tab) == (played.map(sketch => sketch.size).max() else 0)

    // Whatever the rule, a lit step is the one that the last person is playing.
    if lit_in(tab).to_int() is some(step) {
      expect step == beat and hands(tab).ends_with(steps[step - 1..step])
    }
  }
}
