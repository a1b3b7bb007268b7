import random
import test_tabs { BrowserTab, css, open_tab, wait }
import ./playing { enter, go_to, pick, tap_at, two_claves }
import ./reading { draft, hands, song_in, text_of }
import ./rules/chain { Chain }
import ./rules/rhythm { Ending }
import ./rules/sketches { marks }
import ./rules/song_code { decode }
import ./sound/listening { FakeSpeaker }
import ./sound/speaker { Speaker }

with test_tabs, Speaker = FakeSpeaker {}

const cut_short_notice = "Only the first 32 steps were kept."
const son_clave_twice = "x..x..x...x.x...x..x..x...x.x..."
const son_clave_taps: List<Int> = [0, 750, 1500, 2500, 3000, 4000, 4750, 5500, 6500, 7000]

// The pad doesn't show its tempo, but a build takes it.
fn built_tempo(tab: BrowserTab) -> Text {
  tab.click("Build the shortest chain")
  tab.value("Tempo")
}

test "taps that run on past two bars leave the rhythm and its tempo alone" {
  ending: List<Int> = each([8000, 8125], [8125], [8000, 8375], [8000, 8167, 8333, 8500])
  tab = open_tab("/")
  tap_at(tab, son_clave_taps + ending)
  expect draft(tab) == son_clave_twice and tab.is_visible(cut_short_notice)
  tab.click("Undo")
  expect draft(tab) == "" and tab.is_disabled("Undo")
  tab.click("Redo")
  expect draft(tab) == son_clave_twice and built_tempo(tab) == "240"
}

test "a tap can still show a finer beat, and a pause starts afresh after too many taps" {
  tab = open_tab("/")
  tap_at(tab, [0, 500, 1000, 1250])
  expect draft(tab) == "x.x.xx" and built_tempo(tab) == "240"
  wait(3s)
  tap_at(tab, List.filled_by(50, at => at * 250))
  expect draft(tab) == "x".repeat(32) and tab.is_visible(cut_short_notice)
  wait(3s)
  tab.click("Tap")
  expect draft(tab) == "x" and not tab.is_visible(cut_short_notice)
  tab.click("Undo")
  expect draft(tab) == "x".repeat(32) and built_tempo(tab) == "240"
}

fn lit_step(tab: BrowserTab) -> Text { text_of(tab, ".step.current") }

// How many of the score's 32 columns are marked as the player's rhythm.
fn marked_count(tab: BrowserTab) -> Int {
  if tab.count(css(".tapped")) == 0 { return 0 }
  width = tab.attribute(css(".tapped"), "width") else panic("a mark has a width")
  widths = List.filled_by(33, count => "{100.0 * F64(count) / 32.0}%")
  widths.find(width) else panic("a mark covers whole columns")
}

test "a built rhythm that Undo brings back is lit and marked" {
  tab = open_tab("/")
  enter(tab, two_claves)
  for button in ["Build the shortest chain", "Clear", "Shave and a Haircut"] { tab.click(button) }
  for button in ["Build the shortest chain", "Undo", "Undo", "Undo"] { tab.click(button) }
  expect tab.is_visible("16 people") and tab.value("Tempo") == "220"
  wait(100ms)
  for step in 1..=32 {
    expect lit_step(tab) == "{step}" and marked_count(tab) == 32
    wait(1m / 220)
  }

  expect lit_step(tab) == ""
}

test "a built rhythm is lit and marked after a reload, for as long as its chain is on the stage" {
  tab = open_tab("/")
  enter(tab, two_claves)
  tab.click("Build the shortest chain")
  tab.reload()
  expect lit_step(tab) == "1" and text_of(tab, ".yours") == "Your rhythm"
  go_to(tab, 24)
  expect lit_step(tab) == "24"
  go_to(tab, 33)
  expect lit_step(tab) == ""
  for button in ["Rewind", "String from person 2"] { tab.click(button) }
  expect lit_step(tab) == "" and tab.count(css(".tapped, .yours")) == 0
  tab.click("Undo")
  expect lit_step(tab) == "1" and marked_count(tab) == 32
}

test "the last build stays marked when the pad is changed, and lit when only the switch is" {
  tab = open_tab("/")
  for button in ["Shave and a Haircut", "Build the shortest chain", "Pause"] { tab.click(button) }
  tab.click("Make them repeat it")
  expect lit_step(tab) == "1" and marked_count(tab) == 14
  tab.click("Clear")
  expect lit_step(tab) == "" and marked_count(tab) == 14
}

test "a shorter or a longer rhythm with the same chain is lit too, and both are marked" {
  (button, step_count, marked) = each(("Remove the last step", 2, 3), ("Step 4", 4, 4))
  tab = open_tab("/")
  enter(tab, "xxx")
  for pressed in ["Build the shortest chain", "Pause", button] { tab.click(pressed) }
  for beat in 1..=5 {
    go_to(tab, beat)
    expect lit_step(tab) == if beat <= step_count { "{beat}" } else { "" }
    expect marked_count(tab) == marked
  }
}

fn starting_chain(tab: BrowserTab) -> Chain {
  code = song_in(tab) else panic("a link was copied")
  (decode(code) else panic("the page's own link is whole")).chain
}

fn chain_for_pad(tab: BrowserTab) -> Chain? {
  ending: Ending = if tab.is_checked("Make them repeat it") { :repeat } else { :wander }
  shortest_chain(try Rhythm.of(marks(draft(tab))), ending)
}

// These are the buttons of a walk, where one that's listed twice is pressed twice as often.
const walk_buttons: List<Text> = [
  "Step 1", "Step 3", "Add a rest", "Remove the last step", "Make them repeat it",
  "Build the shortest chain", "Build the shortest chain", "Undo", "Undo", "Undo", "Redo",
  "One beat", "One beat", "Rewind", "String from person 1", "Person 1 squeezes",
]

test "however the pad and the stage came to match, the rhythm is lit and marked, and only then" {
  set_time_limit(120s)
  var dice = random.new(each(0..4))
  tab = open_tab("/")
  enter(tab, "x.xx")

  // The chain and the steps of the last build since the page was loaded.
  var last_build: (Chain, Text)? = none
  for _ in 0..50 {
    button = walk_buttons[dice.below(walk_buttons.size)]
    if dice.below(10) == 0 {
      tab.reload()
      last_build = none
    } else if tab.is_enabled(button) {
      tab.click(button)
      if button == "Build the shortest chain" { last_build = (starting_chain(tab), draft(tab)) }
    }

    (chain, steps) = (starting_chain(tab), draft(tab))
    var played = List<Text>()
    if chain_for_pad(tab) == chain { played.push(steps) }
    if last_build is some((built_chain, built_steps)) and built_chain == chain {
      played.push(built_steps)
    }

    beat = text_of(tab, ".showing")["Beat ".size..].to_int() else panic("it's a number")
    expect lit_step(tab) == if played.has(steps) and beat <= steps.size { "{beat}" } else { "" }
    expect marked_count(tab) == (played.map(sketch => sketch.size).max() else 0)

    // Whatever the rule, a lit step is the one that the last person is playing.
    if lit_step(tab).to_int() is some(step) {
      expect step == beat and hands(tab).ends_with(steps[step - 1..step])
    }
  }
}

test "a tap that would fit only by dropping hits is left out, and the pad says so until it's edited" {
  tab = open_tab("/")
  tap_at(tab, List.filled_by(17, at => at * 500) + [8250])
  expect draft(tab) == "x".repeat(17) + ".".repeat(15) and tab.is_visible(cut_short_notice)
  tab.click("Make them repeat it")
  expect tab.is_visible(cut_short_notice)
  for _ in 0..15 {
    tab.click("Remove the last step")
    expect not tab.is_visible(cut_short_notice)
  }

  expect built_tempo(tab) == "120" and tab.is_visible("1 person")
}

test "a rhythm that's entered by hand takes each tune's tempo, until the slider gives it one" {
  tab = open_tab("/")
  enter(tab, "x.xx")
  pick(tab, "Temple Rain")
  expect built_tempo(tab) == "130"
  pick(tab, "Four Friends")
  expect built_tempo(tab) == "240"
  tab.type("Tempo", "100")
  expect built_tempo(tab) == "100"
  pick(tab, "Temple Rain")
  expect built_tempo(tab) == "100"
}

test "a rhythm that was never built is lit and marked if a link has its chain" {
  tab = open_tab("/")
  enter(tab, "xx.x")
  tab.visit("/?song=2.3.3.0.90-0.0.0-0.0.0-0.0.0-2.0.0-0.0.0-0.0.0")
  expect lit_step(tab) == "1" and marked_count(tab) == 4
  tab.click("One beat")
  expect lit_step(tab) == "2" and tab.stored(:local, "song") is none
}

test "a mark needs 7 steps to say whose it is" {
  tab = open_tab("/")
  enter(tab, "x..x.x")
  tab.click("Build the shortest chain")
  expect marked_count(tab) == 6 and text_of(tab, ".yours") == "On its own"
  for button in ["Add a rest", "Build the shortest chain"] { tab.click(button) }
  expect marked_count(tab) == 7 and text_of(tab, ".yours") == "Your rhythm On its own"
}

test "a rhythm that repeats is lit and marked only the first time round" {
  tab = open_tab("/")
  for button in ["Shave and a Haircut", "Make them repeat it"] { tab.click(button) }
  for button in ["Build the shortest chain", "Pause"] { tab.click(button) }
  go_to(tab, 14)
  expect lit_step(tab) == "14"
  go_to(tab, 15)
  expect lit_step(tab) == "" and marked_count(tab) == 14
}
