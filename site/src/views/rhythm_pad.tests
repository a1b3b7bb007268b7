import random
import test_tabs { BrowserTab, css, open_tab, wait }
import ../playing { enter, go_to, pick, tap_out, two_claves }
import ../reading { draft, hands, song_in, text_of, tied }
import ../rules/sketches { marks, sketch_of }
import ../sound/listening { FakeSpeaker, heard }
import ../sound/speaker { Speaker }

with test_tabs, Speaker = FakeSpeaker {}

// Builds the chain, and says which of the next quarter seconds began with a sound.
fn build_and_listen(tab: BrowserTab, beats: Size) -> Text {
  var count = heard().size, sounded = List<Bool>()
  tab.click("Build the shortest chain")
  for beat in 0..beats {
    wait(if beat == 0 { 125ms } else { 250ms })
    sounded.push(heard().size > count)
    count = heard().size
  }

  sketch_of(sounded)
}

test "a tapped rhythm is heard back at its own tempo, and then the chain goes on by itself" {
  tab = open_tab("/")
  tap_out(tab, "x...x..xx")
  expect draft(tab) == "x...x..xx"
  expect text_of(tab, ".finding")
    == "That takes 4 people and 2 strings. Their chain loops every 15 beats."
  expect build_and_listen(tab, 16) == "x...x..xx.x.xxxx"
  expect tied(tab) == "3 4" and text_of(tab, ".length") == "15 beats"
}

test "the first step isn't lost if the music is already playing, or the chain is built twice" {
  tab = open_tab("/")
  tap_out(tab, "xx.x..x")
  tab.click("Mute Woodblock")
  tab.click("Play")
  wait(900ms)
  expect build_and_listen(tab, 3) == "xx."
  expect build_and_listen(tab, 7) == "xx.x..x"
}

test "steps can be entered by hand, with rests at both ends, and made to repeat" {
  tab = open_tab("/")
  tab.type("Tempo", "240")
  for step in [2, 4, 3, 4] { tab.click("Step {step}") }
  for button in ["Add a rest", "Add a rest", "Remove the last step"] { tab.click(button) }
  expect draft(tab) == ".xx.." and tab.is_visible("5 steps")
  tab.click("Make them repeat it")
  expect build_and_listen(tab, 15) == ".xx...xx...xx.."
}

test "tapping pauses the music, and a pause or Clear starts a new rhythm" {
  tab = open_tab("/")
  tab.click("Play")
  tap_out(tab, "xxxx.........x.xx")
  expect draft(tab) == "x.xx" and tab.is_visible("Play") and hands(tab) == "x..xx.."
  tab.click("Clear")
  expect draft(tab) == "" and tab.is_disabled("Build the shortest chain")
  tap_out(tab, "x")
  expect draft(tab) == "x"
  tab.click("Add a rest")
  expect text_of(tab, ".finding")
    == "That takes 1 person and 0 strings. Their chain ends in silence."
}

test "the player is told when there are too many taps" {
  tab = open_tab("/")
  tap_out(tab, "xx.".repeat(12))
  expect draft(tab) == "xx.".repeat(10) + "xx" and tab.is_disabled("Add a rest")
  expect tab.is_visible("Only the first 32 steps were kept.")
}

test "a rhythm that needs more people than fit is kept, but can't be built until it's changed" {
  tab = open_tab("/")
  if each(false, true) { tab.click("Make them repeat it") }
  step = each(17, 32)
  tab.click("Step {step}")
  tab.reload()
  expect draft(tab) == ".".repeat(step - 1) + "x" and tab.is_disabled("Build the shortest chain")
  expect text_of(tab, ".finding")
    == "That takes more than the 16 people who fit. Change or remove some steps."
  tab.click("Remove the last step")
  expect tab.is_enabled("Build the shortest chain")
  tab.click("Undo")
  expect draft(tab).size == step and tab.is_disabled("Build the shortest chain")
}

test "a rhythm that fits only if it isn't repeated says so" {
  tab = open_tab("/")
  for button in ["Step 16", "Add a rest", "Make them repeat it"] { tab.click(button) }
  expect text_of(tab, ".finding")
    == "Repeating that takes more than the 16 people who fit. They can play it once."
  expect tab.is_disabled("Build the shortest chain")
  for button in ["Make them repeat it", "Build the shortest chain"] { tab.click(button) }
  expect tab.is_visible("16 people")
}

test "a key that's held on the pad taps once, and so does a finger" {
  tab = open_tab("/")
  key = each("space", "enter")
  tab.focus("Tap")
  tab.key_down(key)
  wait(200ms)
  tab.key_repeat(key)
  wait(200ms)
  tab.key_up(key)
  expect draft(tab) == "x"
  tab.finger_down("Tap", 20.0, 20.0)
  wait(200ms)
  tab.finger_up()
  expect draft(tab) == "xx"
}

test "the score marks the rhythm only while the chain is the one that was built" {
  tab = open_tab("/")
  tab.click("Shave and a Haircut")
  tab.click("Build the shortest chain")
  tab.click("One beat")
  expect tab.attribute(css(".tapped"), "width") == "43.75%" and text_of(tab, ".step.current") == "2"
  tab.click("String from person 1")
  expect tab.count(css(".tapped, .step.current")) == 0
}

test "on a phone, building a chain brings the stage into view" {
  tab = open_tab("/")
  tab.resize(390, 700)
  tab.click("Shave and a Haircut")
  expect tab.bounding_box(css(".stage")).y < -200.0
  tab.click("Build the shortest chain")
  expect -1.0 <= tab.bounding_box(css(".stage")).y < 400.0
}

test "two bars of steps are as large as one bar was, with a line between them" {
  tab = open_tab("/")
  (width, step_width) = each((1280, 31.8), (390, 38.5), (320, 29.8))
  tab.resize(width, 800)
  steps = tab.bounding_boxes(css(".step"))
  expect steps.size == 32 and steps.all(step => step.width >= step_width and step.height >= 30.3)
  line = tab.bounding_box(css(".steps hr"))
  expect line.height >= 1.0 and line.width > 8.0 * step_width
  expect steps[..16].all(step => step.y + step.height < line.y)
  expect steps[16..].all(step => step.y > line.y + line.height)
  expect not tab.overflows_horizontally(css("html"))
}

fn shows_build(tab: BrowserTab) -> Bool {
  (page, build) = (tab.bounding_box(css(".page")), tab.bounding_box("Build the shortest chain"))
  build.y + build.height - page.y <= 800.0
}

test "at 1280 by 800, Build shows without scrolling, whatever the pad and the report say" {
  // These have the longest loop, a long lead-in to silence, and a lead-in to a loop.
  chain = each("16.1.46080", "16.1.0", "16.1.3")
  tab = open_tab("/?song={chain}.0.60-0.0.0-0.0.0-0.0.0-8.0.0-0.0.0-0.0.0")
  tab.resize(1280, 800)
  expect tab.is_visible("16 people") and shows_build(tab)
  for button in ["Step 16", "Add a rest", "Make them repeat it", "Step 16", "Step 32"] {
    tab.click(button)
    expect shows_build(tab)
  }
}

test "building again keeps a tempo that the player has chosen since" {
  tab = open_tab("/")
  tap_out(tab, "x.xx")
  tab.click("Build the shortest chain")
  tab.type("Tempo", "100")
  tab.click("Build the shortest chain")
  expect tab.value("Tempo") == "100"
}

test "a rhythm that was made to repeat can be left to wander again" {
  tab = open_tab("/")
  for button in ["Step 1", "Add a rest", "Make them repeat it"] { tab.click(button) }
  expect text_of(tab, ".finding")
    == "That takes 2 people and 1 string. Their chain loops every 2 beats."
  tab.click("Make them repeat it")
  expect text_of(tab, ".finding")
    == "That takes 1 person and 0 strings. Their chain ends in silence."
}

test "sixteen steps are all heard, even those that need everyone or have no hit" {
  tab = open_tab("/")
  tab.type("Tempo", "240")
  sketch = each("...............x", "x..x.xx...xxxx.x", "................")
  for _ in 0..2 { tab.click("Step 16") }
  for step, is_hit in marks(sketch) {
    if is_hit { tab.click("Step {step + 1}") }
  }

  expect build_and_listen(tab, 16) == sketch
}

test "a son clave and a rumba clave are built, and each of their steps is lit and heard in turn" {
  tab = open_tab("/")
  tab.type("Tempo", "240")
  enter(tab, two_claves)
  tab.click("Build the shortest chain")
  expect tab.is_visible("16 people") and tied(tab) == "1 4 10 14 16"
  expect hands(tab) == "...x.x...x..x..x" and text_of(tab, ".length") == "9,765 beats"
  wait(125ms)
  var count = 0
  for step, is_hit in marks(two_claves) {
    expect text_of(tab, ".step.current") == "{step + 1}"
    expect heard()[count..].has("woodblock") == is_hit
    count = heard().size
    wait(250ms)
  }

  expect text_of(tab, ".showing") == "Beat 33" and tab.count(css(".step.current")) == 0
  tab.click("Pause")
  count = heard().size
  go_to(tab, 24)
  expect text_of(tab, ".step.current") == "24" and heard()[count..].has("woodblock")
}

test "two bars can be tapped, filled out with rests, and made to repeat" {
  tab = open_tab("/")
  tap_out(tab, "x..x..x...x.x...x..x..x...x.x")
  expect draft(tab) == "x..x..x...x.x...x..x..x...x.x" and not tab.has_text(css(".pad"), "Only")
  for _ in 0..3 { tab.click("Add a rest") }
  expect tab.is_visible("32 steps") and tab.is_disabled("Add a rest")
  for button in ["Make them repeat it", "Build the shortest chain"] { tab.click(button) }
  expect tab.is_visible("16 people") and tied(tab) == "16"
  expect text_of(tab, ".length") == "16 beats" and tab.value("Tempo") == "240"
}

test "five people can repeat a rhythm of 31 steps" {
  tab = open_tab("/")
  enter(tab, "x....x..x.xx..xxxxx...xx.xxx.x.")
  tab.click("Make them repeat it")
  expect text_of(tab, ".finding")
    == "That takes 5 people and 2 strings. Their chain loops every 31 beats."
  tab.click("Build the shortest chain")
  expect tied(tab) == "3 5" and hands(tab) == "....x"
}

test "a tap just after a build starts a new rhythm" {
  tab = open_tab("/")
  tap_out(tab, "x.xx")
  tab.click("Build the shortest chain")
  tap_out(tab, "x")
  expect draft(tab) == "x"
}

test "a rhythm that's built again after Undo or another tune still has the tempo of its taps" {
  tab = open_tab("/")
  tap_out(tab, "x.xx")
  tab.click("Build the shortest chain")
  if each(true, false) { tab.click("Undo") } else { pick(tab, "Temple Rain") }
  tab.click("Build the shortest chain")
  expect tab.value("Tempo") == "240"
}

test "a tempo from before the taps, or one that was undone, doesn't replace theirs" {
  tab = open_tab("/")
  tab.type("Tempo", "100")
  tap_out(tab, "x.xx")
  tab.click("Build the shortest chain")
  expect tab.value("Tempo") == "240"
  if each(false, true) {
    tab.type("Tempo", "500")
    tab.click("Undo")
  }

  tab.click("Undo")
  expect tab.value("Tempo") == "100"
  tab.click("Build the shortest chain")
  expect tab.value("Tempo") == "240"
}

type Move = tap | slide | undo | redo | tune | step | string

// Presses Undo or Redo if it can, and says whether that was for a change to the rhythm.
fn moves_rhythm(tab: BrowserTab, button: Str) -> Bool {
  if tab.is_disabled(button) { return false }
  before = song_in(tab)
  tab.click(button)
  song_in(tab) == before
}

test "whatever comes between builds, a rhythm's tempo is one that the player gave it" {
  set_time_limit(120s)
  var dice = random.new(each(0..3))
  tab = open_tab("/")
  tab.click("Shave and a Haircut")

  // The tempo that the rhythm came with, and each that the slider has been put at since.
  var given: List<Text> = ["320"]

  // The same, for each rhythm that Undo or Redo would bring back.
  var past = List<List<Text>>(), future = List<List<Text>>()
  for _ in 0..12 {
    tab.click("Build the shortest chain")
    expect given.has(tab.value("Tempo"))
    tab.click("Pause")
    for _ in 0..=dice.below(3) {
      match Move.all[dice.below(Move.all.size)] {
        :tap => {
          tempo = [120, 200, 300][dice.below(3)]
          wait(3s)
          tab.press("t")
          wait(1m / tempo)
          tab.press("t")
          past.push(replace(edit given, ["{tempo}"]))
        }
        :slide => {
          tempo = "{401 + dice.below(200)}"
          tab.type("Tempo", tempo)
          given.push(tempo)
        }
        :undo => if moves_rhythm(tab, "Undo") {
          // Shave and a Haircut has to stay, or there would be nothing to build.
          if past.pop() is some(earlier) {
            future.push(replace(edit given, earlier))
          } else {
            tab.click("Redo")
          }
        }
        :redo => if moves_rhythm(tab, "Redo") {
          past.push(replace(edit given, future.pop() else panic("it was undone")))
        }
        :tune => {
          pick(tab, "Temple Rain")
          tab.click("Pause")
        }
        :step => {
          tab.click("Step 3")
          past.push(given)
        }
        :string => tab.click("String from person 1")
      }
    }
  }
}
