import test_tabs { BrowserTab, css, open_tab, wait }
import ../playing { enter, tap_out }
import ../reading { draft, hands, text_of, tied }
import ../rules/sketches { marks, sketch_of }
import ../sound/listening { FakeSpeaker, heard }
import ../sound/speaker { Speaker }

with test_tabs, Speaker = FakeSpeaker {}

// Builds the chain, and says which of the next quarter seconds began with a sound.
fn build_and_listen(tab: BrowserTab, beats: Size) -> Text {
  var count = heard().size, sounded = List<Bool>()
  tab.click("Build the shortest chain")
  for beat in 0..beats {
    wait(if beat == 0 { 125ms } else { 250ms })
    sounded.push(heard().size > count)
    count = heard().size
  }

  sketch_of(sounded)
}

test "a tapped rhythm is heard back at its own tempo, and then the chain goes on by itself" {
  tab = open_tab("/")
  tap_out(tab, "x...x..xx")
  expect draft(tab) == "x...x..xx"
  expect text_of(tab, ".finding")
    == "That takes 4 people and 2 strings. Their chain loops every 15 beats."
  expect build_and_listen(tab, 16) == "x...x..xx.x.xxxx"
  expect tied(tab) == "3 4" and text_of(tab, ".length") == "15 beats"
}

test "the first step isn't lost if the music is already playing, or the chain is built twice" {
  tab = open_tab("/")
  tap_out(tab, "xx.x..x")
  tab.click("Mute Woodblock")
  tab.click("Play")
  wait(900ms)
  expect build_and_listen(tab, 3) == "xx."
  expect build_and_listen(tab, 7) == "xx.x..x"
}

test "steps can be entered by hand, with rests at both ends, and made to repeat" {
  tab = open_tab("/")
  tab.type("Tempo", "240")
  for step in [2, 4, 3, 4] { tab.click("Step {step}") }
  for button in ["Add a rest", "Add a rest", "Remove the last step"] { tab.click(button) }
  expect draft(tab) == ".xx.." and tab.is_visible("5 steps")
  tab.click("Make them repeat it")
  expect build_and_listen(tab, 15) == ".xx...xx...xx.."
}

test "a rhythm that needs more people than fit is kept, but can't be built until it's changed" {
  tab = open_tab("/")
  if each(false, true) { tab.click("Make them repeat it") }
  step = each(17, 32)
  tab.click("Step {step}")
  tab.reload()
  expect draft(tab) == ".".repeat(step - 1) + "x" and tab.is_disabled("Build the shortest chain")
  expect text_of(tab, ".finding")
    == "That takes more than the 16 people who fit. Change or remove some steps."
  tab.click("Remove the last step")
  expect tab.is_enabled("Build the shortest chain")
  tab.click("Undo")
  expect draft(tab).size == step and tab.is_disabled("Build the shortest chain")
}

test "a rhythm that fits only if it isn't repeated says so" {
  tab = open_tab("/")
  for button in ["Step 16", "Add a rest", "Make them repeat it"] { tab.click(button) }
  expect text_of(tab, ".finding")
    == "Repeating that takes more than the 16 people who fit. They can play it once."
  expect tab.is_disabled("Build the shortest chain")
  for button in ["Make them repeat it", "Build the shortest chain"] { tab.click(button) }
  expect tab.is_visible("16 people")
}

test "a key that's held on the pad taps once, and so does a finger" {
  tab = open_tab("/")
  key = each("space", "enter")
  tab.focus("Tap")
  tab.key_down(key)
  wait(200ms)
  tab.key_repeat(key)
  wait(200ms)
  tab.key_up(key)
  expect draft(tab) == "x"
  tab.finger_down("Tap", 20.0, 20.0)
  wait(200ms)
  tab.finger_up()
  expect draft(tab) == "xx"
}

test "on a phone, building a chain brings the stage into view" {
  tab = open_tab("/")
  tab.resize(390, 700)
  tab.click("Shave and a Haircut")
  expect tab.bounding_box(css(".stage")).y < -200.0
  tab.click("Build the shortest chain")
  expect -1.0 <= tab.bounding_box(css(".stage")).y < 400.0
}

test "two bars of steps are as large as one bar was, with a line between them" {
  tab = open_tab("/")
  (width, step_width) = each((1280, 31.8), (390, 38.5), (320, 29.8))
  tab.resize(width, 800)
  steps = tab.bounding_boxes(css(".step"))
  expect steps.size == 32 and steps.all(step => step.width >= step_width and step.height >= 30.3)
  line = tab.bounding_box(css(".steps hr"))
  expect line.height >= 1.0 and line.width > 8.0 * step_width
  expect steps[..16].all(step => step.y + step.height < line.y)
  expect steps[16..].all(step => step.y > line.y + line.height)
  expect not tab.overflows_horizontally(css("html"))
}

fn shows_build(tab: BrowserTab) -> Bool {
  (page, build) = (tab.bounding_box(css(".page")), tab.bounding_box("Build the shortest chain"))
  build.y + build.height - page.y <= 800.0
}

test "at 1280 by 800, Build shows without scrolling, whatever the pad and the report say" {
  // These have the longest loop, a long lead-in to silence, and a lead-in to a loop.
  chain = each("16.1.46080", "16.1.0", "16.1.3")
  tab = open_tab("/?song={chain}.0.60-0.0.0-0.0.0-0.0.0-8.0.0-0.0.0-0.0.0")
  tab.resize(1280, 800)
  expect tab.is_visible("16 people") and shows_build(tab)
  for button in ["Step 16", "Add a rest", "Make them repeat it", "Step 16", "Step 32"] {
    tab.click(button)
    expect shows_build(tab)
  }
}

test "a rhythm that was made to repeat can be left to wander again" {
  tab = open_tab("/")
  for button in ["Step 1", "Add a rest", "Make them repeat it"] { tab.click(button) }
  expect text_of(tab, ".finding")
    == "That takes 2 people and 1 string. Their chain loops every 2 beats."
  tab.click("Make them repeat it")
  expect text_of(tab, ".finding")
    == "That takes 1 person and 0 strings. Their chain ends in silence."
}

test "sixteen steps are all heard, even those that need everyone or have no hit" {
  tab = open_tab("/")
  tab.type("Tempo", "240")
  sketch = each("...............x", "x..x.xx...xxxx.x", "................")
  for _ in 0..2 { tab.click("Step 16") }
  for step, is_hit in marks(sketch) {
    if is_hit { tab.click("Step {step + 1}") }
  }

  expect build_and_listen(tab, 16) == sketch
}

test "five people can repeat a rhythm of 31 steps" {
  tab = open_tab("/")
  enter(tab, "x....x..x.xx..xxxxx...xx.xxx.x.")
  tab.click("Make them repeat it")
  expect text_of(tab, ".finding")
    == "That takes 5 people and 2 strings. Their chain loops every 31 beats."
  tab.click("Build the shortest chain")
  expect tied(tab) == "3 5" and hands(tab) == "....x"
}

test "Shave and a Haircut has the chain that it had when the pad held one bar" {
  tab = open_tab("/")
  for button in ["Shave and a Haircut", "Build the shortest chain"] { tab.click(button) }
  expect tab.is_visible("14 steps") and tab.is_visible("8 people")
  expect tied(tab) == "3 4 7 8" and text_of(tab, ".length") == "217 beats"
}
