import test_tabs { BrowserTab, css, open_tab, wait }
import ./playing { enter, go_to, tap_at, two_claves }
import ./reading { draft, text_of }
import ./sound/listening { FakeSpeaker }
import ./sound/speaker { Speaker }

with test_tabs, Speaker = FakeSpeaker {}

const cut_short_notice = "Only the first 32 steps were kept."
const son_clave_twice = "x..x..x...x.x...x..x..x...x.x..."
const son_clave_taps: List<Int> = [0, 750, 1500, 2500, 3000, 4000, 4750, 5500, 6500, 7000]

// The pad doesn't show its tempo, but a build takes it.
fn built_tempo(tab: BrowserTab) -> Text {
  tab.click("Build the shortest chain")
  tab.value("Tempo")
}

test "taps that run on past two bars leave the rhythm and its tempo alone" {
  ending: List<Int> = each([8000, 8125], [8125], [8000, 8375], [8000, 8167, 8333, 8500])
  tab = open_tab("/")
  tap_at(tab, son_clave_taps + ending)
  expect draft(tab) == son_clave_twice and tab.is_visible(cut_short_notice)
  tab.click("Undo")
  expect draft(tab) == "" and tab.is_disabled("Undo")
  tab.click("Redo")
  expect draft(tab) == son_clave_twice and built_tempo(tab) == "240"
}

test "a tap can still show a finer beat, and a pause starts afresh after too many taps" {
  tab = open_tab("/")
  tap_at(tab, [0, 500, 1000, 1250])
  expect draft(tab) == "x.x.xx" and built_tempo(tab) == "240"
  wait(3s)
  tap_at(tab, List.filled_by(50, at => at * 250))
  expect draft(tab) == "x".repeat(32) and tab.is_visible(cut_short_notice)
  wait(3s)
  tab.click("Tap")
  expect draft(tab) == "x" and not tab.is_visible(cut_short_notice)
  tab.click("Undo")
  expect draft(tab) == "x".repeat(32) and built_tempo(tab) == "240"
}

fn lit_step(tab: BrowserTab) -> Text { text_of(tab, ".step.current") }

// How many of the score's 32 columns are marked as the player's rhythm.
fn marked_count(tab: BrowserTab) -> Int {
  if tab.count(css(".tapped")) == 0 { return 0 }
  width = tab.attribute(css(".tapped"), "width") else panic("a mark has a width")
  widths = List.filled_by(33, count => "{100.0 * F64(count) / 32.0}%")
  widths.find(width) else panic("a mark covers whole columns")
}

test "a built rhythm that Undo brings back is lit and marked" {
  tab = open_tab("/")
  enter(tab, two_claves)
  for button in ["Build the shortest chain", "Clear", "Shave and a Haircut"] { tab.click(button) }
  for button in ["Build the shortest chain", "Undo", "Undo", "Undo"] { tab.click(button) }
  expect tab.is_visible("16 people") and tab.value("Tempo") == "220"
  wait(100ms)
  for step in 1..=32 {
    expect lit_step(tab) == "{step}" and marked_count(tab) == 32
    wait(1m / 220)
  }

  expect lit_step(tab) == ""
}

test "a built rhythm is lit and marked after a reload, for as long as its chain is on the stage" {
  tab = open_tab("/")
  enter(tab, two_claves)
  tab.click("Build the shortest chain")
  tab.reload()
  expect lit_step(tab) == "1" and text_of(tab, ".yours") == "Your rhythm"
  go_to(tab, 24)
  expect lit_step(tab) == "24"
  go_to(tab, 33)
  expect lit_step(tab) == ""
  for button in ["Rewind", "String from person 2"] { tab.click(button) }
  expect lit_step(tab) == "" and tab.count(css(".tapped, .yours")) == 0
  tab.click("Undo")
  expect lit_step(tab) == "1" and marked_count(tab) == 32
}
