import random
import test_tabs { BrowserTab, open_tab, wait }
import ./playing { built_tempo, enter, pick, tap_out }
import ./reading { draft, song_in, text_of, tied }
import ./sound/listening { FakeSpeaker }
import ./sound/speaker { Speaker }

with test_tabs, Speaker = FakeSpeaker {}

test "building again keeps a tempo that the player has chosen since" {
  tab = open_tab("/")
  tap_out(tab, "x.xx")
  tab.click("Build the shortest chain")
  tab.type("Tempo", "100")
  expect built_tempo(tab) == "100"
}

test "a rhythm that's entered by hand takes each tune's tempo, until the slider gives it one" {
  tab = open_tab("/")
  enter(tab, "x.xx")
  pick(tab, "Temple Rain")
  expect built_tempo(tab) == "130"
  pick(tab, "Four Friends")
  expect built_tempo(tab) == "240"
  tab.type("Tempo", "100")
  expect built_tempo(tab) == "100"
  pick(tab, "Temple Rain")
  expect built_tempo(tab) == "100"
}

test "a rhythm that's built again after Undo or another tune still has the tempo of its taps" {
  tab = open_tab("/")
  tap_out(tab, "x.xx")
  tab.click("Build the shortest chain")
  if each(true, false) { tab.click("Undo") } else { pick(tab, "Temple Rain") }
  expect built_tempo(tab) == "240"
}

test "a tempo from before the taps, or one that was undone, doesn't replace theirs" {
  tab = open_tab("/")
  tab.type("Tempo", "100")
  tap_out(tab, "x.xx")
  expect built_tempo(tab) == "240"
  if each(false, true) {
    tab.type("Tempo", "500")
    tab.click("Undo")
  }

  tab.click("Undo")
  expect tab.value("Tempo") == "100"
  expect built_tempo(tab) == "240"
}

test "undoing a build leaves the rhythm with the tempo that the build gave it" {
  tab = open_tab("/")
  tap_out(tab, "x.xx")
  tab.click("Build the shortest chain")
  tab.type("Tempo", "100")
  tab.click("Build the shortest chain")
  for _ in 0..2 { tab.click("Undo") }
  expect tab.value("Tempo") == "220" and draft(tab) == "x.xx"
  expect built_tempo(tab) == "100"
}

test "a stray tap that's undone makes no difference to the next build's tempo" {
  (was_built, tempo) = each((false, "240"), (true, "100"))
  tab = open_tab("/")
  tap_out(tab, "x.xx.........")
  if was_built { tab.click("Build the shortest chain") }
  tab.type("Tempo", "100")
  for key in ["t", "ctrl+z"] { tab.press(key) }
  expect built_tempo(tab) == tempo
}

test "a rhythm that Undo brought back has the tempo of its taps after a reload" {
  tab = open_tab("/")
  tap_out(tab, "xx.x")
  for button in ["Clear", "Undo"] { tab.click(button) }
  tab.reload()
  tab.click("Build the shortest chain")
  expect tab.is_visible("2 people") and tied(tab) == "1 2"
  expect tab.value("Tempo") == "240" and text_of(tab, ".length") == "3 beats"
}

test "a rhythm keeps the tempo that it was last built at, even if the slider moves after a reload" {
  tab = open_tab("/")
  for button in ["Shave and a Haircut", "Build the shortest chain"] { tab.click(button) }
  tab.type("Tempo", "100")
  tab.click("Build the shortest chain")
  tab.reload()
  tab.type("Tempo", "500")
  expect built_tempo(tab) == "100"
}

type Move = tap | slide | undo | redo | tune | step | string

// Presses Undo or Redo if it can, and says whether that was for a change to the rhythm.
fn moves_rhythm(tab: BrowserTab, button: Str) -> Bool {
  if tab.is_disabled(button) { return false }
  before = song_in(tab)
  tab.click(button)
  song_in(tab) == before
}

test "whatever comes between builds, a rhythm's tempo is one that the player gave it" {
  set_time_limit(120s)
  var dice = random.new(each(0..3))
  tab = open_tab("/")
  tab.click("Shave and a Haircut")

  // The tempo that the rhythm came with, and each that the slider has been put at since.
  var given: List<Text> = ["320"]

  // The same, for each rhythm that Undo or Redo would bring back.
  var past = List<List<Text>>(), future = List<List<Text>>()
  for _ in 0..12 {
    expect given.has(built_tempo(tab))
    tab.click("Pause")
    for _ in 0..=dice.below(3) {
      match Move.all[dice.below(Move.all.size)] {
        :tap => {
          tempo = [120, 200, 300][dice.below(3)]
          wait(3s)
          tab.press("t")
          wait(1m / tempo)
          tab.press("t")
          past.push(replace(edit given, ["{tempo}"]))
        }
        :slide => {
          tempo = "{401 + dice.below(200)}"
          tab.type("Tempo", tempo)
          given.push(tempo)
        }
        :undo => if moves_rhythm(tab, "Undo") {
          // Shave and a Haircut has to stay, or there would be nothing to build.
          if past.pop() is some(earlier) {
            future.push(replace(edit given, earlier))
          } else {
            tab.click("Redo")
          }
        }
        :redo => if moves_rhythm(tab, "Redo") {
          past.push(replace(edit given, future.pop() else panic("it was undone")))
        }
        :tune => {
          pick(tab, "Temple Rain")
          tab.click("Pause")
        }
        :step => {
          tab.click("Step 3")
          past.push(given)
        }
        :string => tab.click("String from person 1")
      }
    }
  }
}
