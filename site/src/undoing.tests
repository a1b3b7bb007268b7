import random
import test_tabs { BrowserTab, open_tab, wait }
import ./playing { enter, tap_out }
import ./reading { draft, hands, song_in, text_of, tied }
import ./sound/listening { FakeSpeaker, heard }
import ./sound/speaker { Speaker }

with test_tabs, Speaker = FakeSpeaker {}

test "Undo brings back the song that a built chain replaced, and Redo replaces it again" {
  tab = open_tab("/")
  expect tab.is_disabled("Undo") and tab.is_disabled("Redo")
  tab.click("Step 3")
  tab.click("Build the shortest chain")
  tab.click("Build the shortest chain")
  tab.click("Undo")
  expect hands(tab) == "x..xx.." and text_of(tab, ".length") == "127 beats"
  expect text_of(tab, ".handbell .peg.lit") == "1 4" and draft(tab) == "..x"
  tab.click("Undo")
  expect draft(tab) == "" and tab.is_disabled("Undo")
  for _ in 0..2 { tab.click("Redo") }
  expect hands(tab) == "x.." and text_of(tab, ".length") == "3 beats"
}

test "undoing a change to the band or the tempo doesn't move the squeezes" {
  tab = open_tab("/")
  tab.type("Tempo", "100")
  tab.click("Handbell watches person 1")
  for tempo in [110, 120, 130] { tab.type("Tempo", "{tempo}") }
  tab.click("One beat")
  tab.click("Undo")
  expect tab.value("Tempo") == "100" and text_of(tab, ".handbell .peg.lit") == "1"
  tab.click("Undo")
  expect hands(tab) == ".x..xx." and text_of(tab, ".handbell .peg.lit") == "2"
}

test "a tempo that's chosen after an Undo can be undone too" {
  tab = open_tab("/")
  for tempo in ["100", "300"] {
    tab.type("Tempo", tempo)
    tab.click("Undo")
    expect tab.value("Tempo") == "220"
  }
}

test "one Undo brings back the rhythm that a run of taps replaced" {
  tab = open_tab("/")
  enter(tab, "x..x..x...x.x...")
  tap_out(tab, "xxx")
  expect draft(tab) == "xxx"
  tab.press("ctrl+z")
  expect draft(tab) == "x..x..x...x.x..."
  expect text_of(tab, ".finding")
    == "That takes 8 people and 4 strings. Their chain loops every 255 beats."
  tab.click("Redo")
  expect draft(tab) == "xxx"
}

test "changes to the rhythm and the song are undone in order, and the music plays on" {
  tab = open_tab("/")
  for button in ["Step 1", "String from person 1", "Step 3", "Play"] { tab.click(button) }

  // At 220 beats a minute, the fourth beat comes at 818 ms and the fifth at 1,091 ms.
  wait(1s)
  tab.click("Undo")
  expect draft(tab) == "x" and tied(tab) == "1 3 7" and tab.is_visible("On beat 4")
  wait(200ms)
  expect tab.is_visible("On beat 5")
  tab.click("Undo")
  expect draft(tab) == "x" and tied(tab) == "3 7"
  tab.click("Undo")
  expect draft(tab) == "" and tab.is_disabled("Undo")
}

test "Undo of a change to the rhythm doesn't disturb what's heard" {
  tab = open_tab("/")
  tab.type("Tempo", "60")
  for button in ["Step 1", "Play"] { tab.click(button) }
  wait(1500ms)
  so_far = heard()
  for button in ["Undo", "Redo"] { tab.click(button) }
  wait(400ms)
  expect heard() == so_far
  wait(200ms)
  expect heard() == so_far + ["handbell 4", "woodblock"]
}

test "the tap after an Undo or a Redo starts a new run, which can be undone too" {
  tab = open_tab("/")
  enter(tab, ".x")
  tap_out(tab, "xxx")
  (keys, restored) = each((List.filled(1, "ctrl+z"), ".x"), (["ctrl+z", "ctrl+shift+z"], "xxx"))
  for key in keys { tab.press(key) }
  tap_out(tab, "x")
  expect draft(tab) == "x" and tab.is_disabled("Redo")
  tab.click("Undo")
  expect draft(tab) == restored
}

test "a tap that changes nothing isn't a change, but the rest of its run is" {
  tab = open_tab("/")
  tap_out(tab, "x.........")
  for button in ["Step 2", "Undo"] { tab.click(button) }
  tap_out(tab, "x.........")
  expect tab.is_enabled("Redo")
  tap_out(tab, "xxx")
  tab.click("Undo")
  expect draft(tab) == "x"
  tab.click("Undo")
  expect draft(tab) == "" and tab.is_disabled("Undo")
}

test "a change in the middle of a run of taps is undone in its turn" {
  tab = open_tab("/")
  tap_out(tab, "xx")
  tab.click(each("String from person 1", "Make them repeat it"))
  tap_out(tab, "xx")
  expect draft(tab) == "xxxx"
  tab.click("Undo")
  expect draft(tab) == "xx" and (tied(tab) == "1 3 7" or tab.is_checked("Make them repeat it"))
  tab.click("Undo")
  expect draft(tab) == "xx" and tied(tab) == "3 7" and not tab.is_checked("Make them repeat it")
  tab.click("Undo")
  expect draft(tab) == "" and tab.is_disabled("Undo")
}

test "a change to the rhythm parts two moves of the slider" {
  tab = open_tab("/")
  tab.type("Tempo", "100")
  tab.click("Step 1")
  tab.type("Tempo", "300")
  tab.click("Undo")
  expect tab.value("Tempo") == "100" and draft(tab) == "x"
}

// A slow model of the rhythm and the history, which shares no code with the page. It knows a song
// only by its link.
data Pad { steps: Text = "", tempo: Int? = none, repeats: Bool = false }
type Replaced = song(Text?) | rhythm(Pad)

data Model {
  song: Text?,
  pad: Pad = Pad {},
  past: List<Replaced> = [],
  future: List<Replaced> = [],
  is_sliding: Bool = false,
}

type Move =
  | tap
  | run
  | step
  | rest
  | remove
  | clear
  | example
  | switch
  | string
  | surprise
  | slide
  | build
  | undo
  | redo

fn Model.record(edit self, replaced: Replaced) {
  @past.push(replaced)
  @future.clear()
  @is_sliding = false
}

fn Model.change_pad(edit self, alter: fn(edit Pad)) {
  before = copy @pad
  alter(edit @pad)
  if @pad != before { @record(:rhythm(before)) }
}

fn Model.follow_song(edit self, tab: BrowserTab) {
  before = replace(edit @song, song_in(tab))
  if @song != before { @record(:song(before)) }
}

// Puts back what was replaced, and returns what had taken its place.
fn Model.put_back(edit self, replaced: Replaced) -> Replaced {
  @is_sliding = false
  match replaced {
    :song(song) => :song(replace(edit @song, song))
    :rhythm(pad) => :rhythm(replace(edit @pad, pad))
  }
}

// Makes the move both here and on the page.
fn Model.make(edit self, move: Move, tab: BrowserTab, edit dice: random.Rng) {
  size = @pad.steps.size
  match move {
    :tap => {
      tab.click("Tap")
      wait(3s)
      @change_pad(pad => pad = Pad { ..pad, steps: "x", tempo: none })
    }
    :run => {
      tempo = 200 + 100 * dice.below(2)
      for _ in 0..3 {
        tab.press("t")
        wait(1m / tempo)
      }

      wait(3s)
      @record(:rhythm(@pad))
      @pad = Pad { ..@pad, steps: "xxx", tempo }
    }
    :step => {
      at = dice.below(6)
      tab.click("Step {at + 1}")
      @change_pad(pad => {
        steps = pad.steps.pad_end(at + 1, '.')
        pad.steps = "{steps[..at]}{if steps[at] == 'x' { "." } else { "x" }}{steps[at + 1..]}"
      })
    }
    :rest => if size < 32 {
      tab.click("Add a rest")
      @change_pad(pad => pad.steps += ".")
    }
    :remove => if size > 0 {
      tab.click("Remove the last step")
      @change_pad(pad => pad.steps.truncate(size - 1))
    }
    :clear => if size > 0 {
      tab.click("Clear")
      @change_pad(pad => pad = Pad { repeats: pad.repeats })
    }
    :example => {
      @make(:clear, tab, edit dice)
      tab.click("Shave and a Haircut")
      @change_pad(pad => pad = Pad { ..pad, steps: "x.xxx.x...x.x.", tempo: 320 })
    }
    :switch => {
      tab.click("Make them repeat it")
      @change_pad(pad => pad.repeats = not pad.repeats)
    }
    :string | :surprise => {
      tab.click(if move == :string { "String from person 1" } else { "Surprise me" })
      @follow_song(tab)
    }
    :slide => {
      tab.type("Tempo", "{(tab.value("Tempo").to_int() else panic("it's a number")) + 1}")
      if @is_sliding { @song = song_in(tab) } else { @follow_song(tab) }
      @is_sliding = true
    }
    :build => if size > 0 {
      expected = @pad.tempo.map(tempo => "{tempo}") else tab.value("Tempo")
      tab.click("Build the shortest chain")
      expect tab.value("Tempo") == expected
      @follow_song(tab)
    }
    :undo => if @past.pop() is some(replaced) {
      tab.click("Undo")
      undone = @put_back(replaced)
      @future.push(undone)
    }
    :redo => if @future.pop() is some(replaced) {
      tab.click("Redo")
      redone = @put_back(replaced)
      @past.push(redone)
    }
  }
}

fn Model.check(self, tab: BrowserTab) {
  expect draft(tab) == @pad.steps and tab.is_checked("Make them repeat it") == @pad.repeats
  expect song_in(tab) == @song
  expect tab.is_disabled("Undo") == @past.is_empty()
  expect tab.is_disabled("Redo") == @future.is_empty()
}

test "any changes to the rhythm and the song are undone one at a time, and neither moves the other" {
  set_time_limit(120s)

  // How the slider sways a build is left to build_tempo.tests, so a walk has only one of the two.
  (seed, left_out) = each((0, Move.slide), (1, Move.slide), (2, Move.build), (3, Move.build))
  moves = Move.all.filter(move => move != left_out) + [:undo, :undo, :undo, :redo]
  var dice = random.new(seed)
  tab = open_tab("/")
  var model = Model { song: song_in(tab) }
  for _ in 0..40 {
    model.make(moves[dice.below(moves.size)], tab, edit dice)
    model.check(tab)
  }

  while not model.past.is_empty() {
    model.make(:undo, tab, edit dice)
    model.check(tab)
  }
}
