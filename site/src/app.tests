import random
import test_tabs { BrowserTab, css, open_tab }
import ./playing { go_to, pick, submit }
import ./reading { draft, hands, passage_in, text_of, tied }
import ./rules/sketches { marks, sketch_of }
import ./sound/listening { FakeSpeaker }
import ./sound/speaker { Speaker }

with test_tabs

test "README.md's example runs as shown" {
  tab = open_tab("/")
  for step in [1, 5, 8, 9] { tab.click("Step {step}") }
  expect draft(tab) == "x...x..xx"
  expect tab.is_visible("That takes 4 people and 2 strings. Their chain loops every 15 beats.")
  tab.click("Build the shortest chain")
  expect tab.is_visible("4 people") and tied(tab) == "3 4" and tab.is_visible("Pause")
  expect text_of(tab, ".figures h2, .length") == "Repeats every 15 beats"
  expect tab.is_visible("That's the longest loop that 4 people can make.")
}

test "sixteen people fit on a phone and a tablet" {
  tab = open_tab("/")
  tab.resize(each(360, 720), 800)
  pick(tab, "All Night Long")
  expect not tab.overflows_horizontally(css("html"))
  (place, peg) =
    (tab.bounding_box(css(".place:last-child")), tab.bounding_box("Chime watches person 16"))
  expect (place.x - peg.x).abs() < 1.0
}

test "no run of clicks and keys breaks the page" {
  set_time_limit(120s)
  open_tab("/").run_random_steps(80)
}

// A slow model of the chain and its history, which shares no code with the page.
data Row { hands: List<Bool>, strings: List<Bool> }

fn Row.next(self) -> Row {
  var is_odd = false
  for at, is_tied in @strings {
    if is_tied and @hands[at] { is_odd = not is_odd }
  }

  Row { ..self, hands: [is_odd] + @hands[..@hands.size - 1] }
}

// Every row that comes before the first repeat, and how many of them never come back.
fn Row.trail(self) -> (List<Row>, Int) {
  var seen = List<Row>(), row = self
  loop {
    if seen.find(row) is some(lead_in) { return (seen, lead_in) }
    seen.push(row)
    row = row.next()
  }
}

type Move =
  | beat
  | rewind
  | undo
  | redo
  | add
  | remove
  | squeeze
  | string
  | reload
  | jump
  | from
  | to

// `ends` is none until the player chooses one.
data Model {
  start: Row,
  now: Row,
  beat: Int = 1,
  ends: (Int, Int)? = none,
  past: List<Row> = [],
  future: List<Row> = [],
}

fn Model.start_from(edit self, row: Row) {
  @start = row
  @now = row
  @beat = 1
  @ends = none
}

fn Model.change(edit self, alter: fn(edit Row)) {
  alter(edit @now)
  @beat = 1
  if @now == @start { return }
  @past.push(@start)
  @future.clear()
  @start_from(copy @now)
}

// Makes the move both here and on the page. A beat that's typed is made from the person.
fn Model.make(edit self, move: Move, person: Int, tab: BrowserTab) {
  size = @now.hands.size
  match move {
    :beat => {
      tab.click("One beat")
      @now = @now.next()
      @beat += 1
    }
    :jump => {
      @beat = 1 + person * 97
      go_to(tab, @beat)
      @now = @start
      for _ in 1..@beat { @now = @now.next() }
    }
    :rewind => {
      tab.click("Rewind")
      @now = @start
      @beat = 1
    }
    :from => {
      tab.click("From this beat")
      @ends = (@beat, max(@beat, @passage().1))
    }
    :to => {
      number = 1 + person * 31
      submit(tab, "To", "{number}")
      @ends = (min(number, @passage().0), number)
    }
    :undo => if @past.pop() is some(row) {
      tab.click("Undo")
      @future.push(@start)
      @start_from(row)
    }
    :redo => if @future.pop() is some(row) {
      tab.click("Redo")
      @past.push(@start)
      @start_from(row)
    }
    :add => if size < 16 {
      tab.click("Add a person")
      @change(row => row = Row { hands: row.hands + [false], strings: row.strings + [false] })
    }
    :remove => if size > 1 {
      tab.click("Remove the last person")
      @change(row => row = Row { hands: row.hands[..size - 1], strings: row.strings[..size - 1] })
    }
    :squeeze => {
      tab.click("Person {person + 1} squeezes")
      @change(row => row.hands[person] = not row.hands[person])
    }
    :string => {
      tab.click("String from person {person + 1}")
      @change(row => row.strings[person] = not row.strings[person])
    }
    :reload => {
      tab.reload()
      self = Model { start: @start, now: @start }
    }
  }
}

fn Model.passage(self) -> (Int, Int) { @ends else (1, @start.trail().0.size) }

// The loop's length and the place in it.
fn Model.figures(self) -> List<Text> {
  (trail, lead_in) = @start.trail()
  place = trail.find(@now) else panic("the trail has every row that the start leads to")
  progress = if place < lead_in {
    "Lead-in {place + 1} of {lead_in}"
  } else {
    "On beat {(place - lead_in + 1).with_commas()}"
  }

  [(trail.size - lead_in).with_commas(), progress]
}

fn numbers_of(row: [Bool]) -> Text {
  var numbers = List<Text>()
  for at, is_marked in row {
    if is_marked { numbers.push("{at + 1}") }
  }

  numbers.join(" ")
}

// Opening a page is slow, so this takes a few long walks in place of many generated ones.
test "through a walk of random moves, the stage, the report and the passage agree with a slow model"
    with test_tabs, Speaker = FakeSpeaker {} {
  set_time_limit(120s)
  var dice = random.new(each(0..6))
  tab = open_tab("/")
  first = Row { hands: marks("x..xx.."), strings: marks("..x...x") }
  var model = Model { start: first, now: first }
  for _ in 0..60 {
    model.make(Move.all[dice.below(Move.all.size)], dice.below(model.now.hands.size), tab)
    expect hands(tab) == sketch_of(model.now.hands) and tied(tab) == numbers_of(model.now.strings)
    expect tab.texts(css(".length strong, .progress")) == model.figures()
    expect text_of(tab, ".showing") == "Beat {model.beat.with_commas()}"
    expect passage_in(tab) == "{model.passage().0} to {model.passage().1}"
    expect tab.is_disabled("Undo") == model.past.is_empty()
    expect tab.is_disabled("Redo") == model.future.is_empty()
  }
}
