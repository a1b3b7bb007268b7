import test_tabs { BrowserTab, css, open_tab, wait }
import ../playing { choose, go_to }
import ../reading { hands, lit_in, text_of, whereabouts }
import ../rules/sketches { sketch_of }
import ../sound/listening { FakeSpeaker, heard }
import ../sound/speaker { Speaker }

with test_tabs, Speaker = FakeSpeaker {}

// Which of eight beats have this drawn in their column, as in "x..x...x".
fn beats_with(tab: BrowserTab, selector: Str, from: Int) -> Text {
  sketch_of(List.filled_by(8, at => tab.count(css("[data-beat='{from + at}'] {selector}")) == 1))
}

test "the score has each note at its beat and its height" {
  tab = open_tab("/")
  for at, height in ["64", "73", "70"] {
    expect tab.attribute(css("[data-beat='{at + 1}'] .handbell"), "y") == height
  }
}

test "the score turns its page, and keeps its place in the loop" {
  tab = open_tab("/")

  // This leaves a ring of seven, in which persons 1 and 5 both squeeze on beats 1 and 5.
  tab.click("String from person 3")
  expect beats_with(tab, ".bass_drum", 1) == "x...x..x"
    and beats_with(tab, ".barline", 1) == "x......x"
  for _ in 0..33 { tab.click("One beat") }
  expect beats_with(tab, ".bass_drum", 33) == "x..x...x"
    and beats_with(tab, ".barline", 33) == "...x...."
  expect text_of(tab, "[data-beat='36'] text") == "Loop 6"
  expect tab.attribute(css(".cursor"), "x") == "3.125%"
}

test "a later page of the score allows for a lead-in" {
  tab = open_tab("/")

  // After three beats, every third person is squeezing, and person 5 is on beats 5, 8, 11 and so
  // on.
  tab.click("String from person 7")
  for _ in 0..32 { tab.click("One beat") }
  expect beats_with(tab, ".low_bell", 33) == "..x..x.."
    and beats_with(tab, ".barline", 33) == ".x..x..x"
  expect beats_with(tab, ".shaker", 33) == "xx.xx.xx"
}

test "pressing a column goes to its beat, on any page of the score" {
  tab = open_tab("/")
  go_to(tab, 224)
  earlier = heard().size
  tab.click("Go to beat 200")
  expect hands(tab) == ".x.x.x." and whereabouts(tab) == "Beat 200 On beat 73"
  expect heard()[earlier..] == ["handbell 12", "shaker"]
  expect tab.attribute(css(".cursor"), "x") == "21.875%"
}

test "the first column sounds a built rhythm's first step" {
  tab = open_tab("/")
  for button in ["Shave and a Haircut", "Build the shortest chain"] { tab.click(button) }
  first_step = heard()
  wait(1s)
  tab.click("Pause")
  earlier = heard()
  tab.click("Go to beat 1")
  wait(1s)
  expect first_step.has("woodblock") and heard() == earlier + first_step
  expect lit_in(tab) == "1"
}

test "a column past beat 100,000 is refused" {
  tab = open_tab("/")
  go_to(tab, 100_000)
  for button in ["One beat", "Go to beat 100,005"] { tab.click(button) }
  expect tab.has_text(css(".toast"), "1 to 100,000") and text_of(tab, ".showing") == "Beat 100,001"
}

test "a finger goes to the beat whose notes it touches" {
  tab = open_tab("/")
  tab.resize(360, 800)
  tab.tap("Go to beat 30")
  expect text_of(tab, ".showing") == "Beat 30"
  (button, cursor) = (tab.bounding_box("Go to beat 30"), tab.bounding_box(css(".cursor")))
  expect (button.x - cursor.x).abs() < 1.0 and (button.width - cursor.width).abs() < 1.0
  expect (button.y - cursor.y).abs() < 1.0 and (button.height - cursor.height).abs() < 1.0
}

test "the score marks the passage on each of its pages" {
  tab = open_tab("/")
  choose(tab, 30, 34)
  for (beat, from, to) in [(1, 30, 32), (33, 33, 34)] {
    go_to(tab, beat)
    expect tab.count(css(".chosen")) == to - from + 1
    for number in from..=to {
      expect tab.count(css(".chosen[aria-label='Go to beat {number}']")) == 1
    }
  }
}
