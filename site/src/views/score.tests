import test_tabs { BrowserTab, css, open_tab }
import ../reading { text_of }
import ../rules/sketches { sketch_of }
import ../sound/listening { FakeSpeaker }
import ../sound/speaker { Speaker }

with test_tabs, Speaker = FakeSpeaker {}

// Which of eight beats have a mark.
fn marks(tab: BrowserTab, selector: Str, from: Int) -> Text {
  sketch_of(List.filled_by(8, at => tab.count(css("[data-beat='{from + at}'] {selector}")) == 1))
}

test "the score has each note at its beat and its height" {
  tab = open_tab("/")
  for at, height in ["64", "73", "70"] {
    expect tab.attribute(css("[data-beat='{at + 1}'] .handbell"), "y") == height
  }
}

test "the score turns its page, and keeps its place in the loop" {
  tab = open_tab("/")

  // This leaves a ring of seven, in which persons 1 and 5 both squeeze on beats 1 and 5.
  tab.click("String from person 3")
  expect marks(tab, ".bass_drum", 1) == "x...x..x" and marks(tab, ".barline", 1) == "x......x"
  for _ in 0..33 { tab.click("One beat") }
  expect marks(tab, ".bass_drum", 33) == "x..x...x" and marks(tab, ".barline", 33) == "...x...."
  expect text_of(tab, "[data-beat='36'] text") == "Loop 6"
  expect tab.attribute(css(".cursor"), "x") == "3.125%"
}

test "a later page of the score allows for a lead-in" {
  tab = open_tab("/")

  // After three beats, every third person is squeezing, and person 5 is on beats 5, 8, 11 and so
  // on.
  tab.click("String from person 7")
  for _ in 0..32 { tab.click("One beat") }
  expect marks(tab, ".low_bell", 33) == "..x..x.." and marks(tab, ".barline", 33) == ".x..x..x"
  expect marks(tab, ".shaker", 33) == "xx.xx.xx"
}
