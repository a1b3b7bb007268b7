// Helpers that read back what the page shows.
import test_tabs { BrowserTab, css }
import ./rules/sketches { sketch_of }

// Who is drawn with a glowing squeeze, as in "x..x".
pub fn hands(tab: BrowserTab) -> Text {
  size = tab.count(css(".place"))
  sketch_of(List.filled_by(size, at => tab.count(css(".place:nth-child({at + 1}) .glow")) == 1))
}

// The beat's number, and its place in the loop, as in "Beat 200 On beat 73".
pub fn whereabouts(tab: BrowserTab) -> Text { text_of(tab, ".showing, .progress") }

pub fn passage_in(tab: BrowserTab) -> Text { "{tab.value("From")} to {tab.value("To")}" }

// The numbers of the people who have a string, as in "3 7".
pub fn tied(tab: BrowserTab) -> Text { text_of(tab, ".knot[aria-pressed=true]") }

// The steps on the pad, as in "x..x".
pub fn draft(tab: BrowserTab) -> Text {
  hits = tab.texts(css(".step[aria-pressed=true]"))
  sketch_of(List.filled_by(tab.count(css(".step.entered")), at => hits.has("{at + 1}")))
}

// The code of the song that's open, as Copy link gives it.
pub fn song_in(tab: BrowserTab) -> Text? {
  tab.click("Copy link")
  (try tab.copied()).cut('=').1
}

pub fn text_of(tab: BrowserTab, selector: Str) -> Text { tab.texts(css(selector)).join(" ") }

// The number of the step that the pad lights, if any.
pub fn lit_in(tab: BrowserTab) -> Text { text_of(tab, ".step.current") }

// How many of the score's 32 columns are marked as the player's rhythm.
pub fn marked_in(tab: BrowserTab) -> Int {
  if tab.count(css(".tapped")) == 0 { return 0 }
  width = tab.attribute(css(".tapped"), "width") else panic("a mark has a width")
  widths = List.filled_by(33, count => "{100.0 * F64(count) / 32.0}%")
  widths.find(width) else panic("a mark covers whole columns")
}
