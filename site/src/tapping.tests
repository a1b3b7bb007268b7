import test_tabs { BrowserTab, open_tab, wait }
import ./playing { tap_at }
import ./reading { draft }
import ./sound/listening { FakeSpeaker }
import ./sound/speaker { Speaker }

with test_tabs, Speaker = FakeSpeaker {}

const cut_short_notice = "Only the first 32 steps were kept."
const son_clave_twice = "x..x..x...x.x...x..x..x...x.x..."
const son_clave_taps: List<Int> = [0, 750, 1500, 2500, 3000, 4000, 4750, 5500, 6500, 7000]

// The pad doesn't show its tempo, but a build takes it.
fn built_tempo(tab: BrowserTab) -> Text {
  tab.click("Build the shortest chain")
  tab.value("Tempo")
}

test "taps that run on past two bars leave the rhythm and its tempo alone" {
  ending: List<Int> = each([8000, 8125], [8125], [8000, 8375], [8000, 8167, 8333, 8500])
  tab = open_tab("/")
  tap_at(tab, son_clave_taps + ending)
  expect draft(tab) == son_clave_twice and tab.is_visible(cut_short_notice)
  tab.click("Undo")
  expect draft(tab) == "" and tab.is_disabled("Undo")
  tab.click("Redo")
  expect draft(tab) == son_clave_twice and built_tempo(tab) == "240"
}

test "a tap can still show a finer beat, and a pause starts afresh after too many taps" {
  tab = open_tab("/")
  tap_at(tab, [0, 500, 1000, 1250])
  expect draft(tab) == "x.x.xx" and built_tempo(tab) == "240"
  wait(3s)
  tap_at(tab, List.filled_by(50, at => at * 250))
  expect draft(tab) == "x".repeat(32) and tab.is_visible(cut_short_notice)
  wait(3s)
  tab.click("Tap")
  expect draft(tab) == "x" and not tab.is_visible(cut_short_notice)
  tab.click("Undo")
  expect draft(tab) == "x".repeat(32) and built_tempo(tab) == "240"
}
