import test_tabs { css, open_tab, wait }
import ./playing { built_tempo, enter, tap_at, tap_out, two_claves }
import ./reading { draft, hands, text_of, tied }
import ./sound/listening { FakeSpeaker }
import ./sound/speaker { Speaker }

with test_tabs, Speaker = FakeSpeaker {}

const cut_short_notice = "Only the first 32 steps were kept."
const son_clave_twice = "x..x..x...x.x...x..x..x...x.x..."
const son_clave_taps: List<Int> = [0, 750, 1500, 2500, 3000, 4000, 4750, 5500, 6500, 7000]

test "tapping pauses the music, and a pause or Clear starts a new rhythm" {
  tab = open_tab("/")
  tab.click("Play")
  tap_out(tab, "xxxx.........x.xx")
  expect draft(tab) == "x.xx" and tab.is_visible("Play") and hands(tab) == "x..xx.."
  tab.click("Clear")
  expect draft(tab) == "" and tab.is_disabled("Build the shortest chain")
  tap_out(tab, "x")
  expect draft(tab) == "x"
  tab.click("Add a rest")
  expect text_of(tab, ".finding")
    == "That takes 1 person and 0 strings. Their chain ends in silence."
}

test "a tap just after a build starts a new rhythm" {
  tab = open_tab("/")
  tap_out(tab, "x.xx")
  tab.click("Build the shortest chain")
  tap_out(tab, "x")
  expect draft(tab) == "x"
}

test "two bars can be tapped, filled out with rests, and made to repeat" {
  tab = open_tab("/")
  tap_out(tab, "x..x..x...x.x...x..x..x...x.x")
  expect draft(tab) == "x..x..x...x.x...x..x..x...x.x" and not tab.has_text(css(".pad"), "Only")
  for _ in 0..3 { tab.click("Add a rest") }
  expect tab.is_visible("32 steps") and tab.is_disabled("Add a rest")
  for button in ["Make them repeat it", "Build the shortest chain"] { tab.click(button) }
  expect tab.is_visible("16 people") and tied(tab) == "16"
  expect text_of(tab, ".length") == "16 beats" and tab.value("Tempo") == "240"
}

test "the player is told when there are too many taps" {
  tab = open_tab("/")
  tap_out(tab, "xx.".repeat(12))
  expect draft(tab) == "xx.".repeat(10) + "xx" and tab.is_disabled("Add a rest")
  expect tab.is_visible(cut_short_notice)
}

test "taps that run on past two bars leave the rhythm and its tempo alone" {
  ending: List<Int> = each([8000, 8125], [8125], [8000, 8375], [8000, 8167, 8333, 8500])
  tab = open_tab("/")
  tap_at(tab, son_clave_taps + ending)
  expect draft(tab) == son_clave_twice and tab.is_visible(cut_short_notice)
  tab.click("Undo")
  expect draft(tab) == "" and tab.is_disabled("Undo")
  tab.click("Redo")
  expect draft(tab) == son_clave_twice and built_tempo(tab) == "240"
}

test "a tap can still show a finer beat, and a pause starts afresh after too many taps" {
  tab = open_tab("/")
  tap_at(tab, [0, 500, 1000, 1250])
  expect draft(tab) == "x.x.xx" and built_tempo(tab) == "240"
  wait(3s)
  tap_at(tab, List.filled_by(50, at => at * 250))
  expect draft(tab) == "x".repeat(32) and tab.is_visible(cut_short_notice)
  wait(3s)
  tab.click("Tap")
  expect draft(tab) == "x" and not tab.is_visible(cut_short_notice)
  tab.click("Undo")
  expect draft(tab) == "x".repeat(32) and built_tempo(tab) == "240"
}

test "a tap that would fit only by dropping hits is left out, and the pad says so until it's edited" {
  tab = open_tab("/")
  tap_at(tab, List.filled_by(17, at => at * 500) + [8250])
  expect draft(tab) == "x".repeat(17) + ".".repeat(15) and tab.is_visible(cut_short_notice)
  tab.click("Make them repeat it")
  expect tab.is_visible(cut_short_notice)
  for _ in 0..15 {
    tab.click("Remove the last step")
    expect not tab.is_visible(cut_short_notice)
  }

  expect built_tempo(tab) == "120" and tab.is_visible("1 person")
}

test "one Undo brings back both bars, after more taps than the pad holds" {
  tab = open_tab("/")
  enter(tab, two_claves)
  tap_out(tab, "x".repeat(40))
  expect draft(tab) == "x".repeat(32) and tab.is_visible(cut_short_notice)
  expect text_of(tab, ".finding")
    == "That takes 1 person and 1 string. Their chain loops every 1 beat."
  tab.click("Undo")
  expect draft(tab) == two_claves
  tab.click("Redo")
  expect draft(tab) == "x".repeat(32)
}
