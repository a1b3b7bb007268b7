import test_tabs { becomes_true, css, open_blank_tab, open_tab, wait }
import ../playing { choose, go_to, lead_in_link, pick, submit }
import ../reading { draft, hands, passage_in, song_in, text_of, tied, whereabouts }
import ../sound/listening { FakeSpeaker, heard }
import ../sound/speaker { Speaker }

with test_tabs, Speaker = FakeSpeaker {}

const refusal = "A beat has to be a whole number from 1 to 100,000."

test "a beat that's gone to in a pause shows, sounds once, and is only listening" {
  tab = open_tab("/")
  go_to(tab, 200)
  expect hands(tab) == ".x.x.x." and whereabouts(tab) == "Beat 200 On beat 73"
  expect text_of(tab, ".counter") == "Beat 200" and tab.count(css("[data-beat='200']")) == 1
  wait(3s)
  expect heard() == ["handbell 12", "shaker"]
  tab.click("One beat")
  expect hands(tab) == "..x.x.x" and whereabouts(tab) == "Beat 201 On beat 74"
  expect tab.stored_keys(:local) == [] and tab.address() == "/" and tab.is_disabled("Undo")
  tab.click("Rewind")
  expect hands(tab) == "x..xx.." and whereabouts(tab) == "Beat 1 On beat 1"
}

test "Play begins with the beat that was gone to" {
  tab = open_tab("/")
  tab.click("One beat")
  tab.type("Go to beat", "200")
  earlier = heard().size
  for button in ["Go", "Play"] { tab.click(button) }
  expect heard()[earlier..] == ["handbell 12", "shaker", "handbell 12", "shaker"]
  expect whereabouts(tab) == "Beat 200 On beat 73"
}

test "music that's playing goes on from the beat, and gives it its full time" {
  tab = open_tab("/")
  pick(tab, "All Night Long")
  tab.type("Go to beat", "40000")
  wait(200ms)
  earlier = heard().size
  tab.press_in("Go to beat", "enter")
  wait(250ms)
  expect hands(tab) == ".......xxxx.xxxx" and whereabouts(tab) == "Beat 40,000 On beat 40,000"
  expect heard()[earlier..] == ["low_bell 7", "bass_drum"]
  wait(100ms)
  expect heard()[earlier + 2..] == ["woodblock", "shaker", "bass_drum"]
  go_to(tab, 100_000)
  expect whereabouts(tab) == "Beat 100,000 On beat 34,465"
  wait(350ms)
  expect whereabouts(tab) == "Beat 100,001 On beat 34,466"
}

test "beats count through a lead-in" {
  tab = open_tab(lead_in_link)
  go_to(tab, 2)
  expect whereabouts(tab) == "Beat 2 Lead-in 2 of 2"
  go_to(tab, 5)
  expect hands(tab) == "x.x." and whereabouts(tab) == "Beat 5 On beat 1"
}

test "a beat that isn't a whole number in range is refused, and changes nothing" {
  tab = open_tab("/")
  go_to(tab, 200)
  earlier = heard()
  expect not tab.is_visible(refusal)
  submit(tab, each("Go to beat", "From", "To"), each("0", "100001", "2.5", "", "tbrp"))
  expect passage_in(tab) == "1 to 127"
  expect tab.is_visible(refusal) and whereabouts(tab) == "Beat 200 On beat 73"
  expect heard() == earlier and draft(tab) == "" and tab.is_visible("Play")
}

test "Ctrl+Z in a field for a beat leaves the song alone" {
  tab = open_tab("/")
  tab.click("String from person 1")
  tab.press_in(each("Go to beat", "From"), "ctrl+z")
  expect tied(tab) == "1 3 7"
}

test "the passage starts as the lead-in and one loop" {
  tab = open_tab("/")
  expect passage_in(tab) == "1 to 127" and text_of(tab, ".extent") == "127 beats, 35 seconds"
  pick(tab, "All Night Long")
  expect passage_in(tab) == "1 to 65535" and text_of(tab, ".extent") == "65,535 beats, 5 h 28 min"
  tab.visit(lead_in_link)
  expect passage_in(tab) == "1 to 4" and text_of(tab, ".extent") == "4 beats, 1.0 seconds"
}

test "the passage outlasts a change to the band, scale or tempo, but not one to the chain" {
  tab = open_tab("/")
  submit(tab, "From", "190")
  expect passage_in(tab) == "190 to 190"
  submit(tab, "To", "210")
  go_to(tab, 200)
  tab.click("Mute Chime")
  tab.type("Scale", "dusky")
  tab.type("Tempo", "60")
  expect passage_in(tab) == "190 to 210" and text_of(tab, ".extent") == "21 beats, 21 seconds"
  tab.click("Undo")
  expect passage_in(tab) == "190 to 210"
  tab.click("String from person 1")
  expect hands(tab) == ".x.x.x." and whereabouts(tab) == "Beat 1 On beat 1"
  expect passage_in(tab) == "1 to 15"
  tab.click("Undo")
  expect passage_in(tab) == "1 to 127"
}

test "an end can be set to the beat that's showing, and choosing is only listening" {
  tab = open_tab("/")
  shared = song_in(tab)
  for (beat, button, passage) in [
    (200, "To this beat", "1 to 200"),
    (50, "From this beat", "50 to 200"),
    (20, "To this beat", "20 to 20"),
    (100_000, "From this beat", "100000 to 100000"),
  ] {
    go_to(tab, beat)
    tab.click(button)
    expect passage_in(tab) == passage
  }

  for button in ["One beat", "To this beat"] { tab.click(button) }
  expect tab.is_visible(refusal) and passage_in(tab) == "100000 to 100000"
  expect tab.stored_keys(:local) == [] and tab.is_disabled("Undo") and song_in(tab) == shared
}

test "an end that's half typed outlasts the beats, and is taken on leaving its field" {
  tab = open_tab("/")
  choose(tab, 100, 120)
  tab.click("Play")
  tab.type("To", "210")
  wait(2s)
  expect tab.value("To") == "210" and text_of(tab, ".extent") == "21 beats, 5.7 seconds"
  tab.focus("Go")
  expect passage_in(tab) == "100 to 210" and text_of(tab, ".extent") == "111 beats, 30 seconds"
}

test "a passage can be chosen and downloaded by touch, on a narrow phone" {
  tab = open_blank_tab()
  tab.add_touch_screen()
  tab.resize(320, 700)
  tab.visit("/")
  tab.type("Go to beat", "99990")
  for button in ["Go", "To this beat"] { tab.tap(button) }
  tab.type("From", "99900")
  tab.tap("Download MIDI")
  expect becomes_true(
    10s,
    () => tab.downloads().map(file => file.name) == ["squeeze-99900-99990.mid"],
  )
  expect not tab.overflows_horizontally(css(".passage"))
}
