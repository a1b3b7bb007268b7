import test_tabs { css, open_tab, wait }
import ../playing { go_to, pick, submit }
import ../reading { draft, hands, text_of, tied, whereabouts }
import ../sound/listening { FakeSpeaker, heard }
import ../sound/speaker { Speaker }

with test_tabs, Speaker = FakeSpeaker {}

const refusal = "A beat has to be a whole number from 1 to 100,000."
const lead_in_link = "/?song=4.9.2.0.240-0.0.0-0.0.0-0.0.0-8.0.0-0.0.0-0.0.0"

test "a beat that's gone to in a pause shows, sounds once, and is only listening" {
  tab = open_tab("/")
  go_to(tab, 200)
  expect hands(tab) == ".x.x.x." and whereabouts(tab) == "Beat 200 On beat 73"
  expect text_of(tab, ".counter") == "Beat 200" and tab.count(css("[data-beat='200']")) == 1
  wait(3s)
  expect heard() == ["handbell 12", "shaker"]
  tab.click("One beat")
  expect hands(tab) == "..x.x.x" and whereabouts(tab) == "Beat 201 On beat 74"
  expect tab.stored_keys(:local) == [] and tab.address() == "/" and tab.is_disabled("Undo")
  tab.click("Rewind")
  expect hands(tab) == "x..xx.." and whereabouts(tab) == "Beat 1 On beat 1"
}

test "Play begins with the beat that was gone to" {
  tab = open_tab("/")
  tab.click("One beat")
  tab.type("Go to beat", "200")
  earlier = heard().size
  for button in ["Go", "Play"] { tab.click(button) }
  expect heard()[earlier..] == ["handbell 12", "shaker", "handbell 12", "shaker"]
  expect whereabouts(tab) == "Beat 200 On beat 73"
}

test "music that's playing goes on from the beat, and gives it its full time" {
  tab = open_tab("/")
  pick(tab, "All Night Long")
  tab.type("Go to beat", "40000")
  wait(200ms)
  earlier = heard().size
  tab.press_in("Go to beat", "enter")
  wait(250ms)
  expect hands(tab) == ".......xxxx.xxxx" and whereabouts(tab) == "Beat 40,000 On beat 40,000"
  expect heard()[earlier..] == ["low_bell 7", "bass_drum"]
  wait(100ms)
  expect heard()[earlier + 2..] == ["woodblock", "shaker", "bass_drum"]
  go_to(tab, 100_000)
  expect whereabouts(tab) == "Beat 100,000 On beat 34,465"
  wait(350ms)
  expect whereabouts(tab) == "Beat 100,001 On beat 34,466"
}

test "beats count through a lead-in" {
  tab = open_tab(lead_in_link)
  go_to(tab, 2)
  expect whereabouts(tab) == "Beat 2 Lead-in 2 of 2"
  go_to(tab, 5)
  expect hands(tab) == "x.x." and whereabouts(tab) == "Beat 5 On beat 1"
}

test "a beat that isn't a whole number in range is refused, and changes nothing" {
  tab = open_tab("/")
  go_to(tab, 200)
  earlier = heard()
  expect not tab.is_visible(refusal)
  submit(tab, "Go to beat", each("0", "100001", "2.5", "", "tbrp"))
  expect tab.is_visible(refusal) and whereabouts(tab) == "Beat 200 On beat 73"
  expect heard() == earlier and draft(tab) == "" and tab.is_visible("Play")
}

test "Ctrl+Z in a field for a beat leaves the song alone" {
  tab = open_tab("/")
  tab.click("String from person 1")
  tab.press_in("Go to beat", "ctrl+z")
  expect tied(tab) == "1 3 7"
}
