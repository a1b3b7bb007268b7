import test_tabs { BrowserTab, TestFile, css, open_tab, wait }
import ./playing { choose, enter, lead_in_link, pick }
import ./reading { draft, text_of, tied, whereabouts }
import ./rules/midi_reading { summary_of, tracks_of }
import ./sound/listening { FakeSpeaker, heard }
import ./sound/speaker { Speaker }

with test_tabs, Speaker = FakeSpeaker {}

fn midi_from(tab: BrowserTab) -> TestFile {
  count = tab.downloads().size
  tab.click("Download MIDI")
  wait(100ms)
  tab.downloads()[count]
}

test "Round and Round downloads as MIDI, without any instrument that's silent or muted" {
  tab = open_tab("/")
  pick(tab, "Round and Round")
  tracks: List<Text> = [
    "800000 us, ends 1200",
    "Handbell: 60@0 62@240 64@480 67@720 69@960, ends 1200",
    "Low bell: 48@0, ends 1200",
    "Woodblock: 76@720, ends 1200",
    "Shaker: 70@240 70@480 70@960, ends 1200",
    "Bass drum: 36@0, ends 1200",
  ]
  file = midi_from(tab)
  expect file.name == "squeeze-1-5.mid" and summary_of(file.body) == tracks
  expect tab.stored_keys(:local) == []
  tab.click("Mute Shaker")
  expect summary_of(midi_from(tab).body) == tracks[..4] + tracks[5..]
}

test "a file is of the song and the passage at the press" {
  tab = open_tab("/")
  pick(tab, "Four Friends")
  choose(tab, 14, 17)
  tab.click("Download MIDI")
  tab.type("Scale", "dusky")
  tab.click("Download MIDI")
  tab.click("Add a person")
  wait(1s)
  expect tab.downloads().map(file => "{file.name} {summary_of(file.body)[2]}")
    == ["squeeze-14-17.mid Low bell: 50@0, ends 960", "squeeze-14-17.mid Low bell: 51@0, ends 960"]
}

test "a lead-in is in the file, and a passage with no notes gives a message and no file" {
  tab = open_tab(lead_in_link)
  expect summary_of(midi_from(tab).body)
    == ["500000 us, ends 960", "Woodblock: 76@0 76@720, ends 960"]
  choose(tab, 2, 3)
  tab.click(each("Download MIDI", "Download sound"))
  wait(1s)
  expect tab.has_text(css(".toast"), "no notes") and tab.downloads().size == 1
}

test "a built rhythm's file has notes on its hits, and in none of its rests" {
  tab = open_tab("/")
  for button in ["Shave and a Haircut", "Build the shortest chain"] { tab.click(button) }
  choose(tab, 1, 14)
  tracks = tracks_of(midi_from(tab).body)
  hits: List<Int> = [0, 480, 720, 960, 1440, 2400, 2880]
  expect tracks[0].micros_a_quarter == 375_000
  expect tracks.first_where(track => track.name == "Woodblock")?.notes
    == hits.map(tick => (76, tick))
  expect tracks.all(track => track.end == 3360 and track.notes.all(note => hits.has(note.1)))
}

test "a rhythm of 24 steps outlasts a reload, and all of it is in its file" {
  tab = open_tab("/")
  enter(tab, "x.xxx.x...x.x...x.xxx.x.")
  tab.reload()
  expect draft(tab) == "x.xxx.x...x.x...x.xxx.x."
  tab.click("Build the shortest chain")
  expect tab.is_visible("12 people") and tied(tab) == "1 11 12"
  expect text_of(tab, ".length") == "22 beats"
  choose(tab, 1, 24)
  hits: List<Int> = [0, 480, 720, 960, 1440, 2400, 2880, 3840, 4320, 4560, 4800, 5280]
  expect tracks_of(midi_from(tab).body).first_where(track => track.name == "Woodblock")?.notes
    == hits.map(tick => (76, tick))
}

test "downloading neither stops nor moves the music" {
  tab = open_tab("/")
  tab.type("Tempo", "60")
  tab.click("Play")
  wait(1500ms)
  earlier = heard()
  expect midi_from(tab).name == "squeeze-1-127.mid"
  expect heard() == earlier and whereabouts(tab) == "Beat 2 On beat 2"
  wait(500ms)
  expect heard() == earlier + ["handbell 4", "woodblock"]
}

test "over five minutes is refused as sound, with the number of beats that would fit" {
  tab = open_tab("/")
  pick(tab, "All Night Long")
  (tempo, to, fits) = each(("200", 65_535, "1,000"), ("200", 1001, "1,000"), ("61", 306, "305"))
  tab.type("Tempo", tempo)
  choose(tab, 1, to)
  tab.click("Download sound")
  wait(1s)
  expect tab.has_text(css(".toast"), ", {fits} beats would fit.") and tab.downloads() == []
}
