import random
import test_tabs { BrowserTab, css, open_tab, wait }
import ./playing { enter, pick }
import ./reading { draft, hands, song_in, text_of, tied }
import ./sound/listening { FakeSpeaker }
import ./sound/speaker { Speaker }

with test_tabs, Speaker = FakeSpeaker {}

const link = "/?song=3.1.6.2.90-0.0.0-3.2.0-0.0.0-4.0.1-0.0.0-0.0.0"

test "a link opens its song, and Copy link gives the same link" {
  tab = open_tab(link)
  expect hands(tab) == "x.."
    and tied(tab) == "2 3"
    and text_of(tab, ".silenced .name") == "Woodblock"
  expect tab.value("Tempo") == "90" and tab.value("Scale") == "misty"
  expect tab.value("Handbell plays on") == "odd"
  tab.click("Copy link")
  expect tab.copied() is some(copied) and copied.starts_with("http") and copied.ends_with(link)
}

test "squeezes and strings past the end of a link's row are dropped" {
  rest = ".0.90-0.0.0-0.0.0-0.0.0-2.0.0-0.0.0-0.0.0"
  tab = open_tab("/?song=3.255.255{rest}")
  expect hands(tab) == "xxx" and tied(tab) == "1 2 3" and text_of(tab, ".length") == "1 beat"
  expect song_in(tab) == "3.7.7{rest}"
}

test "a change outlasts a reload, and so does an Undo, even if the storage is full" {
  tab = open_tab(each("/", link))
  tab.set_storage_full(each(false, true))
  tab.click("String from person 1")
  changed = tied(tab)
  tab.click("String from person 2")
  tab.click("Undo")
  tab.reload()
  expect tied(tab) == changed
}

test "looking at a friend's link leaves one's own song alone" {
  own = open_tab("/")
  own.click("String from person 1")
  expect tied(open_tab(link)) == "2 3"
  own.reload()
  expect tied(own) == "1 3 7"
}

test "a key or a button that changes nothing in a friend's song doesn't replace one's own" {
  own = open_tab("/")
  own.click("String from person 1")

  // There's just one way to tie two people for the longest loop, and this is it.
  friends = open_tab(link.replace("=3.1.6.", "=2.1.3."))
  for key in ["ctrl+z", "ctrl+shift+z", "b", "r", "p", "p"] { friends.press(key) }
  own.reload()
  expect tied(own) == "1 3 7"
  friends.click("Tie the longest loop")
  own.reload()
  expect tied(own) == "1 3 7" and tied(friends) == "1 2"
}

test "two tabs keep their own songs, and the latest change is the one that's saved" {
  (first, second) = (open_tab("/"), open_tab("/"))
  second.click("String from person 2")
  first.click("String from person 1")
  expect tied(second) == "2 3 7" and tied(open_tab("/")) == "1 3 7"
}

test "choosing the tune that's already open doesn't replace another tab's change" {
  (first, second) = (open_tab("/"), open_tab("/"))
  second.click("String from person 2")
  pick(first, "Lantern Walk")
  expect tied(open_tab("/")) == "2 3 7"
}

test "a damaged link is reported, and a damaged save is passed over" {
  tab = open_tab("/?song=3.1.6")
  expect tab.is_visible("That link is damaged, so its song couldn't be opened.")
  tab.store(:local, "song", "nonsense")
  tab.visit("/")
  expect tied(tab) == "3 7"
}

test "each kind of change outlasts a reload" {
  tab = open_tab("/")
  for (field, choice) in [("Tempo", "333"), ("Scale", "dusky"), ("Chime plays on", "odd")] {
    tab.type(field, choice)
    tab.reload()
    expect tab.value(field) == choice
  }
}

test "one's own song can be brought back after a change to a friend's has replaced it" {
  tab = open_tab("/")
  tab.click("String from person 1")
  tab.visit(link)
  tab.click("Mute Chime")
  expect tab.is_visible("This song has replaced the one that was saved in this browser.")
  wait(10m)
  tab.click("Bring it back")
  expect tied(tab) == "1 3 7" and tied(open_tab("/")) == "1 3 7"
  tab.click("Undo")
  expect tied(tab) == "2 3" and text_of(tab, ".silenced .name") == "Chime Woodblock"
}

test "the player is told, once, that their song can't be saved" {
  tab = open_tab(each("/", link))
  tab.set_storage_full(true)
  for person in [1, 2] { tab.click("String from person {person}") }
  expect tab.count(css("[data-kind=warning]")) == 1
  expect tab.has_text(css("[data-kind=warning]"), "This browser wouldn't save your song.")
}

type Move = go_home | follow_link | string | peg | slide | surprise | build | undo | redo

fn make(move: Move, tab: BrowserTab, edit dice: random.Rng) {
  match move {
    :go_home => tab.visit("/")
    :follow_link => tab.visit(link)
    :string => tab.click("String from person 1")
    :peg => tab.click("Chime watches person 1")
    :slide => tab.type("Tempo", "{60 + dice.below(500)}")
    :surprise => tab.click("Surprise me")
    :build => for button in ["Step {1 + dice.below(6)}", "Build the shortest chain"] {
      tab.click(button)
    }
    :undo => tab.press("ctrl+z")
    :redo => tab.press("ctrl+shift+z")
  }
}

test "whatever two tabs do, a saved song is replaced only where it was open or is offered back" {
  set_time_limit(120s)
  var dice = random.new(each(0..3))
  tabs = [open_tab("/"), open_tab(link)]
  for _ in 0..30 {
    tab = tabs[dice.below(2)]
    (was_open, was_saved) = (song_in(tab), tab.stored(:local, "song"))
    make(Move.all[dice.below(Move.all.size)], tab, edit dice)
    saved = tab.stored(:local, "song")
    is_at_risk = was_saved is not none and was_saved != saved and was_saved != was_open
    expect tab.is_visible("Bring it back") == is_at_risk
    if not is_at_risk { continue }
    tab.click("Bring it back")
    expect song_in(tab) == was_saved and tab.stored(:local, "song") == was_saved
    tab.click("Undo")
    expect song_in(tab) == saved
  }
}

test "a rhythm and its switch outlast a reload, and so does Clear" {
  tab = open_tab("/")
  enter(tab, "x..x..x...x.x...")
  tab.click("Make them repeat it")
  tab.reload()
  expect draft(tab) == "x..x..x...x.x..." and tab.is_checked("Make them repeat it")
  expect text_of(tab, ".finding")
    == "That takes 16 people and 1 string. Their chain loops every 16 beats."
  tab.click("Clear")
  tab.reload()
  expect tab.is_visible("0 steps")
}

test "a saved rhythm keeps its meaning, and a damaged one gives an empty pad beside the song" {
  saved = `{"steps":[true,false],"tempo":90,"ending":"repeat"}`
  tab = open_tab("/")
  for button in ["String from person 1", "Step 1"] { tab.click(button) }
  tab.store(:local, "rhythm", saved)
  tab.reload()
  expect rhythm_in(tab) == ("x.", true)
  for damaged in [
    "",
    "nonsense",
    saved[..saved.size - 1],
    saved.replace("90", "601"),
    saved.replace("repeat", "rewind"),
    saved.replace("true,", "true,".repeat(32)),
  ] {
    tab.store(:local, "rhythm", damaged)
    tab.reload()
    expect rhythm_in(tab) == ("", false) and tab.is_visible("7 people") and tied(tab) == "1 3 7"
  }
}

test "a song and a rhythm that were saved when the pad held one bar open as they were" {
  song = "8.186.204.0.320-208.3.0-240.4.0-160.3.0-128.0.0-192.3.0-136.3.0"
  steps = "true,false,true,true,true,false,true,false,false,false,true,false,true,false"
  ending = each("wander", "repeat")
  tab = open_tab("/")
  tab.store(:local, "song", song)
  tab.store(:local, "rhythm", `{"steps":[` + steps + `],"tempo":320,"ending":"` + ending + `"}`)
  tab.reload()
  expect song_in(tab) == song and rhythm_in(tab) == ("x.xxx.x...x.x.", ending == "repeat")
  tab.type("Tempo", "100")
  tab.click("Build the shortest chain")
  expect tab.value("Tempo") == "320"
}

test "the player is told that their rhythm can't be saved, once until saving works again" {
  tab = open_tab("/")
  warning = css("[data-kind=warning]", showing: "This browser wouldn't save your rhythm.")
  for _ in 0..2 {
    tab.set_storage_full(true)
    for step in [1, 2] { tab.click("Step {step}") }
    expect tab.count(warning) == 1
    wait(1m)
    tab.click("Undo")
    tab.set_storage_full(false)
    tab.click("Step 3")
    expect tab.count(warning) == 0
  }
}

// All that a tab's rhythm shows, which is everything but its tempo.
fn rhythm_in(tab: BrowserTab) -> (Text, Bool) {
  (draft(tab), tab.is_checked("Make them repeat it"))
}

test "whatever two tabs do, a fresh visit shows the rhythm that was last changed" {
  set_time_limit(120s)
  var dice = random.new(each(0..3))
  tabs = [open_tab("/"), open_tab(link)]
  visitor = open_tab("/")
  buttons = [
    "Step 2",
    "Step 5",
    "Add a rest",
    "Remove the last step",
    "Clear",
    "Make them repeat it",
    "Build the shortest chain",
    "String from person 1",
    "Surprise me",
    "Undo",
    "Undo",
    "Redo",
  ]

  var latest = rhythm_in(visitor)
  for _ in 0..25 {
    tab = tabs[dice.below(2)]
    before = rhythm_in(tab)
    button = buttons[dice.below(buttons.size)]
    if dice.below(8) == 0 { tab.press("t") } else if tab.is_enabled(button) { tab.click(button) }

    if rhythm_in(tab) != before { latest = rhythm_in(tab) }
    visitor.visit(if dice.below(2) == 0 { "/" } else { link })
    expect rhythm_in(visitor) == latest
  }
}

test "listening to a tune and a surprise leaves one's own song saved" {
  tab = open_tab("/")
  tab.click("String from person 1")
  pick(tab, "Four Friends")
  for button in ["Surprise me", "Undo", "Step 1"] { tab.click(button) }
  tab.reload()
  expect tab.is_visible("7 people") and tied(tab) == "1 3 7" and draft(tab) == "x"
}

test "the first change to a tune saves it, and offers back the song that it replaced" {
  tab = open_tab("/")
  tab.click("String from person 1")
  pick(tab, "Four Friends")
  tab.click("Mute Chime")
  expect tab.is_visible("This song has replaced the one that was saved in this browser.")
  if each(true, false) {
    tab.click("Bring it back")
    expect tab.is_visible("7 people") and tied(tab) == "1 3 7"
    tab.reload()
    expect tab.is_visible("7 people") and tied(tab) == "1 3 7"
  } else {
    tab.reload()
    expect tab.is_visible("4 people") and tied(tab) == "3 4"
    expect text_of(tab, ".silenced .name") == "Chime"
  }
}

test "Undo saves one's own song when it lands on it, and not a tune or a link that's unchanged" {
  tab = open_tab("/")
  tab.click("String from person 1")
  own = song_in(tab)
  pick(tab, "Four Friends")
  tab.click("Mute Chime")
  muted = song_in(tab)
  for (button, saved) in [("Undo", muted), ("Undo", own), ("Redo", own), ("Redo", muted)] {
    tab.click(button)
    expect tab.stored(:local, "song") == saved
  }

  tab.visit(link)
  tab.click("String from person 1")
  changed = song_in(tab)
  tab.click("Undo")
  expect tab.stored(:local, "song") == changed
}

test "a reload on a tune that was picked from a link opens one's own song, and Copy link the tune" {
  tab = open_tab("/")
  tab.click("String from person 1")
  tab.visit(link)
  pick(tab, "Four Friends")
  expect song_in(tab) == encode(tunes.all[1].song)
  tab.reload()
  expect tied(tab) == "1 3 7"
}

test "a song that only the address has outlasts listening" {
  tab = open_tab("/")
  tab.set_storage_full(true)
  for button in ["String from person 1", "Surprise me"] { tab.click(button) }
  if each(false, true) { tab.click("Undo") }
  tab.reload()
  expect tied(tab) == "1 3 7"
}

test "after a reload, a song that only the address has counts as a link" {
  tab = open_tab("/")
  tab.set_storage_full(true)
  for button in ["String from person 1", "Surprise me"] { tab.click(button) }
  tab.reload()
  expect tab.address().contains("song=")
  tab.click("Surprise me")
  expect not tab.address().contains("song=")
}

test "a build saves its song, even if a link has that very song open" {
  tab = open_tab("/")
  for button in ["Shave and a Haircut", "Build the shortest chain"] { tab.click(button) }
  built = song_in(tab) else panic("it was copied")
  tab.click("String from person 1")
  tab.visit("/?song={built}")
  tab.click("Build the shortest chain")
  expect tab.stored(:local, "song") == built and tab.is_visible("Bring it back")
}

test "a build that changes nothing in one's own song doesn't replace another tab's change" {
  first = open_tab("/")
  for button in ["Shave and a Haircut", "Build the shortest chain"] { first.click(button) }
  expect first.is_visible("8 people")
  open_tab("/").click("Add a person")
  first.click("Build the shortest chain")
  expect first.is_visible("8 people") and open_tab("/").is_visible("9 people")
}

test "a change to a link of one's own saved song offers that back, since Undo won't save it" {
  tab = open_tab("/")
  tab.click("String from person 1")
  tab.visit("/?song={song_in(tab) else panic("it was copied")}")
  for button in ["String from person 2", "Undo", "Bring it back"] { tab.click(button) }
  expect tied(open_tab("/")) == "1 3 7"
}

// Picks a few tunes and surprises, and goes back and forth among them and the song that was open.
// The saved song must never change. Returns whether one of them is still open.
fn only_listen(tab: BrowserTab, edit dice: random.Rng) -> Bool {
  saved = tab.stored(:local, "song")
  var depth = 0, deepest = 0
  for _ in 0..=dice.below(5) {
    before = song_in(tab)
    if depth > 0 and dice.below(3) > 0 {
      tab.click("Undo")
      depth -= 1
    } else if depth < deepest and dice.below(2) == 0 {
      tab.click("Redo")
      depth += 1
    } else {
      if dice.below(2) == 0 { tab.click("Surprise me") } else { pick(tab, "Four Friends") }
      if song_in(tab) != before {
        depth += 1
        deepest = depth
      }
    }

    expect tab.stored(:local, "song") == saved
  }

  depth > 0
}

test "whatever two tabs have done, listening saves nothing, and the first change after it does" {
  set_time_limit(120s)
  var dice = random.new(each(0..3))
  tabs = [open_tab("/"), open_tab(link)]
  visitor = open_tab("/")
  for _ in 0..12 {
    make(Move.all[dice.below(Move.all.size)], tabs[dice.below(2)], edit dice)
    tab = tabs[dice.below(2)]
    if not only_listen(tab, edit dice) { continue }
    if dice.below(2) == 0 {
      tab.reload()
      visitor.reload()
      expect song_in(tab) == song_in(visitor)
    } else {
      was_saved = tab.stored(:local, "song")
      offers = tab.count("Bring it back")
      make([Move.string, Move.peg, Move.slide, Move.build][dice.below(4)], tab, edit dice)
      saved = tab.stored(:local, "song")
      expect saved == song_in(tab)
      is_replaced = was_saved is not none and was_saved != saved
      expect tab.count("Bring it back") == offers + (if is_replaced { 1 } else { 0 })
    }
  }
}

test "the notice that offers a song back is clear of Build, and of every other control" {
  tab = open_tab("/")
  (width, height) = each((1280, 800), (900, 700), (390, 800))
  tab.resize(width, height)
  tab.click("String from person 1")
  pick(tab, "Four Friends")
  for button in ["Pause", "Mute Chime"] { tab.click(button) }
  wait(1s)
  tab.scroll_by(css(".hint", showing: "Peg the hands"), 0.0, -5000.0)
  notice = tab.bounding_box(css(".toast"))
  controls = tab.bounding_boxes(css(":is(.toolbar, main) :is(button, input, select)"))
  expect not controls.any(control => control.overlaps(notice))
  tab.hover("Build the shortest chain")
  expect not tab.bounding_box("Build the shortest chain").overlaps(tab.bounding_box(css(".toast")))
}

test "several notices leave Play and Build clear" {
  tab = open_tab("/")
  tab.click("String from person 1")
  for tune in ["Four Friends", "Temple Rain", "Round and Round"] {
    pick(tab, tune)
    for button in ["Mute Chime", "Pause"] { tab.click(button) }
  }

  wait(1s)
  notices = tab.bounding_boxes(css(".toast"))
  expect notices.size == 3
  for button in ["Play", "Build the shortest chain"] {
    expect not notices.any(notice => notice.overlaps(tab.bounding_box(button)))
  }
}
