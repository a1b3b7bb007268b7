# Pass the Squeeze Along

This page is a music toy. A row of people pass a squeeze along on every beat, and the first of them squeezes when an odd number of strings tug. Bells and drums watch their hands, and the page synthesizes their sound. Four people can make a tune of 15 beats, and sixteen can go for hours without repeating. Give it a rhythm, and it finds the shortest chain of people who can play it.

## Running it

The page is written in Stet, whose pages are experimental.

    stet run      # serves the page, and prints its address
    stet test     # add --scripts to try the built page too, which needs Node and Chromium
    stet prove

Open the address, and try this. In a rhythm, `x` is a hit and `.` is a rest.

1. Under **Teach them a rhythm**, press steps **1**, **5**, **8** and **9**, which enters `x...x..xx`. You could also tap it, on the pad or the T key.
2. The line below the steps now says "That takes 4 people and 2 strings. Their chain loops every 15 beats."
3. Press **Build the shortest chain**. Four people appear, with strings from persons 3 and 4. They play your nine steps, and then go on by themselves.
4. The report says "Repeats every 15 beats" and "That's the longest loop that 4 people can make."

From there, press a number to tie a string, a person to start a squeeze, or a peg to have an instrument watch a hand. An instrument's name mutes it, and **Tunes** has songs to start from. **Copy link** shares your song, and the two **Download** buttons take a passage away as MIDI or as sound. **How it works** explains the rest, and lists the keys.

## What is proved

These hold for every chain of 1 to 16 people and every rhythm of 1 to 32 steps. The files are in site/src/rules.

- **Each squeeze moves exactly one person per beat,** and the first person squeezes just when an odd number of strings tugged. Adding or removing someone leaves the others as they were. (chain.stet)
- **The loop length is the true repeat.** After any lead-in, the hands come back after exactly that many beats, and never sooner. A beat's place in the loop is right, and so is whether the squeezes run out. (cycle.stet)
- **The hands and the loop are always those of the open song,** and going to a beat gives the hands that playing would have reached. (performance.stet)
- **No chain of the same size has a longer loop than the one that Tie the longest loop gives.** That loop's length is checked on every call, by trying strings until it's reached. That it always is reached is only tested. (cycle.stet)
- **A built chain plays every step on the pad,** through its last person, and is then back at its start if it's made to repeat. No fewer people could do that. Among equally short chains, the page prefers a tied last person, then the fewest strings, and then strings nearer the front, comparing from the back. (rhythm.stet)
- **A rhythm is refused only if it needs more than 16 people,** which never happens with 16 steps or fewer. (rhythm.stet)
- **The built band plays that rhythm.** The woodblock has a note on each hit, and no instrument has one in a rest. (arranging.stet)
- **A tap that's left out changes no hit, and not the tempo.** It fills the pad with rests, and no later tap of its run changes the rhythm. Which taps are left out is only tested. (taps.stet)
- **An instrument that isn't muted has one note on just those beats that its pegs call for,** and the note is in its range. Which note a bell picks is only tested. (band.stet)
- **A passage's From is never after its To.** Moving one end moves the other only if it's passed. Changing the chain resets the passage to the lead-in and one whole loop, and no other change to the song moves it. (passage.stet, performance.stet)
- **The list that a file is made from has exactly the band's notes in the passage.** The MIDI tempo is right to the nearest microsecond, and a sound's beats to the nearest sample. The count of beats that fit in five minutes is exact. Writing that list as a file is only tested. (passage.stet, midi.stet, wav.stet)
- **A page that was held up doesn't rush.** Each beat is set at least a whole beat after the one before, and never in the past. A timer that's up to 60 ms late doesn't move it, and the music comes straight back after a longer hold-up. This doesn't cover the gap before a fresh start, as at Play or Rewind. (metronome.stet)

Two things about saving are proved in site/src. Picking a tune or a surprise, going to a beat, moving an end of the passage and downloading save nothing. And saving a rhythm, or undoing a change to one, never replaces the saved song.

## What is only tested

Each proof is about what the page works out. That a control asks for the right thing, that the chain is moved once a beat, and that the answer reaches the screen, the speaker or a file are only tested. So are turning taps into steps, a build's tempo, what's lit and marked, Undo, links, and that saved work comes back. The limits on sizes, beats and tempos are in their types, and are checked at run time wherever they aren't proved.

- The page's tests read back what it shows. Walks of random presses, some in two tabs, compare it with slow models. A separate reader checks the MIDI files of random songs.
- The scripts in test/ drive the built page in Chromium with real keys, clicks and emulated touches. They measure when each note is struck, its level, and the bells' pitches in the Sunny scale. They also make the largest files, and check that a sound file is within 2% of what the page plays.

The page has only been tried in Chromium, and not on a real phone. Nobody has judged the sound by ear, or opened a MIDI file in a music program.

## The other rules and the limits

### The chain

- A chain has 1 to 16 people, and plays at 60 to 600 beats a minute. The first person may have a string of their own. Someone who is removed loses their squeeze and string, but their pegs come back if they do.
- Changing the chain makes the hands that are showing its new start. So if the squeezes have run out, rewind before you tie a string to keep them going.
- A chain whose last person has no string may begin with a lead-in, which never comes back and isn't counted in the loop. The loop is that of the hands, so the music may repeat sooner.
- A press on a person, a string's number or a peg counts once, even if a beat comes while it's held.

### Entering a rhythm

- The pad holds two bars of 16 steps. At 1280 by 800, Build shows without scrolling.
- A tap pauses the music, and is timed by its press, so the same taps give the same rhythm by key, mouse or touch, however busy the page is. A pause of over two seconds starts a new rhythm.
- A tap is left out if its nearest step is past 32, counting on from the tap before at the pad's beat. So is one that shows a finer beat, and would fit only by dropping hits. The pad then says that only the first 32 steps were kept, until you change its steps or build them.
- The beat is a guess, so check the steps. Even exact taps can be misread if the rhythm is fast or long. At 400 beats a minute, `x...x....x` is read as `xxx`.

### Building its chain

- A build replaces the chain and the band's pegs, and plays from the first step. It takes all of the rhythm or none of it.
- About a third of all 32-step rhythms need too many people, and nearly all do if they're made to repeat. Build is then disabled, and the page says whether the repeat is to blame. The rhythm is still saved, and can be changed and undone.
- A build takes the rhythm's tempo, or keeps the song's if the rhythm has none. A tempo that you've just chosen with the slider becomes the rhythm's own, except in the first build after taps, Shave and a Haircut, or a reload that brought back a tempo.
- The score marks the pad's rhythm whenever the stage has the chain that Build gives for it, however that got there. Until a reload, it also marks the last build while that chain is on the stage. If the pad has a marked rhythm's steps, it lights the one that's being played.
- Only the first time round is lit and marked, even if the rhythm repeats. The mark says "Your rhythm" if it has 7 steps or more, and "On its own" follows if it has 25 or fewer.

### Beats and the passage

- Beats count from 1 at the song's start, through any lead-in and later loops. The report's "On beat" gives the place in the loop.
- Music that's playing goes on from the beat that you go to. If it's paused, that beat sounds once, and then Play begins with it, and One beat with the next.
- A beat to go to, From and To are each a whole number from 1 to 100,000, with or without its commas. Anything else is refused with a message, though the music plays on past 100,000.
- The passage includes both of its ends. A typed end is taken at Enter, or on leaving its field.

### Files

- A file is of the song and the passage as they were at the press, and making it never stops or moves the music. A failure, or a passage with no notes, gives a message and no file.
- `squeeze-FROM-TO.mid` is format 1, with 480 ticks to a quarter note. A beat is an eighth note, every note lasts one, and every track runs from From to the end of To. The tempo's track comes first, and then a named track for each instrument that plays, in the band's order.
- In it, the bells follow the scale up from notes 72, 60 and 48, on channels 1 to 3, as a glockenspiel, a celesta and tubular bells. The woodblock, shaker and bass drum are notes 76, 70 and 36 on channel 10.
- `squeeze-FROM-TO.wav` is 16-bit stereo at 44,100 Hz, and ends with four seconds for the notes to ring out. If it would clip, all of it is turned down.
- One sound is made at a time, and the page says which. A passage of over five minutes is refused, with the number of beats that would fit. Five minutes took 10 to 20 seconds and about 450 MB to make on four cores.

### Undo

- Undo and Redo cover the song and the rhythm in the order that they were changed, with no limit, until a reload. Undoing a change to one never changes the other, so a rhythm keeps the tempo that an undone build gave it.
- A whole run of taps is one change, and so is a run of the slider's moves. If something else is changed in the middle of a run, its later taps are another change. A press that changes nothing isn't one, and a new change drops whatever could have been redone.
- Undoing a change to the rhythm restores its steps, tempo and switch while the music plays on, and the next tap starts a new run.
- Going to a beat, choosing a passage and downloading aren't undone, and aren't in links.

### Saving and links

- The browser keeps one song and one rhythm, each the last that was changed in any tab. Songs, rhythms and links from earlier versions of the page still open.
- A tune, a surprise or a link leaves the saved song alone until you change it or build a chain. Until then, a reload opens the link's song, or for a tune or a surprise, what a fresh visit would.
- A build that changes nothing in your own song saves nothing, even if another tab has saved since. Nor does an Undo or a Redo that lands on an unchanged tune or link, or that comes back to your song after only listening.
- When a save replaces a song that the tab didn't have open as your own, a notice offers to **Bring it back**, until it's dismissed or the page is left. After a change to a tune, one Undo doesn't restore your song, so use the notice before you reload. A rhythm that another tab replaces isn't offered back.
- Those notices all read the same, and pile up at the top of the window, clear of Build. Four can cover some of the strings, and at a width of 320 one overlaps the toolbar.
- Copy link shares the open song, and a link neither carries nor changes a rhythm. If the browser won't copy the link, it's put in the address.
- If the browser won't save the song or the rhythm, the page says so, once until saving works again. It keeps your song in the address, even while you listen to a tune. After a reload that song counts as a link, so picking a tune then takes it out.
- A link or a saved song is refused if it's cut short or a size, tempo or choice is out of range, but a wrong digit may just give another song. Squeezes and strings past the end of the row are dropped. A damaged rhythm gives an empty pad, and the song still opens.

### Keys

- The keys work while a closed drop-down has the focus, and no letter changes its choice. Space opens it, and the arrows set it.
- No shortcut works in an open drop-down, the Tunes menu, the help or a field for a number. In such a field, Ctrl+Z undoes the typing.
- The score is one stop for Tab. The arrows move among its columns, and Enter or Space goes to one.

### Sound

- The music waits up to three seconds for the browser to start its sound, or to bring it back after a phone call, and then goes on in silence until it does.
- The note of a tap, of One beat or of going to a beat waits for sound that's slow to start, but only 100 ms for sound that was suspended.
- A browser may allow no sound until a finger lifts, so the first touch on the pad sounds then. Its note is dropped if the touch is canceled, or if another press asks for sound before it has started.
- The first note after the page is opened is quieter than the rest, by about 15 dB for a click on the pad.
- A slow device may drag. With the processor slowed four times, 16 people and the whole band at the fastest tempo played at about half speed.

## The code

The program is in site/src, and app.stet puts the page together.

| Where | What it has |
|-|-|
| rules/ | The plain functions and their claims |
| studio.stet | Playing the open song, and keeping its time |
| editing.stet | The player's changes to the song, and their choice of another |
| keeping.stet | Whose song is open, saving, and links |
| tapping.stet | The rhythm on the pad, and building its chain |
| build_tempo.stet | Which tempo a build takes |
| marking.stet | What the score marks and the pad lights |
| undoing.stet | One history for the song and the rhythm |
| downloading.stet, keys.stet | The files, and the shortcuts |
| sound/ | The synthesis, the speaker, and the recorder of sound files |
| views/ | The markup and styles |

A subject's tests are in the .tests file of the same name. They share playing.tests, which uses the page as a player would, and reading.tests, which reads it back. The scripts in test/ share the helpers in test/support, where page.mjs opens the page.

The page uses Stet's look, icons, menus, dialog, toasts, tooltips, shortcuts, list_keys and undo. The pegboard doesn't use extra/data_table, because its columns have to line up under the people, and it has nothing to sort or filter. The passage doesn't use widgets/range_slider, because a thumb can't pick one beat in 100,000, or push the other along. Saving doesn't use storage.slot, because that would change one tab's song or rhythm when another saves.
