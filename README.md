# Pass the Squeeze Along

A music toy. A row of people pass a squeeze along on every beat, and the first of them squeezes when an odd number of strings tug. Bells and drums watch their hands. Four people can make a tune of 15 beats, and sixteen can go for hours without repeating. The page synthesizes all of its sound.

It's written in Stet, whose pages are experimental, and it has only been tried in Chromium.

    stet run      # serves the page, and prints its address
    stet test     # add --scripts to listen to the built page too, which needs Node and Chromium
    stet prove

## An open question

**What should a tap do if it isn't late, but shows a beat so fine that it no longer fits?** Seventeen taps 500 ms apart are 17 steps at 120, and one more after 250 ms would make them 34 steps at 240. A tap that's left out must never change a hit or the tempo, so for now it's treated as late, and the pad keeps the 17 hits at 120. The other choice is to keep the first 32 steps at the finer beat, which would drop hits that the pad already had.

## How to play

- Press **Play**, or pick something from **Tunes** or **Surprise me**.
- Press a number to tie that person's string, or a person to start or stop their squeeze. The panel beside them says when the chain repeats, and can tie the longest loop for you.
- Peg the hands that each instrument watches, and choose how many have to squeeze. A bell adds up its lit pegs to pick a note. Press an instrument's name to mute it.
- Tap a rhythm of up to 32 steps at your own pace, on the pad or the T key. Correct any step, and press **Build the shortest chain**. The chain plays your rhythm and then wanders off, unless you make it repeat.
- Go to any beat by its number, or by its column in the score. Choose a passage with **From** and **To**, and take it away with **Download MIDI** or **Download sound**.
- **Undo** and **Redo** cover both the song and the rhythm, and the browser keeps both.
- **Copy link** shares the song. **How it works** lists the keys.

## The rules that it keeps

These are proved, for every chain of 1 to 16 people and every rhythm of 1 to 32 steps. The files are in site/src/rules.

Each proof is about what the page works out. That the controls ask for the right thing, and that the answer reaches the screen, the speaker or a file, is only tested. The third column gives any other gap.

| Rule | What's proved | What isn't | Where |
|-|-|-|-|
| Each squeeze moves exactly one person per beat. | After a beat, everyone but the first has what the person before them had. The first squeezes just when an odd number of strings tugged. Adding or removing someone leaves the others as they were. | That the chain is moved once a beat is only tested. | chain.stet, playhead.stet |
| The loop length is the true repeat. | Every chain's loop is found. After any lead-in, the hands come back after exactly that many beats, for ever, and never sooner. A beat's place in the loop is right, and so is whether the squeezes run out. | The report's words, its time and its picture are only tested. | cycle.stet |
| The loop is that of the chain that's playing. | Whatever you press, the hands and the loop are those of the song that's open. | Which song Undo brings back is only tested. | performance.stet |
| **Tie the longest loop** gives the longest. | No chain of that size has a longer loop than the one that it ties. | It tries strings until it has measured a loop that long. That it always finds one is only tested. | cycle.stet |
| A built chain reproduces every step on the pad. | Its last person plays each hit and rest in order. If it's made to repeat, it's then back at its start. No chain of fewer people could do that, and the choice among equally short ones follows the rule in "What the brief left open". | Turning taps into those steps isn't proved, and can give a rhythm that you didn't tap. | rhythm.stet |
| A tap that's left out changes no hit, and not the tempo. | Whenever a run of taps is reported as cut short, it has the hits and the tempo that it had before that tap, and rests up to step 32. No later tap changes it until there's a pause of over two seconds. | Which taps are left out is only tested. | taps.stet |
| A rhythm is refused only if it needs more than 16 people. | If any chain of up to 16 people plays it, with the repeat if you asked for that, one is found. A rhythm of 16 steps or fewer always has one. | The reason that the page gives for a refusal is only tested. | rhythm.stet |
| The band plays that rhythm. | With the band that's built for it, the woodblock has a note on each hit, and no instrument has one in a rest. | That Build starts at the first step, at the rhythm's tempo, is only tested. | arranging.stet |
| An instrument follows its pegs. | Unless it's muted, it has one note on each beat where its pegged hands squeeze as you chose, such as "any" or "all". It has none on any other beat, and none outside its range. | Which note a bell picks is only tested. | band.stet |
| Going to a beat gives the hands that playing would have reached. | That holds for any beat from 1 to 100,000, and the song and the passage stay as they were. | Reading the typed number, and which column of the score is which beat, are only tested. | performance.stet |
| The passage follows its rules. | From is never after To. Moving one end moves the other only if it's passed. Changing the chain resets the passage to the lead-in and one whole loop, and no other change to the song moves it. | | passage.stet, performance.stet |
| A file holds exactly the band's notes. | Both files are made from a list of just the notes that the band plays on each beat, from From to To. Sorting them by instrument for MIDI loses none and adds none. | Writing that list as a file is only tested. That includes the MIDI tracks, the bells' pitches and the sound itself. | passage.stet, midi.stet |
| A file keeps time. | The MIDI tempo is right to the nearest microsecond. A sound's beats are timed to the nearest sample, with four seconds after the last. The number of beats that would fit in five minutes is exact. | Where each note falls in a MIDI file is only tested. | midi.stet, wav.stet |
| A page that was held up doesn't rush. | Each beat is set to be heard at least a whole beat after the one before, and never in the past. A timer that's up to 60 ms late doesn't move it, and the music comes straight back after a longer hold-up. | It doesn't cover the gap before a fresh start, as at Play, Rewind, Build or going to a beat. Nor does it say that a slow device keeps up. | metronome.stet |

Two things about saving are proved too, in site/src:

- Picking a tune or a surprise, going to a beat, moving an end of the passage and downloading save nothing.
- Saving a rhythm, or undoing a change to one, never replaces the saved song.

That your song and rhythm are saved and come back is only tested, and so is what's saved when you undo a change to the song.

No proof covers what's drawn, or the sound itself. These are only tested:

- That the page shows what those functions return, and that its controls, Undo, links and saving work. Walks of random moves compare the stage, the report, the passage, and Undo of the song and the rhythm with slow models. Others check that two tabs don't lose a saved song or rhythm, that listening saves nothing, and that a rhythm keeps its tempo. In Chromium, test/copy_link.mjs tries a browser that refuses the clipboard, test/keys.mjs presses real keys on the drop-downs, test/passage_keys.mjs does so on the score and the fields for beats, and test/long_history.mjs undoes 3,000 changes.
- Turning taps into steps, which is a guess. Runs of random taps check that each one either adds a hit or is left out, and that a late one is left out. In Chromium, test/taps.mjs checks that real presses keep their times on a busy page, by key, mouse and touch, and with the focus in nine places.
- Which steps are lit and marked. A walk of random presses and reloads checks both, and that a lit step is the one that the last person is playing.
- That a press counts once. test/presses.mjs holds real ones through a beat, and checks at five widths that no beat moves a control or removes a part that can be pressed.
- The pad's layout. In Chromium, the steps are measured at widths of 320, 390 and 1280, and Build's place at 1280 by 800.
- That the page makes sound. test/sound.mjs opens the built page in Chromium, and measures what reaches a real AudioContext's output. test/first_touch.mjs checks when a first touch is heard, and when it's dropped. Touch is emulated, and no real phone has been tried.
- How it sounds. The same script has Chromium render the sound on a clock of its own. Each instrument reaches both ears, each bell's notes in the Sunny scale are within a tenth of a semitone, and the whole band on every beat at the fastest tempo doesn't clip. In test/timing.mjs, notes keep their times through a late timer, a hold-up, and a simulated slow start or suspension of the sound. The other scales are checked by their notes' names.
- The files. MIDI files of random songs are read back by a separate reader, and compared with playing from the start. test/sound_file.mjs checks when a WAV file is struck, that one is within 2% of what the page plays, and that a failure is reported. test/long_sound.mjs makes five minutes while the page is in use, and test/largest_files.mjs makes the largest file of each kind. No MIDI file has been opened in a music program.

The limits on a row's size, a rhythm's length, a beat's number and the tempo are in their types, and are checked at run time wherever they aren't proved. A link or a saved song is refused if it's cut short or a size, tempo or choice is out of range, but a wrong digit may just give another song.

Nobody has yet judged the sound by ear. A slow device may drag with 16 people at the fastest tempo. Five minutes of sound took 10 to 20 seconds to make on four cores, and the tab then used about 450 MB.

## A rhythm of two bars

These must always hold:

- A built chain plays every step that was entered. The page never builds just a part of a rhythm, or lets one wander that was made to repeat.
- A tap that's left out never changes a hit or the tempo.
- The same taps give the same rhythm, by key, mouse or touch.
- A step is lit only while the chain is on that step of the pad's rhythm.
- A rhythm of 16 steps or fewer always has a chain, which is the one that it had when the pad held 16.
- A rhythm or a song that was saved when the pad held 16 opens as it was.

**The pad** holds up to 32 steps, as two bars of 16 with a line between them. At 1280 by 800, Build shows without scrolling. To make room in such a window, the loop's picture and the place to tap are a little smaller, but the steps aren't.

- A tap is late if its nearest step is past 32, counting on from the tap before at the beat that the pad then has. It's left out, the pad is filled to 32 with rests and says so, and no later tap of the run changes the rhythm. A pause of over two seconds starts a new one.
- A tap that isn't late may show that the beat is finer. If it would fall past step 32 at that beat, it's left out in the same way, and the pad keeps the beat that it had.
- Taps are only a guess at your beat, so the steps are shown for you to correct. Even exact taps can be misread if the rhythm is fast or long, whether or not it has two hits in a row. At 400 beats a minute, `x...x....x` is read as `xxx`, and `xx.......x.......x.......x` as `xx......x......x......x`. At 240, `x...x...x...x...x...x...x...x..x` is read as `x..x..x..x..x..x..x..x.x`.
- The stage holds 16 people, and a rhythm that needs more is refused. About a third of all 32-step rhythms do, and nearly all if they're made to repeat.
- If no chain of up to 16 people plays the rhythm, the line under the steps says so, and Build is disabled. If it's only the repeat that needs more people, the line says that. The rhythm is still saved, and can be changed and undone like any other.
- The pad lights each step, and the score marks them all, whenever the stage's size, strings and starting hands are those that Build gives for the pad's rhythm and switch, however they got there.
- Until a reload, the last build is also marked whenever its chain is on the stage, whatever the pad has. It's lit if the pad has the same steps.
- A rhythm that repeats is lit and marked only the first time round.
- The mark says "Your rhythm" if it has 7 steps or more. "On its own" follows where there's room for it, which is after 25 steps or fewer.

## Finding a passage, and taking it away

These must always hold:

- A file holds exactly the notes that the band plays in the passage, each on its own beat.
- Going to a beat gives just the hands that playing from the start would have reached.
- Going to a beat, choosing a passage and downloading are only listening. They save nothing, aren't undone, and aren't in links.

**Beats** count from 1 at the song's start, through any lead-in and on through later loops. The report's "On beat" gives the place in the loop.

- If the music is playing, it goes on from the beat that you go to, beginning with that beat. If it's paused, that beat sounds once. Play then begins with it, and One beat with the next.
- A beat to go to, From and To are each a whole number from 1 to 100,000, which may have its commas. Anything else is refused with a message, and changes nothing. The music plays on past 100,000, but those beats are refused too, from the score or as an end of the passage.
- The score is one stop for Tab. The arrows move among its columns, and Enter or Space goes to one.
- A field for a number keeps all of its keys, so no shortcut works there, and Ctrl+Z undoes the typing.

**The passage** runs From one beat To another, both included. A typed end is taken at Enter, or on leaving its field. If one end passes the other, the other follows it.

- It starts as the lead-in and one whole loop, and goes back to that whenever the song's strings, size or starting hands change, by Undo too. Nothing else resets it, not even picking the tune that's already open.

**A file** is of the song and the passage as they were at the press, and making it never stops or moves the music. A passage with no notes gives a message and no file, and so does a failure.

- `squeeze-FROM-TO.mid` is format 1, with 480 ticks to a quarter note, and a beat is an eighth note. The first track has the tempo, to the nearest microsecond a quarter. Then each instrument with a note in the passage has a track with its name, in the band's order.
- From is at tick 0, every note lasts one beat, and every track ends just where the last beat does.
- The bells follow the scale up from notes 72, 60 and 48, on channels 1 to 3, as a glockenspiel, a celesta and tubular bells. The woodblock, shaker and bass drum are notes 76, 70 and 36 on channel 10.
- `squeeze-FROM-TO.wav` is 16-bit stereo at 44,100 Hz. It sounds like the page, and holds the passage and then four seconds for its notes to ring out. If it would clip, all of it is turned down until it doesn't.
- A passage of over five minutes is refused as sound, with a message that says how many beats would fit. One sound is made at a time, and the page says which.

## Keeping a player's work

These must always hold:

- While the page is open, Undo can bring back any rhythm that a press replaced.
- Only listening never changes what's saved.
- Undoing a change to the rhythm never changes the song, and undoing a change to the song never changes the rhythm.

**Undo and Redo** cover the rhythm and the song, in the order that they were changed, with no limit.

- Each of these is one change to the rhythm: a whole run of taps, pressing a step, adding a rest, removing a step, Clear, Shave and a Haircut, and the repeat switch. A press that changes nothing isn't one. If the song or the switch is changed in the middle of a run, the run goes on, and its later taps are another change.
- Undoing one restores the rhythm's steps, tempo and switch, and leaves the song and its playing alone. The next tap starts a new run. Undoing a build leaves the rhythm as it is, tempo included.
- A new change drops whatever could have been redone.

**The browser keeps the rhythm** that was last changed in any tab, with its tempo and switch, and a reload shows it. Undo doesn't outlast a reload.

- A rhythm that another tab replaces isn't offered back.
- Links carry no rhythm, and opening one leaves yours alone.
- A saved rhythm that's damaged gives an empty pad, and the song still opens. If the browser won't save a rhythm, the page says so, once until it has saved one again.
- The first build after a reload takes the rhythm's own tempo, wherever the slider is.

**The browser keeps one song,** which is the last that was changed in any tab.

- A tune, a surprise or a friend's link leaves the saved song alone until you change something in it. Building a chain counts as a change, and entering a rhythm doesn't. Undo or Redo that lands on such an unchanged song saves nothing, and nor does coming back to your own song after only listening.
- A build that changes nothing in your own song saves nothing, even if another tab has saved a song since.
- The first change saves, and a notice offers the replaced song back, until it's dismissed or the page is left. So it does whenever a tab replaces a song that it didn't have open. Notices are at the top of the window, clear of the Build button.
- After a change to a tune, **Bring it back** restores your saved song. Undo alone doesn't, since it lands on the unchanged tune.
- A reload while an unchanged tune or surprise is open gives what a fresh visit would, and one on an unchanged link gives the link's song. Copy link always shares the song that's open. If the browser won't copy it, it's put in the address, and a reload then opens it as a link.
- If the browser won't save, the page says so, and keeps your song in its address. It stays there while you listen to a tune or a surprise, so a reload then opens your song, and not what a fresh visit would. After that reload it counts as a link, and picking a tune takes it out of the address.

**The keys** work while a closed drop-down has the focus, and no letter changes its choice. Space opens it, the arrows set it, and an open list keeps the letters, as do the Tunes menu and the help. A tap on T is timed by its press, wherever the focus is and however busy the page.

## What the brief left open

- A press anywhere on a person, a string's number or a peg counts once, even if a beat comes while it's held.
- The last person is the one who plays a tapped rhythm. The first person may have a string of their own, and a chain has at least one person.
- Of the chains that are equally short, it picks one whose last person is tied, then one with the fewest strings, and then the one whose strings are nearest the front, comparing from the back.
- Building a chain also replaces the band's pegs, and takes the tempo of the taps. Building it again keeps a tempo that you've just chosen with the slider. Undo brings the old song back.
- A chain whose last person has no string may begin with beats that never come back. They're reported as a lead-in, and aren't counted in the loop. The loop is that of the hands, so the music may repeat sooner.
- Changing the chain makes the hands that are showing its new start. Someone who is removed loses their squeeze and string, but their pegs come back if they do.
- The music waits up to three seconds for the browser to start its sound, or to bring it back after a phone call, and then goes on in silence until it does. If the sound was suspended, the note of a tap, of **One beat** or of going to a beat waits only 100 ms.
- A first press waits for sound that's slow to start. A browser may allow none until a finger lifts, so the first touch on the pad sounds then. Its note is dropped if the touch is canceled, or if another press asks for sound before it has started.
- The first note after the page is opened is quieter than the rest, by about 15 dB for a click on the pad.

## The code

In site/src, rules/ has the plain functions and their claims, sound/ the synthesis and the recorder, and views/ the markup and styles. studio.stet has the song and plays it, tapping.stet has the rhythm that's being entered, undoing.stet has the history of both, keeping.stet saves and shares, and downloading.stet gives the files.

It uses Stet's look, icons, menus, dialog, toasts, tooltips, shortcuts, list_keys and undo. The pegboard doesn't use extra/data_table, because its columns have to line up under the people, and it has nothing to sort or filter. The passage doesn't use widgets/range_slider, because a thumb can't pick one beat in 100,000, or push the other along. Saving doesn't use storage.slot, because that would change one tab's song or rhythm when another saves.
