# Reviews

## 2027-01-08, of commit 12ab7bf

I drove the built page in Chromium, with real keys, mouse presses and touches, at widths of 1280, 390 and 320. In a rhythm, `x` is a hit and `.` is a rest.

These were right:

- 180 rhythms of 1 to 32 steps, with and without the repeat, against a separate search: the chain or the refusal, the loop's length, the woodblock in the MIDI file, and the hands on a random beat up to 100,000.
- The longest loop for every size, the largest file of each kind, and when a two-bar WAV file is struck.
- A rhythm and a song saved by the page that held 16 steps, damaged links, and a browser that won't save.
- Typing a beat or using a drop-down while the music plays, and the keys in the Tunes menu and the help.

### Bugs, worst first

**1. Taps after step 32 can rewrite the rhythm, and drop its second bar.**

- Input: on a fresh page, press T at 0, 750, 1,500, 2,500, 3,000, 4,000, 4,750, 5,500, 6,500 and 7,000 ms, which is the ticket's case 2. Go on with a quick pair of taps, at 8,000 and 8,125 ms. Both fall after step 32.
- Right: `x..x..x...x.x...x..x..x...x.x...` at 240 beats a minute, since README.md and the ticket say that taps after step 32 are left out. The pad shows just that after the tap at 8,000, and already says "Only the first 32 steps were kept."
- Seen: the tap at 8,125 turns it into `x.....x.....x.......x...x.......` at 480. Five of the ten hits are gone, which is the whole second bar, and the message stays the same. Undo gives an empty pad, so the two bars have to be entered again.
- Other late taps change the first bar too. Ending with 8,000, 8,167, 8,333 and 8,500 gives `x....x...x.....x..x.....x...x...`. Ending with 8,000 and 8,375 keeps the steps, but makes their tempo 237.

**2. While the music plays, a press on a person's eyes or mouth is sometimes ignored.**

- Input: open `?song=2.1.2.0.600-0.0.0-0.0.0-0.0.0-2.0.0-0.0.0-0.0.0`, press Play, and click person 1's mouth, holding the button for 120 ms.
- Right: their squeeze starts or stops, as README.md and the stage both say. It does for the same click on their shirt, or on a mouth while paused.
- Seen: nothing happened, 5 times out of 5. With 7 people at the opening tempo of 220, and clicks of 100 ms, 13 of 80 on an eye or the mouth were lost, and none of 40 on the shirt.

**3. A built rhythm that Undo brings back isn't lit or marked.**

- Input: enter `x..x..x...x.x...x..x...x..x.x...` and build it. Press Clear, Shave and a Haircut, and Build, and then Undo three times.
- Right: the first rhythm is back on the pad and its chain is playing from the start, so the pad lights each step and the score marks them. The ticket asks for that "while a built rhythm plays".
- Seen: no step is lit, and the score has no "Your rhythm". It's the same after building, reloading and pressing Play. The sound isn't affected.

### For the owner to decide

1. **Should two bars of exact taps always be read exactly?** Taps are a guess, but the guess goes wrong at slower speeds now that a rhythm can be longer. At 200 ms a step, `x.x.x.x.x.x..x` is read rightly, but `x.x.x.x.x.x.x.x.x.x.x.x.x.x..x` becomes `xxxxxxxxxxxxxx.x`. At 250 ms a step, `x...x...x...x...x...x...x...x..x` becomes `x..x..x..x..x..x..x..x.x`.
2. **Should every rhythm that the pad holds have a chain?** This is README.md's open question. The ticket's own son clave and rumba clave can't be made to repeat, since that needs more than 16 people. The page says so.
3. **Should Undo save your song again after a slip on a tune?** Make a song, pick Four Friends, mute the chime, press Undo, and reload. Your song is gone for good, and Four Friends opens with the muted chime that you undid. That follows README.md, and "Bring it back" was on offer until the reload.
4. **Should a rhythm that another tab replaces be offered back, as a song is?** Open two tabs, enter 32 steps in one, and leave it. One stray T in the other replaces the saved rhythm with no notice, and Undo there saves an empty pad.
5. **Should the "Bring it back" notices pile up?** Each tune that you pick and change adds one, and they all read the same, so you can't tell which holds your own song. At 1280 by 800, the fourth covers some of the strings' buttons. At a width of 320, the first covers Tunes, Surprise me and Copy link.
6. **Is it all right for a slow device to drag this much?** With the processor slowed four times and no GPU, 16 people with the whole band at 600 beats a minute played 55 beats in ten seconds, in place of 100.

## 2027-01-08, second review, of commit d7638f0

The code is the same as in the review above, and I left its bugs and questions alone. I drove the built page in Chromium, and measured what reached the sound's output. No real phone was tried, and nothing was judged by ear.

These were right:

- 100 random songs against a separate model, with every trigger and scale, mutes, and pegs past the row's end: the loop, the opening passage, and the time and pitch of some 290,000 MIDI notes.
- Every beat of a five-minute WAV file from beat 50,001, ten such downloads in a row, and downloads that overlap, that are made in a hidden window, or that are tried again after the network was down.
- Eight minutes of the largest song at the fastest tempo, with no drift and no growth in memory, and playing in a hidden window.
- Leaving the page and coming Back, oddly encoded links, refused and retyped ends of the passage, and the keys after the focused button is disabled.
- Widths of 720 and 1,130, and high contrast.

### Bugs, worst first

**1. On a page that's just been opened, even taps on the T key can give an uneven rhythm.** It's rare on a fast machine, and usual on a slow one.

- Input: open the page, click nothing, slow the processor four times in DevTools, and press T four times, 250 ms apart.
- Right: `xxxx` at 240 beats a minute. The same taps gave `xxxx` 5 times out of 5 with the mouse on the pad, and 5 out of 5 on the T key if Rewind was clicked first. So this isn't the guess at the beat that README.md warns of.
- Seen: wrong 5 times out of 5, as `x..x.x`, `x...xx` or `x.xx`. Shave and a Haircut at 150 ms a step was wrong 5 out of 5 too, as in `x......xxxx.....x..x`, and always right in the other two ways.
- At full speed, eight taps 100 ms apart gave `x.xxxxxx` once in five tries, and taps 125 ms apart were always right.

**2. On a touch screen, the first tap on the pad is silent, and sounds later.**

- Input: open the page with touch emulated, and tap the pad four times, about a second apart, before touching anything else.
- Right: four woodblock strikes, each with its tap, as with a mouse. A browser may hold the first back until the finger lifts, but no longer.
- Seen: three strikes, in every try. The first tap makes no sound, even after the finger lifts, and its note comes out on top of the second tap's. After a single tap, the note waited six seconds, and came out when One beat was pressed, on a song whose band plays nothing.

**3. The first note after the page is opened is much quieter than the rest.**

- Input: open the page, and click the pad four times, a second apart. Or open `?song=1.1.1.0.120-0.0.0-0.0.0-0.0.0-1.0.0-0.0.0-0.0.0`, which is a woodblock on every beat, and press Play.
- Right: strikes that are equally loud, since they're the same note, and the page has no accents.
- Seen: the first click peaks at about 0.05 of full scale and the others at 0.28, which is some 15 dB quieter. With Play, beat 1 peaks at 0.16 and the others at 0.28. The first step of Shave and a Haircut, if Build is the first sound, peaks at 0.50, against 0.72 when it's built again.

### For the owner to decide

1. **Should exact taps be read exactly when two hits are in a row?** README.md's warning about exact taps names rhythms that never have two in a row, but fast ones that do are misread too. At 150 ms a step, `xx.......x.......x.......x` becomes `xx......x......x......x`. This adds to question 1 above.
2. **Should the advice for a chain that runs out still work once it has?** On the opening song, untie strings 7 and 3, and play for three seconds. The report says "A string from the last person keeps them going." Tie it, and nobody is squeezing, even after Rewind, and the song is saved with empty hands. That follows README.md, since the hands that are showing become the start.
3. **Should a rhythm that's made to repeat be lit each time round?** Build Shave and a Haircut with the repeat. On beat 15 it begins again, but no step is lit, and the score calls that part "On its own".
4. **Should Build save a song that's already open?** Build a rhythm, add a person in a second tab, and press Build again in the first. The second tab's song stays saved, with no notice, though README.md says that building counts as a change.
