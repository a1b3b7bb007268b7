# Pass the Squeeze Along

A music toy. A row of people pass a squeeze along on every beat, and the first of them squeezes when an odd number of strings tug. Bells and drums watch their hands. Four people can make a tune of 15 beats, and sixteen can go for hours without repeating. The page synthesizes all of its sound.

It's written in Stet, whose pages are experimental, and it has only been tried in Chromium.

    stet run      # serves the page, and prints its address
    stet test
    stet prove

## How to play

- Press **Play**, or pick something from **Tunes** or **Surprise me**.
- Press a number to tie that person's string, or a person to start or stop their squeeze. The panel beside them says when the chain repeats, and can tie the longest loop for you.
- Peg the hands that each instrument watches, and choose how many have to squeeze. A bell adds up its lit pegs to pick a note. Press an instrument's name to mute it.
- Tap a rhythm at your own pace, on the pad or the T key. Correct any step, and press **Build the shortest chain**. The chain plays your rhythm and then wanders off, unless you make it repeat.
- **Copy link** shares the song. **How it works** lists the keys.

## The rules that it keeps

These are proved, for every chain of 1 to 16 people and every rhythm of 1 to 16 steps. The files are in site/src/rules.

| Rule | What's proved | Where |
|-|-|-|
| Each squeeze moves exactly one person per beat. | After a beat, everyone but the first has what the person before them had. The first squeezes just when an odd number of strings tugged. The playhead's hands are always those of its beat. | chain.stet, playhead.stet |
| The loop length is the true repeat. | After any lead-in, the hands come back after exactly that many beats, for ever, and never sooner. The search always gives an answer. | cycle.stet |
| A built chain reproduces every entered step. | Its last person plays each hit and rest in order, and no chain of fewer people could. If it's made to repeat, it's then back at its start, and it's the shortest chain that is. There's always an answer. | rhythm.stet |

These are only tested:

- That the page shows and sounds what those functions return, and that its controls, Undo, links and saving work.
- Turning taps into steps. That's a guess at your beat, and uneven tapping can fool it, so the steps are shown for you to correct.
- Which notes the band plays, and that after a build it plays the last person's rhythm and nothing between.
- That **Tie the longest loop** finds the longest.
- That the bells are in tune and no single note clips. Tests hear the notes through a fake speaker. The real output's level and timing were measured by hand, and nobody has yet judged it by ear.

## What the brief left open

- The last person is the one who plays a tapped rhythm. The first person may have a string of their own, and a chain has at least one person.
- A rhythm has up to 16 steps, since a longer one may need more than the 16 people who fit. The page says so if it leaves taps out. A pause of over two seconds starts a new rhythm.
- Of the chains that are equally short, it picks one whose last person is tied, and then the one with the fewest strings.
- Building a chain also replaces the band's pegs, and takes the tempo of the taps. Undo brings the old song back.
- A chain whose last person has no string may begin with beats that never come back. They're reported as a lead-in, and aren't counted in the loop. The loop is that of the hands, so the music may repeat sooner.
- Changing the chain makes the hands that are showing its new start. Someone who is removed loses their squeeze and string, but their pegs come back if they do.
- The browser keeps one song, which is the last that was changed in any tab. A friend's link replaces it only once you change something.

## The code

In site/src, rules/ has the plain functions and their claims, sound/ the synthesis, and views/ the markup and styles. studio.stet has the song and plays it, tapping.stet has the rhythm that's being entered, and keeping.stet saves and shares.

It uses Stet's look, icons, menus, dialog, toasts, tooltips, shortcuts and undo. The pegboard doesn't use extra/data_table, because its columns have to line up under the people, and it has nothing to sort or filter.
