# The Endless Barber Pole

Twist a striped pole to play chords that rise forever, then find where your ears and a friend's
disagree about up and down. The page makes its own sound, and has no server.

- **Play.** Drag the pole right or up to climb, or flick it to keep it spinning. Hold Q–Y for
  harmonies that rise, A–H for ones that follow the pole, and Z–N for ones that fall. ↑ and ↓ step
  by a semitone, and Escape stops the sound.
- **Listen.** The pole plays twelve pairs of notes, half an octave apart. Twist it the way that each
  one went. Your answers draw a circle, with your highest note at the top.
- **Compare.** Seat a friend at the same device, or swap links with them. You get both circles, and
  can play the pairs that you hear differently.

It's written in Stet, whose pages are experimental, and it has been tried only in Chromium.

    stet run --watch    # serves it, and prints the address
    stet test           # runs the tests
    stet prove          # proves the claims
    stet release        # writes the site to site/dist, which needs https for its sound

In site/src, rules/ has the plain functions and their claims, state/ has what the page remembers,
and views/ has what it shows.

## The rules that it keeps

**Twelve semitone steps return a voice to exactly its starting mix of tones.** That's proved from
any pitch and in either direction, and so is the fact that fewer steps don't. It's also proved that
every pitch's tones have the same total level and the same average height, so a voice never gets
higher. Turning a mix into samples is only tested, by measuring the synthesizer's output.

**Every pair is tested equally often in both orders.** It's proved that a round has each of the six
pairs once in each order, that a finished round adds each answer once to its own question, and that
any tally has equally many answers to every question. That the page plays the pair that the round
asks for, and credits the right listener, is only tested.

**The circle shows the orientation that agrees with the most answers, and reports a tie as
uncertain.** It's proved that an orientation is chosen only if it predicts more answers than each of
the other eleven, and that otherwise the verdict is uncertain and lists just those that tie for the
most. Drawing and captioning the verdict are only tested.

These are proved too:

- Turning the pole moves only its own voice and the harmonies that follow it.
- Two listeners disagree about a pair just when each leans to a different note of it.
- Taking in a friend's link can't change answers that were given on this device.
- The page's Remove runs only after a yes.

Everything else is only tested, including gestures, keys, saving, and writing and reading links.
The page tests listen to a fake speaker, so no test hears what the browser finally plays.

## What was decided where the brief is silent

- Only whole rounds count. One that's dropped, or cut short by a reload, adds nothing. Going to
  another screen pauses it.
- A pair may be heard again, but is answered once, after both notes. It never comes straight after
  its own reverse, and its notes aren't named.
- The top of a circle lies between two notes. If it lay on one, a pair would be level, and a
  perfectly consistent listener would always get a tie.
- A lead of any size wins, so the caption says how many answers agree. This is a toy and not a
  hearing test, and different speakers may give a different circle.
- Friends are compared by their answers, and not by their circles' tops. A pair is unclear if either
  of them split it evenly.
- Answers are kept in this browser. A link holds a name and a tally. A friend's link with more
  rounds replaces their earlier one, and a second friend of the same name gets a number.
- Rising and falling harmonies move at one semitone a second. A performance is silent while its tab
  is hidden.

## Stet's parts

The page uses the starter's look, tabs, dialog, toasts, shortcuts, icons and extra/data_table. It
leaves these:

- shortcuts isn't used for the harmony keys, since it reports presses and they need releases too.
- extra/gestures is for panning and zooming, and gives no speed for a flick.
- tooltips isn't used, since the instructions have to show on a touch screen too.
