# The Endless Barber Pole

Twist a striped pole to play chords that rise forever, then find where your ears and a friend's
disagree about up and down. The page makes its own sound, and has no server.

- **Play.** Drag the pole right or up to climb, or flick it to keep it spinning. Hold Q–Y for
  harmonies that rise, A–H for ones that follow the pole, and Z–N for ones that fall. ↑ and ↓ step
  by a semitone, and Escape stops the sound.
- **Listen.** The pole plays twelve pairs of notes, half an octave apart. Twist it the way that each
  one went, or press "Ask me later", or L, to put it off. Your answers draw a circle, with your
  highest note at the top.
- **Listen together.** Two of you answer the same twelve pairs, by W and S on the left and ↑ and ↓
  on the right, or by your own buttons. The page keeps your answers secret until the end, and then
  shows where you differed. It can't hide a hand, so don't watch each other's.
- **Compare.** Seat a friend at the same device, or swap links with them. You get both circles, and
  can play the pairs that you hear differently. Your lead on a pair is how many more times you heard
  one note as the higher than the other. Your lean is firm if the lead, squared, is at least five
  times your rounds, so one round is never firm.

It's written in Stet, whose pages are experimental, and it has been tried only in Chromium.

    stet run --watch    # serves it, and prints the address
    stet test           # runs the tests, and with --scripts those that hear the real speaker
    stet prove          # proves the claims
    stet release        # writes the site to site/dist, which needs https for its sound

In site/src, rules/ has the plain functions and their claims, state/ has what the page remembers,
and views/ has what it shows.

## The rules that it keeps

The proofs about the page itself say when it may record an answer, put a pair off, count a round,
end one or remove a listener. They're in site/src/app.stet, and share three gaps:

- It's only tested that the page does take those steps, that it keeps and saves what comes of them,
  and that it changes or loses answers in no other way.
- They take the page's word for which pair it last played, and for when that pair is over. That
  this matches the sound is only tested.
- They assume that the page runs as Stet's experimental model says. No proof here says that a call
  can't panic.

**Twelve semitone steps return a voice to exactly its starting mix of tones.**

- It's proved from any pitch and in either direction, and so is the fact that fewer steps don't.
  Every pitch's tones have the same total level and average height, so a voice never gets higher.
- It's proved that twelve steps of the pole bring back just the same voices, whatever the chord.
  That leaves out time passing, in which a rising or falling harmony moves by itself.
- It's proved that the synthesizer holds just the voices that the page gives it, and that each
  glides exactly onto its pitch within about an eighth of a second (43 blocks of samples).
- Only tested: that the buttons and keys take those steps, that the voices reach the audio thread,
  and that a pitch's mix is turned into the right samples.

**Every pair is tested equally often in both orders.**

- This counts answers. A pair that's replayed or put off is heard more often.
- It's proved that a round has each of the six pairs once in each order, and never one straight
  after its own reverse, whatever is put off. A listener's totals have equally many answers for
  every pair, in each order.
- It's proved that the page counts only the round that's being played, at its last answer, and only
  for those whose round it is.
- It's proved that counting a round adds each answer once to its listener's totals, under the pair
  and order that it was given to, if all who took it are still on this device. It changes nobody
  else's totals.
- Only tested: that a gesture gives the answer that was meant, that a round is for whoever was
  seated when it began, and that each finished round is counted just once.

**A pair can be answered only if both of its notes were played with the sound running.**

- This is only tested. The tests interrupt the sound at each stage, from before the synthesizer has
  loaded to after the second note. test/left_page.py leaves the page at each stage, and comes back.
- The page can't tell if the browser freezes its tab in the middle of a pair without leaving it.

**"Drop this round" never discards an answer without a yes.**

- It's proved that the page takes the step that ends a round only if the round has no answers, or
  after a yes, or once it has been counted or one of its listeners has been removed. It's also
  proved that no answer is recorded while the page is asking.
- Only tested: that the page says how many answers would be lost, and that the round goes on after
  a no.

**Putting a pair off is never an answer, and never loses or changes one that's been given.**

- It's proved that putting off leaves each listener just the answers that they had, each for the
  same pair. The pair that was put off is still to come, and the one that takes its place is neither
  it nor its reverse. This always works up to pair 9, however often pairs are put off.
- It's proved that the page puts a pair off only once it's over, while nobody has answered it, and
  while "Drop this round" isn't asking. That step never records an answer or counts a round.
- Only tested: that the round goes on afterward, that the button and L do nothing else, that a held
  L puts off one pair, how late the pair comes back, and what the page shows.

**An answer counts for the pair that was last heard.**

- It's proved that the page records an answer only when the pair that it last played is over and is
  the one that's waiting. It's also proved that a round files each answer under the pair that's
  waiting, and keeps it there whatever is put off later.
- Only tested: that a twist that's held while a pair is put off answers neither pair.

**A press on an answer button counts only if it began after the latest playing's second note.**

- This is only tested, alone and for two, with a finger, the mouse, Space and Enter.
  test/early_presses.py adds a pen, and the clicks that screen readers make.

**What's done in one tab never loses a finished round or a friend's answers from another, and no
round counts twice.**

- A browser has no lock on its storage, so each change is saved under a new key, and the roster is
  worked out from all of those saves.
- It's proved that adding a saved round to its listener adds just its answers, and changes nobody
  else.
- Only tested: that each change is saved, and counts once in every tab. The tests do every two kinds
  of change in two tabs at once, and try generated runs of them. test/two_tabs.py races real tabs.

**The circle shows the orientation that agrees with the most answers, and reports a tie as
uncertain.**

- It's proved that an orientation is chosen only if it predicts more answers than each of the other
  eleven. Otherwise the verdict is uncertain, and lists just those that tie for the most, each once.
- It's proved that the caption names that top, or else says how many tie, and gives the true number
  of answers that agree. If two or three tie, it says where each lies.
- It's proved that the notes are placed with the top uppermost, and with the higher note of each
  pair in the upper half. An uncertain circle has no halves.
- Only tested: the notes' names, the petals, and that the page draws what those functions give. The
  test compares the page with a plain model, on generated answers.

**Until a round for two is finished, nothing that the page shows or plays depends on which way
either listener answered.**

- It's proved that what the round tells the page, such as who has answered and which pair is
  next, is the same whichever way the answers went, until the last one is in.
- Only tested: that the keys and buttons which take an answer leave no trace of it.
  test/secret_answers.py answers each way by finger, mouse and Enter, and compares the markup, the
  pixels and what a screen reader is given. No real screen reader was tried.
- The page can't hide a hand, or what stands for one: the mouse's pointer, or the focus on its way
  to a button. W, S, ↑ and ↓ need neither.

**A round for two counts whole for both listeners, each with their own answers, or for neither.**

- It's proved that the two are different listeners with the same pairs, that each answers a pair
  once, and that an answer is kept for its own listener alone. Counting the round gives each their
  own answers if both are still listeners of this device, and otherwise changes nothing.
- It's proved that the reveal's list has the pairs in order, each with both listeners' answers.
- Only tested: that each key and button belongs to the right listener, and that the reveal draws
  and counts that list.

**A friend sits where they were seated, and their answers go into their own circle.**

- Anyone on the other side stays there. If that side was empty, whoever lost the seat moves to it.
- This is only tested, for every three seatings and swaps with up to two listeners saved.

**The page says "disagree" without a "may" just when two listeners lean firmly to different notes.**

- It's proved when a pair gets each of "agree", "may agree", "disagree", "may disagree" and
  "unclear", for any number of rounds, and that one round never gives "agree" or "disagree". It's
  also proved which headline applies, with its number, and which notes have each verdict.
- Only tested: the headline's words, the cells, and that the page draws those verdicts and gilds or
  rings those notes. The test compares the page with a plain model, on generated answers.
- Firm isn't certain. Two people who only guess are told that they disagree about some pair about
  one time in seven after three rounds each, and less often after any other equal number.

These are proved too, of the functions in rules/. That the page calls them rightly is only tested.

- A harmony enters at its interval above the pole's voice, and adding or removing one moves no
  other.
- Turning the pole moves only its own voice and the harmonies that follow it.
- No movement is gained or lost between frames, so speeds don't depend on the frame rate. A pole
  that's still doesn't creep.
- A twist is an answer just when it has gone a semitone that way, both since the pair ended and
  since the pole was grabbed.
- A new friend's link adds them as a guest. A known friend's link replaces their answers just when
  it has more rounds. A link changes only the guest that it claims to be from, and never answers
  that were given on this device. Nothing checks who really sent it.
- Nobody is given a name that another listener has, and a name that's free is kept as it is. Which
  names count as the same, and how a number is added, are only tested.
- Renaming or removing a listener changes nobody else.

It's also proved that the page's Remove runs only after a yes.

Everything else is only tested, including gestures, keys, saving, writing and reading links, the
warnings, and that no chord sounds under a pair. test/pointed_rows.py checks that pointing at a
table's row changes no pixel.

The page tests listen to a fake speaker. test/real_speaker.py plays the built page in Chromium, and
measures the samples that go to the loudspeaker: twelve steps, a harmony, silence, a start by touch,
a restart after an interruption or a failed start, and a pair. It also interrupts pairs, and serves
the site from a folder. test/slow_start.py and test/slow_download.py do the same with a browser that
never answers, and with a synthesizer that comes late or never. They need Python 3.10 or later. No
test hears another browser.

## What was decided where the brief is silent

- Only whole rounds count. One that's dropped, or cut short by a reload, adds nothing. Going to
  another screen pauses it, and so does leaving the page, if the browser keeps it.
- "Drop this round" asks first if the round has any answers, and says how many would be lost. No key
  or twist answers a pair while it asks. A no, or Escape, leaves the round as it was.
- A round for two is for two different listeners of this device, and never a guest. Each answers a
  pair once, and an answer that's been given outlasts a replay, an interruption or another screen.
  Dropping, reloading or removing either listener ends it for both.
- In a round for two the pole stays still, even if it's twisted. A finger answers when it's lifted,
  if it came down after the second note and is still on its button. Choosing the two leaves the
  chair as it was.
- The reveal stays through a visit to another screen. It goes at "Done", a new round or a reload, or
  if either listener is removed.
- On Compare, both circles have a chooser once there are two. Choosing the first listener in the
  second one swaps them.
- A pair may be heard again, but is answered once, after both notes. If the browser interrupts the
  sound, as for a phone call, or the page is left before the pair is over, it has to be played
  again. Within a round it never comes straight after its own reverse, and its notes aren't named. A
  round may begin with the reverse of the last round's last pair.
- A pair can be put off whenever it could be answered, as often as you like. In a round for two
  that's for both, and only while neither has answered it. The next pair in line plays instead,
  unless it's the reverse of this one or of the last one answered. This one comes back at a random
  place, in the later half of those that are open to it.
- Putting off never brings a pair straight after its own reverse, in the order heard or in the order
  answered. That can always be done up to pair 9. Pairs 10, 11 and 12 can't wait, even where the
  shuffle would allow it, since the offer would give away which of them reverse each other.
- If the sound hasn't started five seconds after a press asked for it, the page warns until it has,
  and a waiting pair has to be played again. Later presses don't put that off. A finger or a pen
  presses when it's lifted. A sound that the browser grants and then suspends is an interruption,
  even if the synthesizer is still loading, and brings no warning.
- If the synthesizer's script has been downloading for five seconds, the next press begins it again.
  Each such try gets twice as long as the last, so that a slow connection still finishes.
- A hand may rest on the pole while a pair plays, but only what it twists after the second note
  counts. Taking back an early twist isn't an answer either.
- The top of a circle lies between two notes. If it lay on one, a pair would be level, and a
  perfectly consistent listener would always get a tie.
- From 320 pixels up, every answer and verdict in both tables is whole, with no sideways scrolling.
  A long name in a heading is shortened.
- For a circle's top, a lead of any size wins, so the caption says how many answers agree. If two or
  three orientations tie, it says where each lies. This is a toy and not a hearing test, and
  different speakers may give a different circle.
- Friends are compared by their answers, and not by their circles' tops. A pair is unclear if either
  of them split it evenly. Otherwise its verdict has a "may" unless both leans are firm.
- Answers are kept in this browser. A link holds a name and a tally. A friend's link with more
  rounds replaces their earlier one, and one that's cut short is refused. A round that's played here
  is never added to a guest.
- A damaged link's notice is a bar above the screen. It stays until it's dismissed, or a whole link
  is opened.
- Nothing can vouch for a link. Anyone who has seen Ana's can edit it to have more rounds, and
  opening that replaces her answers on your device, unasked. It can't touch answers that were given
  on your device.
- If two tabs make changes at the same moment, both count. A removal wins over whatever the other
  tab did to that listener, but a partner keeps a round that was finished with them. Only a link
  that's opened afterward brings them back. Two newcomers with one name are told apart by a number.
- The roster that earlier pages kept under "listeners" is where the saves start from. It's rewritten
  only to erase someone who's been removed, so an earlier page doesn't see what this one saves.
- If some saved answers can't be read, the page starts without them, and says so until that's
  dismissed. From the next save on, the old text is kept under a key that begins "listeners.unread".
- A change that can't be saved still shows in its own tab, and is tried again with the next one. A
  bar above the screen says so. A browser has room for about 20,000 rounds.
- Names are the same if they differ only in case, in spacing or in how an accent is encoded. One
  that's taken can't be typed in, and gets a number if it comes by a link or is the first "Me".
- Rising and falling harmonies move at one semitone a second, even during "Climb twelve steps". A
  performance is silent while its tab is hidden. Below ten frames a second, everything moves more
  slowly.

## Stet's parts

The page uses the starter's look, tabs, dialog, shortcuts, icons and extra/data_table. It leaves
these:

- shortcuts isn't used for the harmony keys, since it reports presses and they need releases too.
- extra/gestures is for panning and zooming, and gives no speed for a flick.
- tooltips isn't used, since the instructions have to show on a touch screen too.
- toasts isn't used for the notices about unreadable or unsaved answers and damaged links, since a
  toast that stays covers buttons.
- storage.records isn't used for the saves. It loads and saves a moment late, and here a round is
  kept as soon as its last answer is given.
