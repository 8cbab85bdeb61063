# The Endless Barber Pole

Twist a striped pole to play chords that rise forever, then find where your ears and a friend's
disagree about up and down. The page plays pairs of notes that are half an octave apart, so that
neither is really higher. Your answers draw a circle, with your highest note at the top. It's a toy
and not a hearing test. It makes its own sound, has no server, and keeps its answers in your
browser.

## Using it

    stet run              # serves the page at http://127.0.0.1:8080
    stet test --scripts   # runs the tests, which need Chromium and Python 3.10 or later
    stet prove            # proves the claims
    stet release          # writes the site to site/dist, which needs https for its sound

**To play,** drag the pole right or up, or flick it. Hold Q–Y for harmonies that rise, A–H for ones
that follow the pole, and Z–N for ones that fall. ↑ and ↓ step by a semitone, and Escape stops the
sound.

**To take a round,** open Listen and press "Start a round". After each of its twelve pairs, say
which way it went, by a twist of the pole, a button, or ↑ or ↓. R plays the pair again, and L puts
it off. With "Listen together", two of you answer in secret, by W and S on the left and ↑ and ↓ on
the right. The reveal then shows where you differed.

**To compare two listeners,** open Compare, where you can seat a friend or share your link. For an
example, run `stet run`, and open these two addresses in turn, in a browser that's new to the page:

    http://127.0.0.1:8080/#circle-416e61-7-3-3-3-3-3-3-3-0-0-0-0-0-0
    http://127.0.0.1:8080/#circle-42656e-8-3-0-0-0-3-3-3-3-3-3-0-0-0

Compare shows Ana, "Highest between D and D♯", and Ben, "Highest between F and F♯". It says "You
disagree about 3 of the 6 pairs", and can play each of them.

## What is proved, and what is only tested

| Subject | Proved | Only tested |
|-|-|-|
| Twelve steps | Twelve semitone steps return any voice or chord to exactly its mix of tones, if no time passes. Fewer don't return a voice, and no pitch's mix is higher than another's. | The buttons and keys take those steps. |
| Sound | The synthesizer holds just the voices that it's given, and each glides exactly onto its pitch in about an eighth of a second. | The right samples reach the speaker, and no chord sounds under a pair. |
| Playing | A harmony enters at its interval and moves no other. The pole moves only the voices that follow it. No movement is gained or lost between frames. | Gestures and keys do what they should. |
| Both orders | A round has each pair once in each order, never straight after its reverse. Totals have equally many answers for every pair and order. | The page plays the pair that the round asks for. |
| Answering | An answer is recorded only for the pair that was last played, once it's over, and once for each listener. A twist answers just when it has gone a semitone, both since the pair ended and since the grab. | Both notes really sounded, and the press began after them. Each key and button gives the right answer for the right listener. |
| Putting off | It's never an answer, changes none, and always works up to pair 9. It happens only to a pair that's over and unanswered. That pair is still to come, and neither it nor its reverse is next. | A held L puts off one pair. The pair comes back late. |
| Dropping | The page ends a round that has answers only after a yes, its last answer or a listener's removal. Nothing is answered or put off while the page asks. | The page says how many answers would be lost, and goes on after a no. |
| Counting | Only the round that's being played is counted, at its last answer. Each listener gets their own answers, once each, and nobody else changes. If one has been removed, nobody gets it. | The round is for whoever was seated. It's saved, and counts once in every tab. |
| Secrecy | Until its last answer, a round for two tells the page nothing of which way anyone answered. | The markup, the pixels and what a screen reader is given show nothing either. |
| The circle | It has the one orientation that agrees with the most answers, or else is uncertain and lists the ties. Its caption and its notes' places match that. | The page draws those, with the right names and petals. |
| Results | Each pair's verdict, the choice of headline and the disputed notes follow the rules below. The reveal's list has both answers to each pair, in order. | The page draws those, in the right words. |
| Links | A new friend joins as a guest. A link changes only the guest that it names, and just when it has more rounds. | Links are written and read correctly. |
| Names | Nobody is given another's name, and a free name is kept as it is. Renaming changes nobody else. | Which names are the same, and how a number is added. |
| Removing | It happens only after a yes. It takes just that listener out of the original roster, and just their entries out of the saves. No entry changes anyone but its own listener. | Replaying what's left gives everyone else the same answers, and the storage is erased to match. |

Everything else is only tested. The proofs are about the functions in site/src/rules, and about when
the page may answer, put off, count, end a round or remove (site/src/app.stet). It's only tested
that the page does take those steps, draws and saves what comes of them, and loses answers in no
other way. The proofs take the page's word for what it has played, assume Stet's experimental model
of a page, and don't rule out a panic.

Page tests listen to a fake speaker, and compare the circles and verdicts with plain models. The
scripts in test/ drive the built page in Chromium, where they measure its real samples and race real
tabs.

## The other rules

**Sound**

- Rising and falling harmonies move at one semitone a second, even during "Climb twelve steps". A
  performance is silent while its tab is hidden.
- If the sound hasn't started five seconds after a press asked for it, the page warns until it has,
  and a waiting pair has to be played again. Later presses don't put that off. A finger or a pen
  presses when it's lifted.
- If the synthesizer has been downloading for five seconds, the next press begins it again. Each try
  gets twice as long as the last.
- A sound that the browser grants and then suspends is an interruption, and brings no warning, even
  if the synthesizer is still loading.

**Rounds**

- Only whole rounds count. Going to another screen pauses a round, and so does leaving the page, if
  the browser keeps it. Dropping it, reloading or removing one of its listeners ends it.
- "Drop this round" asks first if there are any answers. Escape means no.
- A pair's notes aren't named. It may be heard again, but has to be heard whole to be answered. So
  if the sound is interrupted or the page is left before it's over, it has to be played again.
- A press on an answer button counts only if it began after the latest playing's second note. A hand
  may rest on the pole, but only what it twists after that note counts, and taking back an early
  twist isn't an answer.
- A pair can be put off as often as you like. The next in line plays instead, unless it reverses
  this one or the last one answered. This one comes back at random, in the later half of the places
  that are open to it. Pairs 10 to 12 can't wait, since the offer would give away which of them
  reverse each other.
- No pair is heard or answered straight after its own reverse, except across two rounds. Each is
  answered equally often, though one that's replayed or put off is heard more.

**Rounds for two**

- The two are different listeners of this device, and never guests. Choosing them leaves the chair
  as it was.
- A friend sits on the side where they were seated, and anyone on the other side stays there. If
  that side was empty, whoever lost the seat moves to it.
- The pole stays still. A finger answers when it's lifted, if it's still on its button.
- An answer outlasts a replay, an interruption or another screen. A pair is put off for both, and
  only while neither has answered it.
- The reveal stays through a visit to another screen. It goes at "Done", a new round or a reload, or
  if either listener is removed.

**Circles and verdicts**

- The top of a circle lies between two notes, or a perfectly consistent listener would always get a
  tie. The caption says how many answers agree with it. If two or three tops tie, it says where each
  lies.
- Friends are compared by their answers, and not by their tops. Your lead on a pair is how many more
  times you heard one note as the higher than the other. Your lean is firm if the lead, squared, is
  at least five times your rounds, so one round is never firm.
- A pair is "unclear" if either of you split it evenly. Otherwise you "agree" or "disagree", with a
  "may" unless both leans are firm.
- On Compare, both circles have a chooser once there are two. Choosing the first listener in the
  second chooser swaps them.
- From 320 pixels up, every answer and verdict in both tables is whole, with no sideways scrolling.
  A long name in a heading is shortened.

**Names and links**

- Names are the same if they differ only in case, in spacing or in how an accent is encoded. One
  that's taken can't be typed in. It gets a number if it comes by a link, is the first "Me", or is
  taken in two tabs at once. In that last case, the number goes if the other listener is removed.
- A link holds a name and a tally, and is refused if it's cut short. It never changes answers that
  were given on this device, and a round that's played here is never added to a guest.

**Saving**

- A browser has no lock on its storage, so each change is saved under a new key. The roster is
  replayed from those saves, on top of the original one that older pages kept under "listeners".
  That is rewritten only to erase someone who's been removed.
- If two tabs make changes at the same moment, both count, once each. A removal wins over whatever
  the other tab did to that listener, but a partner keeps a round that was finished with them. Only
  a link that's opened afterward brings them back.
- If some saved answers can't be read, the page starts without them. From the next change on, their
  text is kept under a key that begins "listeners.unread".
- A change that can't be saved still shows in its own tab, and is tried again with the next one.
- Unreadable answers, an unsaved change and a damaged link each bring a bar above the screen, which
  stays until it's dismissed. The second also goes once the change is saved, and the third once a
  whole link is opened.

## Known limits

- Stet's pages are experimental. This one has been tried only in Chromium, and not on a real phone
  or with a real screen reader. Below ten frames a second, everything moves more slowly.
- Different speakers may give a different circle.
- Firm isn't certain. Two people who only guess are told that they disagree about some pair about
  one time in seven after three rounds each, and less often after any other equal number.
- In a round for two, the page can't hide a hand, the mouse's pointer or the focus on its way to a
  button. W, S, ↑ and ↓ need neither of the last two.
- An older page doesn't see what this one saves. Storage grows with each round, and has room for
  about 20,000. A great many friends make saving slow.
- A tab that's frozen during a pair goes unnoticed. A reload drops a round without asking.
- A twist along the pole counts for more than one across it, so a slanted twist to the right can
  answer "down".
- A very wide name makes Listen wider than a phone. A phone that's held sideways can hide the
  prompt. Forced colors hide the pips and the lamps' light.
- "Işık" and "IŞIK" count as different names. L and R do nothing on a keyboard that types another
  alphabet.
- Nothing checks who sent a link. A forged one with many rounds replaces a friend's answers unasked,
  and shuts out their real links until that friend is removed.
- Your own link comes back as a guest after Remove. `#circle` alone gets no message.

## The code

The page is written in Stet. In site/src, rules/ has the plain functions and their claims, state/
has what the page remembers, and views/ has what it shows. It uses Stet's look, tabs, dialog,
shortcuts, icons and extra/data_table, and leaves these parts:

- shortcuts isn't used for the harmony keys, since they need releases as well as presses.
- extra/gestures gives no speed for a flick.
- tooltips would hide the instructions on a touch screen.
- toasts would cover buttons, since the notices stay.
- storage.records saves a moment late, and here a round is kept as soon as its last answer is given.
