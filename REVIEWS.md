# Reviews

## 2027-01-08, of c3c2f07 ("Ask me later")

I played the built page in Chromium, with a mouse, keys and emulated touch, at desktop and phone
sizes. No real phone, screen reader or other browser was tried.

- A whole round alone, by twisting, and one for two, with two fingers at once. Both had pairs put
  off. I named each pair from the speaker's samples, and the saved answers and the reveal matched.
- L with Caps Lock, under the help and "Drop this round", at pairs 10 to 12, and after the sound was
  interrupted. Holding Enter, Space or ↓. Twelve quick steps, and mashing the harmony keys.
- Links that were repeated, cut short, oddly named, forged, or had 0 or 4,294,967,295 rounds. A link
  opened during a round, and Back afterward. Random use of both pairs of choosers.
- Saved answers that were cut short or impossible, full storage, and a rename and a link in a second
  tab just before a round's last answer.

I found no lost answer and no wrong circle or verdict.

### Bugs, worst first

1. **In a round for one, a finger that's held while its pair is put off answers the next pair.**
   - Input: on a touch screen with a keyboard, start a round and hear pair 1. Put a finger on "It
     went up" and keep it there. Press L. Once the new pair is over, lift the finger.
   - Right: still "Pair 1 of 12", with no answer. README.md says that "a twist or a finger that's
     held while a pair is put off answers neither pair", and in a round for two it doesn't.
   - Seen: "Pair 2 of 12". The press that was made for the first pair answers the second, and can't
     be taken back. It happened at both 390 and 1280 pixels wide.
   - A mouse button that's held in the same way also answers, alone or in a round for two. So does a
     finger, in a round for one, that comes down during "Listen…" and is lifted after both notes.
2. **On a phone, the reveal cuts its verdict short.** Finish a round for two on a touch screen 390
   pixels wide. Each row that was heard differently should say "differently", and says "differe…".
3. **A wide name makes Listen wider than a phone.** Seat "MAXIMILIAN ALEXANDER" and open Listen on a
   screen 320 pixels wide. The page should fit, as Play and Compare do, and is 359 wide. Twenty Ws,
   which is also an allowed name, make it 469 wide on a screen of 390.

### For the owner to decide

- **A forged link replaces a friend's answers, and then shuts out their real links.** README.md names
  the first half. After a link for Ben with 4,294,967,295 rounds, his real one with 4 was ignored
  without a word, and Compare went on showing the forged answers. The way back is to remove him.
- **A pair that's put off often can't be put off again.** The ticket says that it may be, "without
  limit", but also lets the page refuse after pair 8. The page brings a pair back late in the round,
  and refuses at pairs 10 to 12. One that I put off at pair 7 came back as pair 12.
- **L does nothing on a keyboard that types another alphabet,** such as Russian, though W and S are
  made to work there. The button still works.
- **When storage is full, "Your changes couldn't be saved on this device" covers buttons.** At 390 by
  740 it covers the six rising harmony keys until it's dismissed or the page is scrolled. The ticket
  had this mended for the damaged link's message.
- **A link that's cut before the first hyphen, as in `#circle`, gets no message.** The page opens as
  if there were no link.

## 2027-01-08, of 91ff1a0 (a second look at the same code)

I played the released page in Chromium, where the review above didn't look. Its bugs aren't repeated
here. Touch was emulated, and no real phone, screen reader or other browser was tried.

- Tabs that save at the same moment. Storage that's blocked, or spoiled twice. One's own link,
  before and after being removed.
- Leaving the page and coming back at each stage of a pair, and stalling it for 1.5 seconds, while
  recording the speaker. All eighteen harmonies at once, and memory over two minutes of a chord.
- Slanted twists, a double tap on every answer of a round, and keys with the focus on a tab, the
  slider, the latch or a button that had just been disabled.
- Links with a query, bad escapes, markup or a megabyte of text, and names in other scripts.
- Eleven screen sizes, including tablets and phones on their sides, and forced colors.
- About 3,500 random presses, keys and links, which brought no panic or impossible tally. README.md's
  "one time in seven" is right, for up to 199 rounds.

### Bugs, worst first

1. **When two tabs save at the same moment, a finished round or a friend's answers are lost without
   a word.** The moment is short, a few hundredths of a second.
   - Input: hear pair 12 of a round. Open a friend's link in a background tab, and give the last
     answer as that tab loads.
   - Right: the round counts, and the friend's answers are kept too. README.md says that a link
     "can't touch answers that were given on your device".
   - Seen: the round ended as usual, but a listener who had 20 rounds still had 20, on the page and
     in storage. The friend's answers were kept, and nothing warned. I answered 30 to 250 ms after
     opening the tab, with the pairs' timers sped up. That lost 6 rounds of 70, all at 66 to 86 ms.
   - It's easier to meet with two links. Open Ana's and Ben's in new tabs at once, as "Open all"
     does for bookmarks. Both should join, but in 7 tries of 10 only one did. Both tabs then showed
     that friend, and neither still had its link in the address bar. Opened 30 ms apart, one was lost
     in 2 tries of 10, and 100 ms apart in none.
2. **A pair that's cut in two by leaving the page can still be answered.**
   - Input: come to the page from another, and start a round. Press the browser's Back during a
     pair's first note, wait 30 seconds, and press Forward.
   - Right: "Ready when you are.", and no answer until the pair has been played again. README.md
     says so of a sound that the browser interrupts, and it's what a visit to another screen does.
   - Seen: the speaker gave a 70 ms blip of the first note, and then the second note alone. The page
     asked "Did it go up or down?", and ↑ led to "Pair 2 of 12". Leaving early in either note cut it
     from 500 ms to about 140, and the page still asked.
3. **On a small phone, Compare cuts its verdicts short.** Compare two listeners who firmly disagree,
   on a screen 360 pixels wide. The table should say "disagree", and says "disag…". At 320 it has
   "disa…" and "uncl…". They fit at 375.
4. **Two Turkish names that differ only in case aren't the same.** With "Işık" seated, seat "IŞIK".
   README.md says that the name is taken, but the page seats a second listener.

### For the owner to decide

- **A slanted twist to the right can answer "down".** Listen says "Twist the pole right for up, or
  left for down", but a drag along the pole counts too, and for more. On a phone, a finger that went
  120 pixels right and 90 down answered "It went down", which can't be taken back. The button does
  light before the finger is lifted.
- **A reload at "Pair 12 of 12" loses eleven answers unasked.** README.md says that such a round adds
  nothing, but "Drop this round" asks before it loses even one.
- **Your own link can't undo Remove.** Ana shared her circle, was removed, and opened her link. She
  came back as a guest, who can't play another round or share, and whose name can't be seated.
- **On a phone held sideways, a round can begin with its prompt out of view.** At 667 by 320, "Pair 1
  of 12", the lamps and "Did it go up or down?" were above the top of the screen, alone or for two.
- **In forced colors, as with Windows' high contrast, the pips vanish and the lamps don't light.** The
  pole's bulb and the words still work.
