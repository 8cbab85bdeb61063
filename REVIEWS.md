# Reviews

## 2027-01-08, of c3c2f07 ("Ask me later")

I played the built page in Chromium, with a mouse, keys and emulated touch, at desktop and phone
sizes. No real phone, screen reader or other browser was tried.

- A whole round alone, by twisting, and one for two, with two fingers at once. Both had pairs put
  off. I named each pair from the speaker's samples, and the saved answers and the reveal matched.
- L with Caps Lock, under the help and "Drop this round", at pairs 10 to 12, and after the sound was
  interrupted. Holding Enter, Space or ↓. Twelve quick steps, and mashing the harmony keys.
- Links that were repeated, cut short, oddly named, forged, or had 0 or 4,294,967,295 rounds. A link
  opened during a round, and Back afterward. Random use of both pairs of choosers.
- Saved answers that were cut short or impossible, full storage, and a rename and a link in a second
  tab just before a round's last answer.

I found no lost answer and no wrong circle or verdict.

### Bugs, worst first

1. **In a round for one, a finger that's held while its pair is put off answers the next pair.**
   - Input: on a touch screen with a keyboard, start a round and hear pair 1. Put a finger on "It
     went up" and keep it there. Press L. Once the new pair is over, lift the finger.
   - Right: still "Pair 1 of 12", with no answer. README.md says that "a twist or a finger that's
     held while a pair is put off answers neither pair", and in a round for two it doesn't.
   - Seen: "Pair 2 of 12". The press that was made for the first pair answers the second, and can't
     be taken back. It happened at both 390 and 1280 pixels wide.
   - A mouse button that's held in the same way also answers, alone or in a round for two. So does a
     finger, in a round for one, that comes down during "Listen…" and is lifted after both notes.
2. **On a phone, the reveal cuts its verdict short.** Finish a round for two on a touch screen 390
   pixels wide. Each row that was heard differently should say "differently", and says "differe…".
3. **A wide name makes Listen wider than a phone.** Seat "MAXIMILIAN ALEXANDER" and open Listen on a
   screen 320 pixels wide. The page should fit, as Play and Compare do, and is 359 wide. Twenty Ws,
   which is also an allowed name, make it 469 wide on a screen of 390.

### For the owner to decide

- **A forged link replaces a friend's answers, and then shuts out their real links.** README.md names
  the first half. After a link for Ben with 4,294,967,295 rounds, his real one with 4 was ignored
  without a word, and Compare went on showing the forged answers. The way back is to remove him.
- **A pair that's put off often can't be put off again.** The ticket says that it may be, "without
  limit", but also lets the page refuse after pair 8. The page brings a pair back late in the round,
  and refuses at pairs 10 to 12. One that I put off at pair 7 came back as pair 12.
- **L does nothing on a keyboard that types another alphabet,** such as Russian, though W and S are
  made to work there. The button still works.
- **When storage is full, "Your changes couldn't be saved on this device" covers buttons.** At 390 by
  740 it covers the six rising harmony keys until it's dismissed or the page is scrolled. The ticket
  had this mended for the damaged link's message.
- **A link that's cut before the first hyphen, as in `#circle`, gets no message.** The page opens as
  if there were no link.
