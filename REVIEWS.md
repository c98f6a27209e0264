# Reviews

## 2027-01-07, at 97a90ea
One bug was found, in the built server.

### Bug: a row of touching balls swallows a throw
Each input is a new singles match, with maya as red and sam as blue. Whoever is up makes the next
throw and releases it. Digits are the seven options, and `jack` is the shortcut.

**Input.** The jack is `3 3 5 2 3 1 1`. The next seven balls (red 1, then blue 1 to 6) are each
`jack`, which leaves blue's in a row. Red 2 is `3 3 5 3 1 5 1`: 2 degrees right, 6.0 m, soft. It
strikes blue 4 from the side with 2.29 m still to roll, and there's open floor beyond blue 4.

**The right answer.** Blue 4 is knocked about 16 cm, out of the row, and red 2 rolls on to about 1.1 m
from the jack. SPEC.md says that the service resolves collisions. A separate simulation, with the same
friction and bounce, gives those figures. So do the program's own rules once the row has 1 mm between
its balls (16.8 cm), and they move a lone ball 18.9 cm with the same blow.

**What it did.** Every ball's distance from the jack was the same as before, to the millimetre, and
blue 4 was still 31.1 cm away. Red 2 stopped 32.6 cm from the jack, about 80 cm early. The visit said
"It moved blue 2, blue 3, blue 4, blue 5 and blue 6."

Two more inputs show it:
- `3 3 3 1 5 5 3`, `jack`, `jack`, `2 4 4 2 1 2 1`, `jack`, `jack`, `2 5 1 2 2 1 1`. The menu says "It
  will hit blue 4 after 2.89 m", which leaves 71 cm to roll. Blue 4 should move about 8 cm, and the
  thrown ball stop about 12 cm from the jack. Nothing moved at all, and it stopped 21.6 cm away.
- As degrees (left is negative) and metres, and soft unless it says: 0 3.5 hard, 0 3.5, -16 3.7,
  -16 3.7, -16 4.3, -16 3.7, -16 4.1, -16 3.7, 0 3.6, -1 3.4, 0 3.7, 0 4.8, and then 0 13.0 hard. That
  last is the strongest throw there is, with 9.95 m left as it meets the pack. It should scatter the
  balls, some by 30 to 60 cm. No ball's distance changed by more than 1.1 cm, and the end was scored
  on that court.

It's uncommon: in about 96,000 throws of mixed play, 42 neither moved nor knocked out the ball that
the menu said they'd hit. But pressing `jack` again and again is the easiest way to play, and it
builds such rows.

### For the owner to decide
Each of these looks deliberate, or is a gap that README.md or NOTES.md names.
- **A wrong password can delete an account.** For ten minutes after joining or logging in,
  `DELETE /me` succeeds with a wrong password or none, and the member leaves every match for good.
  README.md lists `password` as its body, and neither it nor NOTES.md mentions the ten minutes.
- **A stranger can flood someone's list.** One member sent another 1,000 invitations in under a second.
  A second put them in 1,000 more matches as a usual assistant. Those come before their own older
  matches, unless they ask for `role=player`, and each has to be left by its own request.
- **A usual assistant can't resign.** One who stopped assisting was in that player's next match. This
  is the open question in NOTES.md.
- **A side that's losing can stay away for ever.** There's no deadline, so the side that's ahead can
  only wait, or leave and lose by forfeit.
- **Some names still mislead a listener.** "you and sam" can join, and the host then hears "Waiting for
  you and sam to accept." So can "red 1", "ｙｏｕ" in full-width letters, and "a  former player" with
  two spaces.
- **"Put back at the cross" is also said when the cross was taken,** and the jack went 10 cm in front
  of it. The same visit gives its true place.

### What else was tried, with nothing found
- 2,128 whole matches of one to three a side, 16 at a time, with players leaving. A separate referee
  checked each turn, score and winner, `jack` and `last`, back after an adjustment, and the hints
  against what then happened. Every finished match read the same after a kill.
- Strangers and callers with no login; the same accept, choice or release 16 times at once; and
  idempotency keys that were repeated, reused for another request or carried over a restart.
- About 60 odd names, and numbers, bodies, ids and cursors at and past their limits.
- The limit of 1,000 matches, by creating and by accepting, and a kill while a deleted member was being
  taken out of 1,000.
- A second server on the same data, which is refused, and a journal cut short. After a clean stop the
  server refuses that too. After a kill it starts without the lost writes, and logs a torn line.
