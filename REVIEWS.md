# Reviews
Each review is of the commit that it names. Both bugs below have since been fixed. So have deleting an
account with a wrong password, the usual assistant who couldn't resign, and names that were refused
with no reason.

## 2027-01-07, at 97a90ea
One bug was found, in the built server.

### Bug: a row of touching balls swallows a throw
Each input is a new singles match, with maya as red and sam as blue. Whoever is up makes the next
throw and releases it. Digits are the seven options, and `jack` is the shortcut.

**Input.** The jack is `3 3 5 2 3 1 1`. The next seven balls (red 1, then blue 1 to 6) are each
`jack`, which leaves blue's in a row. Red 2 is `3 3 5 3 1 5 1`: 2 degrees right, 6.0 m, soft. It
strikes blue 4 from the side with 2.29 m still to roll, and there's open floor beyond blue 4.

**The right answer.** Blue 4 is knocked about 16 cm, out of the row, and red 2 rolls on to about 1.1 m
from the jack. SPEC.md says that the service resolves collisions. A separate simulation, with the same
friction and bounce, gives those figures. So do the program's own rules once the row has 1 mm between
its balls (16.8 cm), and they move a lone ball 18.9 cm with the same blow.

**What it did.** Every ball's distance from the jack was the same as before, to the millimetre, and
blue 4 was still 31.1 cm away. Red 2 stopped 32.6 cm from the jack, about 80 cm early. The visit said
"It moved blue 2, blue 3, blue 4, blue 5 and blue 6."

Two more inputs show it:
- `3 3 3 1 5 5 3`, `jack`, `jack`, `2 4 4 2 1 2 1`, `jack`, `jack`, `2 5 1 2 2 1 1`. The menu says "It
  will hit blue 4 after 2.89 m", which leaves 71 cm to roll. Blue 4 should move about 8 cm, and the
  thrown ball stop about 12 cm from the jack. Nothing moved at all, and it stopped 21.6 cm away.
- As degrees (left is negative) and metres, and soft unless it says: 0 3.5 hard, 0 3.5, -16 3.7,
  -16 3.7, -16 4.3, -16 3.7, -16 4.1, -16 3.7, 0 3.6, -1 3.4, 0 3.7, 0 4.8, and then 0 13.0 hard. That
  last is the strongest throw there is, with 9.95 m left as it meets the pack. It should scatter the
  balls, some by 30 to 60 cm. No ball's distance changed by more than 1.1 cm, and the end was scored
  on that court.

It's uncommon: in about 96,000 throws of mixed play, 42 neither moved nor knocked out the ball that
the menu said they'd hit. But pressing `jack` again and again is the easiest way to play, and it
builds such rows.

### For the owner to decide
Each of these looks deliberate, or is a gap that README.md or NOTES.md names.
- **A wrong password can delete an account.** For ten minutes after joining or logging in,
  `DELETE /me` succeeds with a wrong password or none, and the member leaves every match for good.
  README.md lists `password` as its body, and neither it nor NOTES.md mentions the ten minutes.
- **A stranger can flood someone's list.** One member sent another 1,000 invitations in under a second.
  A second put them in 1,000 more matches as a usual assistant. Those come before their own older
  matches, unless they ask for `role=player`, and each has to be left by its own request.
- **A usual assistant can't resign.** One who stopped assisting was in that player's next match. This
  is the open question in NOTES.md.
- **A side that's losing can stay away for ever.** There's no deadline, so the side that's ahead can
  only wait, or leave and lose by forfeit.
- **Some names still mislead a listener.** "you and sam" can join, and the host then hears "Waiting for
  you and sam to accept." So can "red 1", "ｙｏｕ" in full-width letters, and "a  former player" with
  two spaces.
- **"Put back at the cross" is also said when the cross was taken,** and the jack went 10 cm in front
  of it. The same visit gives its true place.

### What else was tried, with nothing found
- 2,128 whole matches of one to three a side, 16 at a time, with players leaving. A separate referee
  checked each turn, score and winner, `jack` and `last`, back after an adjustment, and the hints
  against what then happened. Every finished match read the same after a kill.
- Strangers and callers with no login; the same accept, choice or release 16 times at once; and
  idempotency keys that were repeated, reused for another request or carried over a restart.
- About 60 odd names, and numbers, bodies, ids and cursors at and past their limits.
- The limit of 1,000 matches, by creating and by accepting, and a kill while a deleted member was being
  taken out of 1,000.
- A second server on the same data, which is refused, and a journal cut short. After a clean stop the
  server refuses that too. After a kill it starts without the lost writes, and logs a torn line.

## 2027-01-07, a second review, at dcb9c84
One small bug was found, in the built server. The code is as it was for the review above, so that
one's bug is still open, and is the worse of the two.

### Bug: a player who assists the next thrower gets the wrong refusal for a double press
**Input.** Maya and tia are red, against sam and lee, and tia names maya as her assistant. Maya throws
the jack as `3 3 3 2 4 5 2`, and then chooses `1 1 1 5 5 5 1` for red 1. She sends her release,
`{"step": 15}`, twice. The first throws the ball out, and it's then tia's turn.

**The right answer.** The second gets 403 `not_your_turn`, or else 409 `old_step`. README.md gives just
those two for an old step, and says that once the turn has passed it's `not_your_turn` "whatever step
you send". They're also the two that tell a client to look again, since the first press may have counted.

**What it did.** It replied 403 `only_the_player`: "An assistant can prepare a throw, but only the
player can release it." So Maya is told that she may not release the ball that she has just thrown.
Nothing is thrown twice or lost. It also happens if she's tia's usual assistant, or assists an
opponent who's up next. Once tia dismisses her, the same request gets `not_your_turn`.

### For the owner to decide
- **A forgotten password loses every match.** No request changes or resets one. Nor can a member whose
  password has got out shut the other person out, short of deleting the account.
- **Some ordinary names are refused with no reason.** "Zed " with a space after it, as a predictive
  keyboard leaves, gets only "that isn't a valid name", though logging in and inviting ignore such a
  space. So do "Zoe ❤️" and "श्रीलक्ष्मी वेंकटेश्वरन", which is over the limit of 64 bytes. README.md gives
  none of these rules.
- **"O’Neil" and "O'Neil" are different members.** Someone whose keyboard types the other apostrophe
  gets `unknown_name`, or a stranger as their assistant if both have joined.
- **A repeated join says that the name is taken.** Under the same `idempotency-key` it gets 409 `taken`,
  where README.md promises `already_done`. The account is theirs, and logging in works.
- **A login can end before its 30 days.** A member's 21st login ends their least recently used one,
  which NOTES.md doesn't say.
- **A list's hint can name the wrong one of two balls that are met almost at once.** With three a side,
  throw `5 4 4 1 5 5 1`, `jack` five times and `knock`, and then aim 57 degrees right. "6.1 m to 6.5 m"
  says "Hits red 2", but 6.2 m is read back as "It will hit blue 1". NOTES.md allows this only for a graze.

### What else was tried, with nothing found
- Data written by the first release, and then played on by two later builds and this one, with 100
  matches among them. No visit or list changed across an upgrade, but for the newer hints, shortcuts
  and millimetres. The build before usual assistants refuses data that has one, and leaves it whole.
- 1,000 six-end matches played out, eight at a time, in about 199,000 presses with 11 kills and stops.
  No acknowledged press was lost. It ended at 6 MB on disk and 22 MB in memory, and started in under 0.1 s.
- A journal that can't grow (507, and play goes on once it can), a flipped bit (refused at the start),
  and a data folder behind a link. When the folder was swapped for a copy, ten more presses were saved
  to the old one, and within three seconds writes got 503.
- Every direction and strength, through the lists, on four courts. The labels' ranges, and the hints
  on what's hit, out or short, matched the throws that were read back, but for the case above.
- 700,000 throws in a copy of the roll, which matched the server on all of 198 ends. Each roll ended,
  and no balls overlapped. In a further search against a finer simulation, blows on one ball ended
  within about 25 cm of it. Cannons through two balls differed by up to 2.8 m, which I took as a
  small difference at the first blow that grows at the second.
- `DELETE /me` after the ten minutes and a restart, which does need the right password. Names and a
  password with their accents typed in two ways, other methods on a match, one key from two members,
  `HOSTS`, secrets in the log, and README.md's commands as they're written.
