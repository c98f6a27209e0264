# Notes

## Rules that must always hold
1. Nobody but me can release my throw: not my assistant, a teammate or an opponent. Nothing else
   changes the court or the score, so neither my last choice nor a shortcut throws by itself.
2. However long I take, the same choices give the same throw.
3. The throw that's released is the one that I was shown, in the lists or on a shortcut's label, and
   it rolls the same whichever way I made it.
4. A stray press costs me nothing. One that's sent twice counts once, and going back from a shortcut
   gives me exactly the menu that I had, but for its step.
5. The side lying farther from the jack throws next, and a side with no balls left is always skipped.
6. My side scores one point for each ball that's closer than the opponent's nearest, and no others.
7. Balls never overlap, and a throw never loses its force just because the balls that it strikes are
   touching. It moves them much as it would if they lay a millimetre apart.
8. Once play has begun, a side that's losing can't call the match off.
9. Only the people in my match can see it or change it. Being my usual assistant shows someone
   nothing of it until I've taken my seat.
10. Only my assistant and I can see or change the throw that I'm preparing, or see or use my
    shortcuts.
11. Nobody else can take my seat, accept for me, remove me, or choose my assistant or my usual
    assistant.
12. Naming or clearing my usual assistant changes no match in which I've already taken my seat.
13. Stopping assisting never costs me my seat, and changes nobody's throw, turn or score.
14. Once I've stopped assisting a player, I can't see or change the throw that they're preparing in
    that match, and I come into no further match of theirs, unless they name me again.
15. No member is locked out by their name, even if it's one that can no longer join.
16. Nobody can delete my account without my password.

## Other rules
### Playing
- The court, the boxes and the V line are those of official boccia, and the players take the middle
  boxes.
- Red throws the first jack, and it moves one seat to the right for each end.
- A jack that's thrown out, or short of the V line, passes to the next seat, which is an opponent's.
- A jack that's knocked back over the V line is out of play too. If a ball is on the cross, the jack
  goes just in front of it, and the report still says "put back at the cross".
- "It moved" in a report names any ball that moved at all, even by less than a millimetre.
- A ball that stops behind the throwing line is out. A side with no ball in play lies farther away than
  one that has any.
- Distances are between the balls' surfaces, rounded down to a millimetre. If the sides' nearest balls
  read the same, neither would score. If neither side lies farther away, the one that threw last throws
  again.
- Teammates share their side's balls in a fixed rotation, so a quick one can't throw ahead of a slow
  one.
- There's no deadline for a player who stays away. The others can wait, or leave the match.
- A match has one count of steps, so a player's next menu tells them how many presses the others
  made, though not what they chose.
- Strength shifts a ball's line by about a millimetre. So a hint on a list can be wrong about the
  barest graze, or name the wrong one of two balls that are met almost at once. The last word before
  a release is exact.
- A visit lists the last 26 throws.

### Shortcuts
- "Toward" is the nearest whole degree from where the ball starts to the target's centre. Balls in
  the way make no difference.
- `knock` aims at the lower-numbered of two balls whose readings are equal. If its direction, once
  rounded, is beyond 62 degrees, no other ball takes that one's place.
- `last` may be from any end, and may have been a jack or gone out.
- A player and their assistant get the same shortcuts, in the same words.

### People
- Any member may invite any other, or name them as an assistant or a usual assistant, without
  asking first. Nobody can block a member who keeps doing so, and nobody is told whose usual
  assistant they are.
- A name belongs to whoever joined under it first. One with an @ isn't checked as an email address.
- A player has one assistant at most, who may be anyone else, even an opponent.
- An assistant can stop at any stage. They keep their own assistant, and someone who only assisted
  becomes an outsider.
- Someone who has stopped assisting in a match, or left it, comes back in if another player whose usual
  assistant they are then accepts a seat. They assist that player alone.
- If anyone declines or leaves before play begins, the match is off. After that, the next teammate
  throws for a player who has left, and starts from no choices. A side with no players left forfeits,
  unless the match is already over.
- Someone who leaves can no longer see the match, and isn't named in it. Their assistant no longer
  assists them there. The match is deleted when its last player leaves.
- Deleting an account leaves all of its matches. Someone who then joins under that name is in none of
  them, and is nobody's usual assistant.
- A member can be a player in 1,000 matches, including finished ones that they haven't left.
- A login lasts 30 days, but a member's 21st ends their least recently used one. A throw that's being
  prepared outlasts a login.
