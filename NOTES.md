# Notes

## Open questions about the spec
- **Who scores when both sides' nearest balls are equally close?** Official boccia gives each a
  point. SPEC.md counts only balls that are *closer*, so here neither side scores.
- **Who throws when neither side lies farther away?** SPEC.md doesn't say. Here it's the side that
  threw last, since it didn't get closer.
- **What if a player never comes back?** Time may not affect a throw, so there's no deadline and no
  way to hurry or replace someone. The others can wait, or leave the match.
- **Should a player be able to stop assisting, and keep playing?** Today they can't: leaving gives up
  their seat too, and in singles that forfeits, at one request. Even an opponent can name them as an
  assistant. They can ignore it, or ask to be dismissed. The alternative is a request of its own.
- **May others learn how many presses a player took?** A match has one count of steps, so a player's
  next menu tells them how often the others went back, though not what they chose. The alternative is
  a count for each seat, which changes the steps that clients see.
- **Should a stranger be able to invite anyone?** Today one account can put 1,000 matches at the top
  of someone's list, and each has to be declined by itself. `role=player` hides them. The alternatives
  are blocking, or invitations only from people whom a member has approved.
- **Should names be restricted?** A name may have spaces, or letters that look like another name's,
  and appears in the descriptions as it is. So with a member called "you", everyone hears "Waiting
  for you to accept." The alternative is a narrower rule for new names.

## Rules that must always hold
1. Nobody but me can release my throw: not my assistant, a teammate or an opponent. Nothing else
   changes the court or the score, so my last choice never throws by itself.
2. However long I take, the same choices give the same throw.
3. The throw that's released is the one that I was shown, and a press that's sent twice counts once.
4. The side lying farther from the jack throws next, and a side with no balls left is always skipped.
5. My side scores one point for each ball that's closer than the opponent's nearest, and no others.
6. Only the people in my match can see it or change it.
7. Only my assistant and I can see the throw that I'm preparing.
8. Nobody else can take my seat, accept for me, remove me or choose my assistant.
9. Once play has begun, a side that's losing can't call the match off.

## Other rules
### Playing
- The court, the boxes, the V line and the six balls a side are those of official boccia.
- Red throws the first jack, and it moves one seat to the right for each end. Whoever places the jack
  throws the first ball.
- A jack that's thrown out, or short of the V line, passes to the next seat, which is an opponent's.
- A jack that's knocked out, or back over the V line, goes on the cross, or just in front of it if a
  ball is in the way.
- A ball is out once it touches a side line or the back line, or if it stops behind the throwing
  line. A side with no ball in play lies farther away than one that has any.
- Distances are between the balls' surfaces, rounded down to a millimetre. Equal readings are a tie.
- Teammates share their side's balls in a fixed rotation, so a quick one can't throw ahead of a slow
  one.
- Directions are whole degrees, up to 62 either way, and a throw rolls 0.6 m to 13 m in steps of
  10 cm. Any throw, including the jack's, may be soft, medium or hard. That only affects collisions.
- A hint on a list can be wrong about the barest graze, because strength shifts a ball's line by
  about a millimetre. The last word before a release is exact.
- Equal scores after the last end are a draw. There's no tie-break.
- A visit lists the last 26 throws.

### People
- Any member can be invited, or named as an assistant, without being asked first. They can leave.
- A player has one assistant at most, who may be anyone else, even an opponent.
- If anyone declines or leaves before play begins, the match is off. After that, the next teammate
  throws for a player who has left, and starts from no choices. A side with no players left forfeits,
  unless the match is already over.
- Someone who leaves can no longer see the match, and isn't named in it. It's deleted when its last
  player leaves. Deleting an account leaves all of its matches.
- A member can be a player in 1,000 matches, including finished ones that they haven't left.
- A login lasts 30 days. A throw that's being prepared outlasts it.
