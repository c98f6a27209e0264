# Notes

## Open questions about the spec
- **Who scores when both sides' nearest balls are equally close?** Official boccia gives each a
  point. SPEC.md counts only balls that are *closer*, so here neither side scores.
- **Who throws when neither side lies farther away?** SPEC.md doesn't say. Here it's the side that
  threw last, since it didn't get closer.
- **What if a player never comes back?** Time may not affect a throw, so there's no deadline and no
  way to hurry or replace someone. The others can wait, or leave the match.

## Rules that must always hold
1. Nobody but me can release my throw: not my assistant, a teammate or an opponent.
2. However long I take, the same choices give the same throw.
3. The throw that's released is the one that I was shown, and a press that's sent twice counts once.
4. The side lying farther from the jack throws next, and a side with no balls left is always skipped.
5. My side scores one point for each ball that's closer than the opponent's nearest, and no others.
6. Only the people in my match can see it or change it.
