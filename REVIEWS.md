# Reviews

## 2027-01-09, after set-ups were allowed in the zone

One bug, and three things for the owner to decide. A group of four is one round's helm: `.` straight,
`l` left, `L` hard_left, `r` right, `R` hard_right, `e` ease. Speeds and the line are the defaults.

### What was tried
- A second umpire, written separately, against the built server: about 30,000 set-ups, most at the mark
  or the line, and 112,000 rounds. Refusals, positions, rulings and results all agreed. So did each
  set-up's refusal with the colors swapped, and each race sailed `again` from a random round.
- Searches with that umpire for rare cases. They found all that's below, which was then seen on the server.
- Malformed and extreme bodies, round numbers, ids, cursors and names. Strangers, and reused
  idempotency keys. Joins, moves and retirements that arrive together.
- A kill under load, which lost no answered move, and a data file cut short, which the server refuses.
- 500 races of 40 rounds for one member: the limit, the list's pages, a restart, and deleting both accounts.
- 400 races from each of four earlier versions, opened by this one. Their reports kept their rulings and
  words, their sealed moves were sailed, and each round could be sailed `again`.
- Not tried: a claim after a real week.

### Bug 1. A foul after the race would have ended lifts rule 8, and can change the winner
Input: a set-up with Red at (0, 240) ese and Blue at (420, 130) se, both with `has_rounded`. Red keeps
clear under rule 5. Red sails `....` and Blue `llRL`. They foul at second 3, both past the line.

Right answer: Blue breaks rule 8 at second 3, and Red wins in that second. Blue had right of way all
round, and turned. Had she held her heading, she'd have finished at second 1 with no foul, as `....`
from both shows. Rule 8 asks for "no foul from her first turn to the end of the round, or to the second
in which the race would have ended", and README.md says that the second sailing stops there. Rule 8's
other condition is met too: sailing on, they'd have been over 4 m apart at second 3.

What it did: "Red broke rule 5" at second 3, with no word of Blue's turn, and **Blue wins** by
`finished`. The only foul without Blue's turns is at second 2, when the race would have been over. The
same set-up without `has_rounded` shows that one.

Another: Red at (0, 100) e sails `....`, and Blue at (660, 220) se sails `leLr`, both with
`has_rounded`. Red is given rule 5 at second 4, though with `.e..` Blue wins at second 2 with no foul.

It's rare: 8 of about 70,000 rule 8 fouls near the line. The ticket that brought in the later fouls said
that the older test "must still pass", and didn't speak of a finish before the real foul.

### For the owner to decide
1. **The time to respond isn't always long enough to get clear in.** README.md said that it was, as
   tested, and you approved its length. In an ordinary race:

       Red   eeee LeL. .R.e rl.. LelR Lr.R eeee
       Blue  .... eRL. .... .... reeR el.. LLLe

   Red, nearly stopped head to wind, loses right of way at second 25 without turning, and is shown 30.
   If Blue then sails `....`, each of Red's 1,296 moves in round 8 gives her a foul, at second 30 or 31.
   A boat that's serving a penalty can be caught too: from Red (50, 5590) s on port and Blue (940, 5950)
   sse, after `e...` and `..RR`. The search met 3 of these in over two million times to respond.
   Should such a foul be hers?
2. **A set-up in the zone can be accepted though someone must be penalized at second 1.** `no_escape`
   tries each boat only against one that sails straight, and counts a foul that's the other's as an
   escape. Red (190, 4940) wnw with Blue (20, 5340) se gets 201, and no pair of first helms is free of
   a penalty. If Red sails `....` and Blue `LLLL`, Red touches the mark. If Red dodges it with `RRLL`,
   Blue's `....` breaks rule 2, and against Blue's `LLLL` Red breaks rule 8. So the players can only
   guess. That was 4 of 2,644 accepted set-ups with a boat close to the mark. Should it be refused?
3. **Rule 8 wants the boats "clear in the second of the foul", even if the race would have been over.**
   Red (0, 140) sw and Blue (-500, 590) sse have both rounded, and Blue sails `....`. With `....` Red wins
   at second 1 with no foul. With `r.Lr` she stays in the race, they meet at second 2, and Blue breaks
   rule 2. That follows the served rulebook, but README.md says that the second sailing stops at the
   finish. Which is meant? It's best settled along with bug 1.
