# Reviews

Bugs 1 and 2 below have been fixed, and questions 2 to 5 were settled by changing the rules. The owner
settled question 1 as built. README.md has today's rules.

## 2027-01-09, after set-ups were allowed in the zone

One bug, and three things for the owner to decide. A group of four is one round's helm: `.` straight,
`l` left, `L` hard_left, `r` right, `R` hard_right, `e` ease. Speeds and the line are the defaults.

### What was tried
- A second umpire, written separately, against the built server: about 30,000 set-ups, most at the mark
  or the line, and 112,000 rounds. Refusals, positions, rulings and results all agreed. So did each
  set-up's refusal with the colors swapped, and each race sailed `again` from a random round.
- Searches with that umpire for rare cases. They found all that's below, which was then seen on the server.
- Malformed and extreme bodies, round numbers, ids, cursors and names. Strangers, and reused
  idempotency keys. Joins, moves and retirements that arrive together.
- A kill under load, which lost no answered move, and a data file cut short, which the server refuses.
- 500 races of 40 rounds for one member: the limit, the list's pages, a restart, and deleting both accounts.
- 400 races from each of four earlier versions, opened by this one. Their reports kept their rulings and
  words, their sealed moves were sailed, and each round could be sailed `again`.
- Not tried: a claim after a real week.

### Bug 1. A foul after the race would have ended lifts rule 8, and can change the winner
Input: a set-up with Red at (0, 240) ese and Blue at (420, 130) se, both with `has_rounded`. Red keeps
clear under rule 5. Red sails `....` and Blue `llRL`. They foul at second 3, both past the line.

Right answer: Blue breaks rule 8 at second 3, and Red wins in that second. Blue had right of way all
round, and turned. Had she held her heading, she'd have finished at second 1 with no foul, as `....`
from both shows. Rule 8 asks for "no foul from her first turn to the end of the round, or to the second
in which the race would have ended", and README.md says that the second sailing stops there. Rule 8's
other condition is met too: sailing on, they'd have been over 4 m apart at second 3.

What it did: "Red broke rule 5" at second 3, with no word of Blue's turn, and **Blue wins** by
`finished`. The only foul without Blue's turns is at second 2, when the race would have been over. The
same set-up without `has_rounded` shows that one.

Another: Red at (0, 100) e sails `....`, and Blue at (660, 220) se sails `leLr`, both with
`has_rounded`. Red is given rule 5 at second 4, though with `.e..` Blue wins at second 2 with no foul.

It's rare: 8 of about 70,000 rule 8 fouls near the line. The ticket that brought in the later fouls said
that the older test "must still pass", and didn't speak of a finish before the real foul.

### For the owner to decide
1. **The time to respond isn't always long enough to get clear in.** README.md said that it was, as
   tested, and you approved its length. In an ordinary race:

       Red   eeee LeL. .R.e rl.. LelR Lr.R eeee
       Blue  .... eRL. .... .... reeR el.. LLLe

   Red, nearly stopped head to wind, loses right of way at second 25 without turning, and is shown 30.
   If Blue then sails `....`, each of Red's 1,296 moves in round 8 gives her a foul, at second 30 or 31.
   A boat that's serving a penalty can be caught too: from Red (50, 5590) s on port and Blue (940, 5950)
   sse, after `e...` and `..RR`. The search met 3 of these in over two million times to respond.
   Should such a foul be hers?
2. **A set-up in the zone can be accepted though someone must be penalized at second 1.** `no_escape`
   tries each boat only against one that sails straight, and counts a foul that's the other's as an
   escape. Red (190, 4940) wnw with Blue (20, 5340) se gets 201, and no pair of first helms is free of
   a penalty. If Red sails `....` and Blue `LLLL`, Red touches the mark. If Red dodges it with `RRLL`,
   Blue's `....` breaks rule 2, and against Blue's `LLLL` Red breaks rule 8. So the players can only
   guess. That was 4 of 2,644 accepted set-ups with a boat close to the mark. Should it be refused?
3. **Rule 8 wants the boats "clear in the second of the foul", even if the race would have been over.**
   Red (0, 140) sw and Blue (-500, 590) sse have both rounded, and Blue sails `....`. With `....` Red wins
   at second 1 with no foul. With `r.Lr` she stays in the race, they meet at second 2, and Blue breaks
   rule 2. That follows the served rulebook, but README.md says that the second sailing stops at the
   finish. Which is meant? It's best settled along with bug 1.

## 2027-01-09, a second look at the same code

One new bug, and two more things for the owner to decide. Bug 1 and questions 1 to 3 above are still
open. The last review asked whether the server does what a second umpire does. This one asked whether a
boat can get a steady opponent penalized, and whether the umpire's words are true.

### What was tried
- Searches, with a model of the umpire, for moves that put a foul on a boat that sails straight. Each case
  below was then seen on the built server. The figures for how often come from the model.
- The reasoning of 14,667 penalties in 43,130 races, against the seconds, moves and positions in their
  reports. Each "had she held her heading" was checked by sailing that round `again`. All agreed, apart
  from 27 that look past a finish (see bug 1 and question 3), and so couldn't be checked.
- The built server with its clock moved on: a claim a minute early and when it's due, by either player,
  twice, and before and after a late move. Then the clock set back, and on by 31 and 400 days.
- Deleting an account while it creates and joins races, just before a kill, and then taking its name.
  Misspelled and repeated fields. The log, which had neither the race ids nor the token looked for.
- A second server on the same data, data behind a link, files replaced or removed while in use, a copy
  of a running store, each file damaged or missing, and writes that fail. Nothing was lost unannounced.
- Seen, and not counted as bugs: repeating a keyed request returns its first reply, with the name of an
  opponent who has since deleted her account. `/healthz` says `ok` just after a move fails with 503
  because the data folder is gone.

### Bug 2. A boat can turn into a steady opponent, and have her penalized under rule 7
Input: a set-up with Red at (0, 2000) sw and Blue at (-600, 2450) sw. Blue keeps clear under rule 4, and
with `....` from both they stay 7.5 m apart. Red sails `R...`, straight at her, and Blue `....`. At
second 3 they're 3.77 m apart, and Red's new course has just put her clear astern.

Right answer: the foul is Red's. Nothing but her own turn cost her right of way, or brought the boats
together. Rule 7 "doesn't excuse a boat that gave right of way away by her own turn", an exception that
the owner has confirmed, and rule 8 says that she "must not turn into the other".

What it did: "Blue only gained right of way at second 3, and had to leave Red until second 6 to respond.
**Blue broke rule 7**", with no word of Red's turn. If Red thinks better of it and turns away with
`R.l.`, she gets rule 8. So it pays to hold on and crash.

- **It changes the winner.** Red (0, 1200) ese and Blue (-500, 1350) se have both rounded, and Blue sails
  straight throughout. If Red does too, Blue wins with no foul. If Red begins with `.R..`, Blue gets rule
  7 at second 4, and Red wins.
- **It's in a drill.** In `luffing`, Blue keeps clear with `..r. ....`. Red sails `.... ..R.`, and Blue
  gets rule 7 at second 8.
- **It's in ordinary races.** Red `.Ll. .... ..LL ....` and Blue `.... ..Ll .... .R..` give Red rule 7 at
  second 16. Without Blue's last turn there's no foul.

It isn't rare. In 1,252 of 13,140 random close positions that were safe if both sailed straight, the boat
with right of way had such a move.

The claims allow it. README.md promises no foul to any boat that "loses right of way in a second when
she isn't turning", and the owner's definition of *protected* also looks only at that second and later
ones. Red meets both, so the owner should know that they conflict with rule 7's exception here.

### For the owner to decide
4. **A turn late in a round escapes rule 8, even if it leaves the other boat no way out.** The rulebook
   says that the next round is never looked at, and the boat keeping clear gets no time to respond. In
   `luffing`, Red sails `l... ..R. ....` and Blue `.... ....`. They're 4.05 m apart at second 8, and each
   of Blue's 1,296 moves in round 3 gives her a foul at second 9. Without Red's `R` there's none. It's
   the same in an ordinary race after Red `.... ...R ....` and Blue `...R ....`. The boat with right of way
   had such a move in 1,160 of those 13,140 positions. Should she have to leave room to keep clear?
5. **A boat that's about to lose right of way anyway may turn into the other in that round.** Rule 7
   holds a turn against her only "in that next round". Red (0, 2000) nw and Blue (-400, 2000) s on
   starboard get 201, and have no foul if both sail straight. If Red sails `LLLL`, each of Blue's 1,296
   moves gives Blue a foul at second 1, under rule 7 if she holds her course. Is that meant? It's best
   settled along with bug 2.
