# Notes

## Open questions
- Should a saved report keep a false end to a time to respond? Very rarely, a foul in a round's last
  second was told that "her time to respond ended at" a second that an earlier late turn had changed. The
  owner asked both that the reasoning be true, and that only two sentences of saved reports change. This
  one is corrected too, as it is in a new race.
- The owner settled as built that rule 7 is cited when the boat keeping clear alone causes a foul in her
  time to respond, against a protected boat. As built, that's so only in the round in which she lost
  right of way. Should it be in the next too? From (0, 2000) wsw and (-500, 2200) sw, Red's `le.. ....`
  against Blue's `..e. .L..` gives Blue rule 4 at second 6. It's kept, since no ruling was to change.

## What must always hold
These hold in every race, however it was started.

1. Every penalty cites a rule of the rulebook, and the positions that triggered it.
2. When I lose right of way through no turn of my own, I'm not penalized for failing to keep clear
   before I've had time to respond, unless my opponent is protected, my own turns alone cause the foul,
   or they alone left us within two seconds of one as that round ended.
3. Swapping our names, or which of us sends a move first, never changes a ruling.
4. My opponent can't see my move until the round has been sailed, and nobody can change it.
5. Whenever our boats come too close, exactly one of us is penalized. It's never the boat that had
   right of way all along and held her course.
6. Only the two of us can see or steer our race, and a round or a result is never rewritten. All that
   ever leaves it is the position that one of us shares through `again`.
7. Nobody wins on the water without rounding the mark and serving every penalty. A rounding that the
   race starts with counts.
8. If I begin a round with right of way, owe no time, and don't turn, no foul in that round is mine,
   whatever my opponent does.
9. While I'm protected, no foul is mine, however often right of way changes hands, unless my own turns
   in that round alone cause it.
10. I lose a race off the water only if I retire, leave, or let a move go unanswered for a week. Nobody
    else can take my boat, or delete my race.
11. I'm held to have turned into my opponent only if, without my turn, we'd have stayed clear from
    then until the foul, or until the race would have ended.
12. I never break rule 8 in a round that would have had a foul, from my first turn on, had I held my
    heading.
13. If any second of a report shows me a `time_to_respond_until`, and I don't turn from the start of
    that round until then, no foul is mine before it runs out, so long as right of way stays with my
    opponent. Reports from before the umpire tracked protection keep their figures.
14. If we sail a round again with the same moves, its report and any result are the same, unless the
    rules have changed since.
15. No set-up gives me a penalty in round 1 that I couldn't have avoided, against a boat that sails
    straight.
16. Mark-room at the start goes to the boat that would have got it by sailing in, whichever color she
    is.
17. Whether a set-up with both boats outside the zone is accepted, and how it's sailed, owes nothing to
    the rules for starting inside it.
18. Nothing that would have happened after the finish affects a ruling.
19. If I hold my heading, and we'd have stayed 4 m apart all round had my opponent held hers, no foul in
    that round is mine, unless she has mark-room.
20. If her turns alone leave us within two seconds of a foul as a round ends, and she has no mark-room,
    no foul in those seconds is mine while I hold my heading.
21. In a set-up that's accepted, some pair of moves gets both of us through round 1 without a penalty.
22. Whatever the reasoning says of a time to respond is true of that race: when it began, when it ended,
    or that there was none.

## Other rules that a player would notice
The sailing rules are in src/rulebook.stet, which `GET /rulebook` serves.
- While both boats are tacking, rule 6 decides, even if they're on opposite tacks.
- To judge a turn, the umpire sails the round again without that boat's turns, with the wind shadows
  and mark penalties that would have followed. Rule 7 looks at that from her first turn to the second
  of the foul. Rule 8 also looks at any later seconds, until the round or the race would have ended.
- A later foul is cited only where it's all that lifted rule 8. Other rulings don't mention one.
- A round that was sailed under an earlier reading of a rule keeps its penalties and its reasoning,
  though its `time_to_respond_until` is worked out as it is today, and a time that it misstated after a
  late turn is put right. A race that's under way goes on under today's rules.
- A foul that was the other boat's anyway keeps its rule and its reasoning when her opponent is
  protected. One that protection moves is explained by the earliest time that's still running. A time
  that a late turn has ended isn't running.
- A boat whose time has run out is told when she began to keep clear, and when the latest time that
  she was given ended, even if a late turn gave it. One that has kept clear since the start is told
  only that.
- A race that was under way before the umpire tracked protection has it from its next round on, for
  times that began in its last round too. Its `now` shows that, and its old reports don't.
- A round is sailed `again` under today's rules. So a copy of a round from before protection begins
  with the protection that the round before it would give today.
- A round that was sailed before the umpire looked two seconds past its end isn't looked at again. So
  a late turn in it gives and ends no time, in that race or in a copy of its next round.
- A foul is explained as things stood when it was ruled on. A late turn that's found after it, in the
  same second, isn't named and hides no earlier one.
- A late turn is named by its round, and only where it changes a ruling or has ended the offender's time.
- A copy's reasoning is the first race's, so it can say when and how right of way last changed hands
  before the copy began, and name a late turn. Its "since the start" means the first race's start.
- A copy of round 1 of an ordinary race isn't ordinary, so it shows a `start`.
- A null `setup`, `drill`, `again`, `speed` or `tack` counts as left out.
- For `no_escape`, touching the mark is a penalty too. When one boat is tried against another that sails
  straight, a foul that's the other's isn't. If neither can escape, the message is about the one keeping
  clear.
- A race whose set-up would be refused today goes on, and its round 1 can be sailed `again`.
- The reasoning speaks of a boat that starts in the zone as having "reached" it.
- Mark-room is credited to an inside overlap wherever there was one, even if that boat was `first` too.
  Where she reached the zone before the umpire noted that, it's still credited to being first.
- Boats don't bump. After a foul they sail on through each other, and there's no new foul until
  they've been 4 m apart.
- The mark is judged once a second, so a fast boat can pass 0.9 m from it unpenalized.
- A boat that's forced onto the mark is still penalized for touching it.
- The finishing line has no ends, and the wind never shifts.
- A boat that's serving a penalty isn't slowed further by a wind shadow. Penalties add up.
- A player can see that their opponent has moved, and when, but not how.
- A move that's still sealed when a race is given up is never shown.
- A move that's over a week late still counts, if the race hasn't been claimed. A race in which
  neither player has moved stays open.
- Nobody can sail both boats from one account, and a boat whose player has left isn't offered again.
- Deleting an account leaves all of its races. The opponent keeps each one, without the name.
- A member is in at most 500 races, finished or not. Deleting one makes room.
- A member can use 2,000 `idempotency-key`s a day, and then gets 429 for a new one. A move ignores its
  key, since it's safe to repeat without one.
