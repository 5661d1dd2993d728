# Notes

## What must always hold
These hold in every race, however it was started.

1. Every penalty cites a rule of the rulebook, and the positions that triggered it.
2. When I lose right of way through no turn of my own, I get my time to respond before I'm penalized for
   failing to keep clear. That's unless my opponent is protected, my own turns alone cause the foul, or
   they alone left us within two seconds of one as that round ended.
   - While I'm protected, no foul is mine, however often right of way changes hands, unless my own turns
     in that round alone cause it.
   - If any second of a report shows me a `time_to_respond_until`, no foul is mine before it runs out,
     so long as I don't turn from the start of that round and right of way stays with my opponent.
     Reports from before the umpire tracked protection keep their figures.
3. Swapping our names, or which of us sends a move first, never changes a ruling.
4. My opponent can't see my move until the round has been sailed, and nobody can change it.
5. Whenever our boats come too close, exactly one of us is penalized. If I hold my heading, it isn't me
   when any of these is so:
   - I've had right of way all along.
   - I began that round with right of way and owed no time, whatever my opponent does.
   - We'd have stayed 4 m apart all round had she held her heading too, and she has no mark-room.
6. Only the two of us can see or steer our race, and a round or a result is never rewritten. All that
   ever leaves it is the position that one of us shares through `again`.
7. Nobody wins on the water without rounding the mark and serving every penalty. A rounding that the
   race starts with counts.
8. I lose a race off the water only if I retire, leave, or let a move go unanswered for a week. Nobody
   else can take my boat, or delete my race.
9. I'm held to have turned into my opponent only if, without my turns, we'd have stayed clear from the
   first of them until the foul. For rule 8, we'd have had no foul in the rest of that round either.
   Both stop where the race would have ended.
10. If we sail a round again with the same moves, its report and any result are the same, unless the
    rules have changed since.
11. No set-up that's accepted forces a penalty in round 1. Each of us can avoid one against a boat that
    sails straight, and some pair of moves gets both of us through without any.
12. Mark-room at the start goes to the boat that would have got it by sailing in, whichever color she
    is.
13. Nothing that would have happened after the finish affects a ruling.
14. If my opponent's turns alone leave us within two seconds of a foul as a round ends, and she has no
    mark-room, no foul in those seconds is mine while I hold my heading.
15. Whatever the reasoning says of a time to respond is true of that race: when it began, when it ended,
    or that there was none.

## Other rules that a player would notice
The sailing rules are in src/rulebook.stet, which `GET /rulebook` serves.
- When the umpire sails a round again without a boat's turns, it has the wind shadows and mark penalties
  that would have followed.
- A later foul is cited only where it's all that lifted rule 8. Other rulings don't mention one.
- A round that was sailed under an earlier reading of a rule keeps its penalties and its reasoning,
  though its `time_to_respond_until` is worked out as it is today, and a time that it misstated after a
  late turn is put right. A race that's under way goes on under today's rules.
- A foul that was the other boat's anyway keeps its rule and its reasoning when her opponent is
  protected. One that protection moves is explained by the earliest time that's still running. A time
  that a late turn has ended isn't running.
- A boat whose time has run out is told when she began to keep clear, and when the latest time that
  she was given ended, even if a late turn gave it. One that has kept clear since the start is told
  only that.
- A race that was under way before the umpire tracked protection has it from its next round on, for
  times that began in its last round too. Its `now` shows that, and its old reports don't.
- A round is sailed `again` under today's rules. So a copy of a round from before protection begins
  with the protection that the round before it would give today.
- A round that was sailed before the umpire looked two seconds past its end isn't looked at again. So
  a late turn in it gives and ends no time, in that race or in a copy of its next round.
- A foul is explained as things stood when it was ruled on. A late turn that's found after it, in the
  same second, isn't named and hides no earlier one.
- A late turn is named by its round, and only where it changes a ruling or has ended the offender's time.
- A copy's reasoning is the first race's, so it can say when and how right of way last changed hands
  before the copy began, and name a late turn. Its "since the start" means the first race's start.
- A copy of round 1 of an ordinary race isn't ordinary, so it shows a `start`.
- A null `setup`, `drill`, `again`, `speed` or `tack` counts as left out.
- For `no_escape`, touching the mark is a penalty too. When one boat is tried against another that sails
  straight, a foul that's the other's isn't. If neither can escape, the message is about the one keeping
  clear.
- A race whose set-up would be refused today goes on, and its round 1 can be sailed `again`.
- The reasoning speaks of a boat that starts in the zone as having "reached" it.
- In a race that reached the zone before the umpire noted inside overlaps, the mark-room of a boat that
  was both `first` and inside is still credited to being first.
- Boats don't bump. After a foul they sail on through each other, and there's no new foul until
  they've been 4 m apart.
- A boat that's forced onto the mark is still penalized for touching it. A fast one can pass 0.9 m from
  it unpenalized.
- The finishing line has no ends, and the wind never shifts.
- A boat that's serving a penalty isn't slowed further by a wind shadow. Penalties add up.
- A player can see that their opponent has moved, and when, but not how.
- A move that's still sealed when a race is given up is never shown.
- A move that's over a week late still counts, if the race hasn't been claimed. A race in which
  neither player has moved stays open.
- Nobody can sail both boats from one account, and a boat whose player has left isn't offered again.
- Deleting an account leaves all of its races. The opponent keeps each one, without the name.
- A member is in at most 500 races, finished or not. Deleting one makes room.
- A member can use 2,000 `idempotency-key`s a day, and then gets 429 for a new one. A move ignores its
  key, since it's safe to repeat without one.
