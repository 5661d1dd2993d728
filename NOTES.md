# Notes

## Open questions
- **Does a boat owe time to respond when right of way was handed to her?** SPEC.md says that a boat
  that has just gained right of way must leave the other time. Read with no exception, that lets a
  player tack under the other's bow and have *her* penalized. So, as in the Racing Rules of Sailing,
  a boat that gives right of way away by her own turn is owed no time.
- **Which rulebook?** SPEC.md speaks of one that's supplied with the game, and none came with it. The
  game has its own, modeled on the Racing Rules of Sailing. The federation should read it.
- **How long is "time to respond"?** A move is sealed for a whole round, so nobody can respond within
  one. It's taken to be the rest of that round, and the first two seconds of the next.

## What must always hold
1. Every penalty cites a rule of the rulebook, and the positions that triggered it.
2. When I lose right of way through no turn of my own, I'm not penalized for failing to keep clear
   before I've had time to respond.
3. Swapping our names, or which of us sends a move first, never changes a ruling.
4. My opponent can't see my move until the round has been sailed, and nobody can change it.
5. Whenever our boats come too close, exactly one of us is penalized. It's never the boat that had
   right of way all along and held her course.
6. Only the two of us can see or steer our race, and a round or a result is never rewritten.
7. Nobody wins on the water without rounding the mark and serving every penalty.

## Other rules that a player would notice
The sailing rules are in src/rulebook.stet, which `GET /rulebook` serves.
- Boats don't bump. After a foul they sail on through each other, and there's no new foul until
  they've been 4 m apart.
- A boat that's forced onto the mark is still penalized for touching it.
- The finishing line has no ends, and the wind never shifts.
- A boat that's serving a penalty isn't slowed further by a wind shadow. Penalties add up.
- A player can see that their opponent has moved, and when, but not how.
- A move that's still sealed when a race is given up is never shown.
- A move that's over a week late still counts, if the race hasn't been claimed. A race in which
  neither player has moved stays open.
- Nobody can sail both boats from one account, and a boat whose player has left isn't offered again.
- Deleting an account leaves all of its races. The opponent keeps each one, without the name.
- A member is in at most 500 races, finished or not. Deleting one makes room.
