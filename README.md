# Right of Way Regatta

A correspondence dinghy duel, as an HTTP service. Two players secretly choose their next four seconds
of steering, up to a mark and back, which takes about 20 rounds. The service moves both boats, and an
umpire says who had to keep clear. Each penalty comes with its reasoning:

> At second 6 Red was at (-1.38, 7.62) and Blue at (1.38, 7.62), 2.76 m apart. Red has to keep clear
> under rule 2: she is on port tack and Blue is on starboard. She has had to since the start. Red
> broke rule 2.

A boat that loses right of way has time to respond: the rest of that round, and two seconds of the
next. That time runs to its end even if right of way comes back to her, and while it runs she's
*protected*, so a foul that would be hers is the other's, under rule 7. A boat that turns loses this
protection, whether in the second in which she lost right of way or later. Easing isn't turning. If
both boats qualify, only the one whose running time began first is protected. While the right-of-way
boat is protected, the other's `time_to_respond_until` is null.

A boat that loses right of way twice has two times, each with its own start and end, and one of the
other boat's may come between them. So while the boat keeping clear is protected and the other also
has a running time, her `time_to_respond_until` is the last second through which she'd stay protected
if neither turned.

A right-of-way boat that turns into the other breaks rule 8 only if holding her heading would have
kept them clear for the rest of the round. The umpire sails it again without her turns, to its end or
to the second in which the race would then have ended. Rule 8 never looks into the next round. If a later
second has a foul, whoever's it is, the real foul falls on the boat that had to keep clear, and the
reasoning says when they'd have fouled anyway. Rule 7's "turns into her" stops at the second of the
foul, so that a boat can't steer a coming foul into her own time to respond.

A boat *causes* a foul if she has turned in that round, by that second, and they'd have been clear
without her turns, by rule 8's test. If just one boat causes it, neither time to respond nor protection
excuses her, even if she'd have lost right of way anyway, and the reasoning names her turn. If both cause
it, or neither does, that changes nothing.

When the boat keeping clear alone causes a foul in her time to respond, and her opponent is protected,
it's cited as rule 7, and the reasoning gives her opponent's time. That's in the round in which she lost
right of way. In the next, she has "turned into her" and the foul was hers anyway, so it keeps the rule
under which she had to keep clear.

After a round's rulings, the umpire imagines that round two seconds longer, with both boats sailing
straight. If those seconds would have a foul that just one boat causes, she has made a *late turn*:

- Her own times to respond end, and so does her protection.
- If she has right of way and no mark-room, the other boat gets time to respond through those two
  seconds, and is protected in them until she next turns. Rule 7 then applies as usual.
- The round's last second and `now` show the resulting `time_to_respond_until`, and `again` carries it
  over. Where it changes a ruling, the reasoning names the turn.

The umpire looks no further than those two seconds. A turn that leads to a foul three seconds into the
next round gives the other boat no time, and a foul that would have come then anyway doesn't excuse one.

Every sailing that the umpire imagines stops when the race would have ended. If that's before the second
of the foul, the boats count as clear unless they'd have fouled from her first turn through that finish,
and the reasoning says when the race would have ended.

Mark-room goes to the boat that reaches the zone first, unless they're overlapped on the same tack then,
when it goes to the inside one. The reasoning credits that overlap even if she was `first` too.

The umpire looks once a second, at the mark as well as at the boats, so a boat's track between two
looks doesn't count. While both boats are tacking, rule 6 decides.

## Run it

    stet build
    tmp/main

It listens on `HOST` (127.0.0.1) and `PORT` (8080), and keeps its data in `DATA` (data/). This plays
the two rounds that lead to the ruling above:

    api=http://127.0.0.1:8080
    field() { python3 -c "import json, sys; print(json.load(sys.stdin)['$1'])"; }
    ann=$(curl -s $api/join --json '{"name":"ann","password":"a long password"}' | field token)
    bo=$(curl -s $api/join --json '{"name":"bo","password":"a long password"}' | field token)

    race=$(curl -s $api/races --oauth2-bearer $ann --json '{"boat":"red"}' | field id)
    curl -s -X POST $api/races/$race/join --oauth2-bearer $bo
    for round in 1 2; do for player in $ann $bo; do
      curl -s -X PUT $api/races/$race/rounds/$round/move --oauth2-bearer $player \
        --json '{"helm":["straight","straight","straight","straight"]}'
    done; done
    curl -s $api/races/$race/rounds/2 --oauth2-bearer $ann | field penalties

## Routes

| Route | What it does |
|-|-|
| `GET /rulebook` | The rules, the course, how a boat sails, and the `drills`. It needs no account |
| `POST /join`, `POST /login` | Take a `name` and a `password`, and return a bearer `token` |
| `POST /logout`, `DELETE /me` | End the session, or the account. Deleting needs the `password` ten minutes after logging in |
| `POST /races` | Creates a race, in the `boat` that you choose: `red` starts on port tack, and `blue` on starboard. It also takes at most one of `setup`, `drill` and `again`, as below |
| `POST /races/:id/join` | Takes the other boat. The id is the invitation, so send it only to your opponent |
| `GET /races`, `GET /races/:id` | Your races, newest first, or one of them. For more, pass the list's `next` as `?from=` |
| `PUT /races/:id/rounds/:number/move` | Seals your `helm` for the round, which is `rounds_sailed` + 1. The reply has the `race`, and the `round` once both have moved. It's safe to repeat |
| `GET /races/:id/rounds/:number` | Both moves and any `penalties`, and for each second the positions, tacks, overlap, zone, and who had to keep clear and why |
| `POST /races/:id/retire` | Gives the race to your opponent |
| `POST /races/:id/claim` | Wins a race in which your move has gone unanswered for a week (`claimable_at`) |
| `DELETE /races/:id` | Retires if the race is under way, and takes it off your list |

A `helm` is four of `hard_left`, `left`, `straight`, `right`, `hard_right` and `ease`, one for each
second. Lengths are in centimeters, except in the umpire's sentences. The wind is from the north,
which is +y. A refusal is `{"error": code, "message": …}`.

## Starting from a set situation

`POST /races` takes at most one of `setup`, `drill` and `again`, beside `boat`. Anything that's
malformed or out of range, or an unknown drill, gets 400. Every race shows its `line_y`, and its
`start`: the scene that it began with, in the form of `now`, or null for an ordinary race.

**`setup`** places the boats:

    {"boat": "red", "setup": {"red": {"x": 1900, "y": 4100, "heading": "nw"},
                              "blue": {"x": 1500, "y": 3800, "heading": "nw"}, "line_y": 3500}}

- Each boat has `x` (-5000 to 5000), `y` (0 to 8000) and a `heading` other than n, nne or nnw.
- `speed` is from 0 to that heading's top speed, which is the default. `tack` is needed for heading s,
  and otherwise has to match the heading if it's given.
- `has_rounded` is false by default. True counts as one rounding, which going back past the mark undoes.
- `line_y` (0 to 4000, and 0 by default) moves the finishing line, for rule 8's look ahead as well as
  for rule 11.
- The clock starts at 0. Nobody owes a penalty or has time to respond.
- Either boat, or both, may start in the zone. Rule 3 then gives mark-room at second 0, as if they had
  just sailed into an empty zone. A boat that's alone in it is `first`, and if both are in it, `first`
  is null. That mark-room counts in deciding who keeps clear, and so for `no_right_of_way`, and is kept
  and lost as in any race. `has_rounded` is as given, wherever the boat is.

The first of these that applies gets 409, with a message that says what to change, and creates nothing:

| `error` | When |
|-|-|
| `too_close` | The boats are under 4 m apart |
| `on_mark` | Either boat's middle is under 1.5 m from the mark |
| `already_finished` | Either boat has rounded, and is at or past the line |
| `no_right_of_way` | None of rules 1 to 5 decides who keeps clear |
| `no_escape` | If the other sails straight, every move of the boat keeping clear earns her a penalty in round 1. The same goes for the boat with right of way, whom the mark can trap if she starts in the zone |
| `no_escape` | No pair of moves gets both boats through round 1 without a penalty |

**`drill`** names a ready-made set-up: `port_at_the_mark`, `inside_overlap`, `luffing` or `overtaking`.
`GET /rulebook` lists them as `drills`, each with its `name`, its `purpose`, and a `setup` that can be
sent as it is.

**`again`** is `{"race": id, "round": n}`. The new race takes up where that round began, with you in
either boat.

- It has to be a round whose report you can read, whether or not that race is over. Any other gets 404.
- Everything on the water carries over: the clock, the line, roundings, penalties owed, who was
  `first`, mark-room and times to respond. None of a set-up's refusals applies.
- Its `rounds_sailed` begins at n − 1, it has no earlier reports, and it's still drawn after round 40.
- The guest may be anyone. They see that position, but not the first race's id, players or moves.
  Neither race affects the other, even when it's deleted.

## What's proved

The proofs cover the calls that return. They say nothing of a number that overflows, which would take
a boat thousands of kilometers from the course. They take the store's tables on trust.

**Each ruling is the rulebook's.** src/terms.stet and src/rulings.stet state the rules a second time,
with their own geometry and figures, and the umpire is proved to agree with them. Whether they say
what the rulebook's words say is for a reader to judge.

- Tack, tacking, clear astern, overlap, windward, inside, the zone and mark-room are as defined there.
- In every second, the first of rules 1 to 6 that separates the boats says who keeps clear, and is
  the rule that's cited. If both are tacking, it's rule 6.
- Each time that the boats come within 4 m, as seen once a second, there's exactly one foul. It goes to
  the boat and the rule that rules 1 to 8 give, with the exact end of a time to respond and the
  exception for mark-room. Protection moves a protected boat's foul. Neither that nor time to respond
  excuses a boat that alone causes the foul, and no other ruling changes.
- A turn that would break rule 8 is excused just when the round, sailed again without that boat's
  turns, has a later foul. The umpire records the second of the first one, and does so for no other
  ruling.
- A boat has a running time, which is what can protect her, exactly when she has lost right of way or
  been given time by a late turn, that time hasn't ended, and she hasn't turned since or made a late turn.
- A late turn is found only as a round ends, in a race that goes on, and in a boat that turned in that
  round. It leaves her no time and no protection, and gives the other time just if she has right of way
  and no mark-room. That the umpire finds just the late turns described above, and stops looking at a
  finish, is only tested, against a slow model.
- `time_to_respond_until` is the last second of the time that's owed to the boat keeping clear. It's
  null if she's owed none, or the other is protected. It's still shown after she turns, though a foul
  that her turn causes can then be hers. If she's protected and the other has a running time too, it's
  the last second through which she'd stay protected.
- Each time that a boat comes within 1.5 m of the mark, as seen once a second, she gets one penalty
  under rule 9.
- Every penalty has a rule and that second's positions, and they show what the rule is about. The
  round's report cites each one, and no other. A boat serves 12 seconds at half power for each, and no
  other time.
- A second is shown with the umpire's own positions, tacks, overlap, zone and duty to keep clear. That a
  reply has the right seconds in it is only tested.
- A rounding is a pass north of the mark going west, and going back undoes it. The race ends when rule
  11 says, at its own line, with the result that it says.

**What can't happen to a sailor:**

- If a boat holds her heading, and they'd have stayed 4 m apart all round, or until the finish, had the
  other held hers, no foul in that round is hers, unless the other has mark-room.
- Once the umpire finds a late turn by a boat with no mark-room, no foul in the next two seconds is the
  other's while she holds her heading.
- A boat that loses right of way in a second when she isn't turning commits no foul for the rest of
  that round, or in the first two seconds of the next if she holds her heading. That holds while she
  has to keep clear, unless the other boat is protected, or her own turns alone cause the foul or are a
  late turn.
- A player who is shown `time_to_respond_until` before moving, and holds her heading, commits no foul
  through that second while she has to keep clear. That goes for the figure in any second of a report
  too, from that second on, if she hasn't turned since its round began. What a late turn gives her begins
  after that second's ruling.
- A protected boat commits no foul, however often right of way changes hands, unless her own turns in
  that round alone cause it.
- A boat that begins a round with right of way, owes no time and doesn't turn commits no foul in that
  round, whatever the other does. Nor does she later, while she keeps right of way and her heading.
- A boat that hasn't turned in a round isn't penalized for changing course.
- A boat is held to have turned into the other, under rule 7 or 8, only if her turn caused the foul.
  Sail the round again without her turns, stopping at any finish: the boats haven't fouled since she
  first turned, and are 4 m apart in that second unless the race was already over. Nothing after that
  finish counts for her or against her.
- A boat never breaks rule 8 in a round that would have had a foul, from her first turn on, had she
  held her heading.
- The players' names, and the order and times of their moves, don't change a round or its result.
  Swapping the two boats and their moves swaps every ruling.
- A boat that wins on the water has a rounding to her name, is back at the line, and has served every
  penalty, including any that she began with. Unless she began with a rounding, she has been north of
  the mark.

The proofs of running times, of late turns and of the time that's honored follow a race from the ordinary
start or any set-up. They reach a copy because it goes on as its first race would, as below. They leave
out races that have a round which was sailed under earlier rules, and copies of those.

**Starting from a set situation:**

- A set-up puts the boats and the line where it says, with its roundings and nothing owed. It's refused
  just when one of the refusals above applies, and the first is the one that's found. Each one's status,
  code and message, the 400s, and the drills' figures are only tested.
- A set-up has the `first` and the mark-room that the boats would have got by sailing to those places
  from outside the zone, and that mark-room counts in who keeps clear. Swapping the boats swaps all
  three, in any set-up that's accepted. That a swap never changes a refusal is only tested.
- A set-up with both boats outside the zone starts with no `first` and no mark-room. It never gets
  `on_mark`, or `no_escape` for the boat with right of way alone.
- In a set-up that's accepted, each boat has a move that earns her no penalty in round 1 if the other
  sails straight. For the boat keeping clear, and for one that starts in the zone, that's checked on
  every call, by trying her moves. A boat with right of way outside the zone can always ease. There's
  also a pair of moves that spares both boats, which is checked on every call by a search that's proved
  to overlook none.
- `again` works just when the host is in that race and it has that round's report. The new race has
  the position at the end of the round before, or else the first race's own start, and nothing else of
  it. Creating a race changes no other race or round, and a refusal changes nothing.
- From the position at the end of a round, any moves give the same seconds in a copy as in the race
  itself, and a report and a result on the water are made from those. That leaves out races that were
  saved before protection. That the stored rounds join up, so that a copy's whole reply is the same,
  is only tested.

**Players and their races:**

- A move for the round being played is accepted unless the player has sealed another. A player can
  retire just while the race is under way, and can claim it just when their move has waited a week.
  Repeating the move doesn't restart the week.
- An outsider who names a race gets the refusal that they'd get if it didn't exist, and changes
  nothing, unless they're joining it while a boat is open. That goes for `again` too. No answer about
  one race depends on another race, and a member's list has only their own.
- The race that the opponent is shown is the same whichever move was sealed. So is their answer from
  every route that names the race, refusals included, except to the move that sails the round.

Those three are about src/duel.stet and src/actions.stet. The last two cover the routes that
src/privacy.stet lists, and say nothing of timing. It's only tested that sign-in finds the right
member, that each route passes on that member and what they sent, and that an accepted move is saved.
The limit of 500 races is apart from all these proofs, and can refuse any new race or any join.

**Proved for every route,** and also checked on every change to the data:

- A new race has only its host, no move and no result. Its boats are at the ordinary start, at a set-up
  that has none of those flaws, or where a round of one of the host's own races began. Its `start`
  is never rewritten.
- The boats move only by sailing the moves in a round's stored report, from where they were. That
  leaves out races that were saved before protection.
- Only a race's players change it or add a round, and a guest takes only the open boat. Nobody loses
  their boat or their race except by leaving it.
- A move is sealed by its own player, and stays as it is until it's sailed or the race ends.
- A race ends only as the scene on the water shows, by the loser's own retiring or leaving, or by a
  claim that's due.
- A round or a result is never rewritten.

**Only checked on every change:** a member is in at most 500 races, and has at most 2,000 replies kept
for idempotency keys.

**Only tested:** how a helm turns and moves a boat, the compass's directions, the umpire's sentences,
the rest of each reply and its JSON, the list's order and pages, that races saved by earlier versions
keep their reports and go on, and that moves survive crashes, retries and arriving together. The served
rulebook takes its figures from the constants that the umpire uses, and a test holds them to the ones
in the proofs. What the reasoning says of a time to respond is tested against a slow model, in drawn
races.

The time to respond is long enough to get clear in, in every encounter that the tests try, but not
always. Rarely, a boat that's nearly stopped or serving a penalty has no move that avoids a foul.
REVIEWS.md has two cases.

## The code

In src/, geometry, boat and course are the water. right_of_way, umpire and protection apply the
rulebook, race runs the seconds, and reasoning puts rulings into words. terms, rulings, fairness,
foresight, timekeeping and symmetry have the proofs about them, and old_scenes reads what earlier versions saved.
setup and drills place the boats for other starts. fair_starts and openings have the proofs about
those, and restarts the one about sailing a round again.
duel adds players and sealed moves, and state stores them under the rules there and in changes. races,
actions, views and access are the API, and privacy proves what it hides.
