# Right of Way Regatta

This is an HTTP service on which junior sailors practice tactics away from the water. Two players race
dinghies up to a mark and back, by correspondence. In each round they secretly choose their next four
seconds of steering, and a race takes about 20 rounds. The service moves both boats, and an automatic
umpire says who had to keep clear. Each penalty cites a rule of the game's rulebook, with the boats'
positions and the umpire's reasoning.

## Run it

Build the server and start it:

    stet build
    tmp/main

It listens on `HOST` (127.0.0.1) and `PORT` (8080), and keeps its data in `DATA` (data/). Then run this
in another terminal, with curl and Python installed. It signs up two players, and has both sail straight
for two rounds:

    api=http://127.0.0.1:8080
    field() { python3 -c "import json, sys; print(json.load(sys.stdin)$1)"; }
    ann=$(curl -s $api/join --json '{"name":"ann","password":"a long password"}' | field "['token']")
    bo=$(curl -s $api/join --json '{"name":"bo","password":"a long password"}' | field "['token']")

    race=$(curl -s $api/races --oauth2-bearer $ann --json '{"boat":"red"}' | field "['id']")
    curl -s -o /dev/null -X POST $api/races/$race/join --oauth2-bearer $bo
    for round in 1 2; do for player in $ann $bo; do
      curl -s -o /dev/null -X PUT $api/races/$race/rounds/$round/move --oauth2-bearer $player \
        --json '{"helm":["straight","straight","straight","straight"]}'
    done; done
    curl -s $api/races/$race/rounds/2 --oauth2-bearer $ann | field "['penalties'][0]['reasoning']"

The boats start on a collision course, so it prints the umpire's reasoning for a foul:

> At second 6 Red was at (-1.38, 7.62) and Blue at (1.38, 7.62), 2.76 m apart. Red has to keep clear
> under rule 2: she is on port tack and Blue is on starboard. She has had to since the start. Red
> broke rule 2.

To run the example again, change the two names, since they're now taken.

## Routes

| Route | What it does |
|-|-|
| `GET /rulebook` | The rules, the course, how a boat sails, and the `drills`. It needs no account |
| `POST /join`, `POST /login` | Take a `name` and a `password`, and return a bearer `token` |
| `POST /logout`, `DELETE /me` | End the session, or the account. Deleting needs the `password` ten minutes after logging in |
| `POST /races` | Creates a race, in the `boat` that you choose: `red` starts on port tack, and `blue` on starboard. It also takes at most one of `setup`, `drill` and `again`, as below |
| `POST /races/:id/join` | Takes the other boat. The id is the invitation, so send it only to your opponent |
| `GET /races`, `GET /races/:id` | Your races, newest first, or one of them. For more, pass the list's `next` as `?from=` |
| `PUT /races/:id/rounds/:number/move` | Seals your `helm` for the round, which is `rounds_sailed` + 1. The reply has the `race`, and the `round` once both have moved. It's safe to repeat |
| `GET /races/:id/rounds/:number` | Both moves and any `penalties`, and for each second the positions, tacks, overlap, zone, and who had to keep clear and why |
| `POST /races/:id/retire` | Gives the race to your opponent |
| `POST /races/:id/claim` | Wins a race in which your move has gone unanswered for a week (`claimable_at`) |
| `DELETE /races/:id` | Retires if the race is under way, and takes it off your list |

A `helm` is four of `hard_left`, `left`, `straight`, `right`, `hard_right` and `ease`, one for each
second. Lengths are in centimeters, except in the umpire's sentences. The wind is from the north,
which is +y. A refusal is `{"error": code, "message": …}`.

## How the umpire rules

`GET /rulebook` has the rules in full. Rules 1 to 6 say which boat has to keep clear, and a *foul* is the
boats coming within 4 m. It's the fault of the boat keeping clear, unless rule 7 or rule 8 says otherwise.
The umpire looks once a second, at the mark as well as at the boats, so a boat's track between two looks
doesn't count.

**Keeping clear (rules 1 to 6).** While both boats are tacking, rule 6 decides, even on opposite tacks.
Mark-room goes to the boat that reaches the zone first, unless they're overlapped on the same tack then,
when it goes to the inside one. The reasoning credits that overlap even if she was `first` too.

**Time to respond (rule 7).** A boat that loses right of way, other than by her own turn, has time to
respond: the rest of that round, and two seconds of the next. That time runs to its end even if right of
way comes back to her, and while it runs she's *protected*, so a foul that would be hers is the other's,
under rule 7. A boat that turns loses this protection, whether in the second in which she lost right of
way or later. Easing isn't turning. If both boats qualify, only the one whose running time began first is
protected.

Each second of a report shows `time_to_respond_until`, the last second of the time that's owed to the boat
keeping clear. It's null if she's owed none, or the other boat is protected. It's still shown after she
turns, though a foul that her turn causes can then be hers. A boat that loses right of way twice has two
times, each with its own start and end, and one of the other boat's may come between them. So while the
boat keeping clear is protected and the other also has a running time, it's the last second through which
she'd stay protected if neither turned.

**The time isn't always long enough.** Rarely, a boat that's nearly stopped or serving a penalty has no
move that gets her clear, and the foul is still hers. Here is an ordinary race in which that happens. Each
group of four is one round's helm: `.` is straight, `l` left, `L` hard_left, `r` right, `R` hard_right and
`e` ease.

    Red   eeee LeL. .R.e rl.. LelR Lr.R eeee ....
    Blue  .... eRL. .... .... reeR el.. LLLe ....

Red, nearly stopped head to wind, loses right of way at second 25, and has until second 30 to respond.
She breaks rule 1 at second 31, and each of her other moves in round 8 gives her a foul too.

**Changing course (rule 8).** A right-of-way boat that turns into the other breaks rule 8 only if
holding her heading would have kept them clear for the rest of the round. The umpire sails the round again
without her turns, and never looks into the next for this rule. If a later second has a foul, whoever's it
is, the real foul falls on the boat that had to keep clear, and the reasoning says when they'd have fouled
anyway. Rule 7's "turns into her" stops at the second of the foul, so that a boat can't steer a coming
foul into her own time to respond.

**Causing a foul.** A boat *causes* a foul if she has turned in that round, by that second, and they'd
have been clear without her turns, by rule 8's test. If just one boat causes it, neither time to respond
nor protection excuses her, even if she'd have lost right of way anyway, and the reasoning names her turn.
If both cause it, or neither does, that changes nothing.

When the boat keeping clear alone causes a foul in her time to respond, and her opponent is protected,
it's cited as rule 7, and the reasoning gives her opponent's time. That's in the round in which she lost
right of way. In the next, she has "turned into her" and the foul was hers anyway, so it keeps the rule
under which she had to keep clear.

**Late turns.** After a round's rulings, the umpire imagines that round two seconds longer, with both
boats sailing straight. If those seconds would have a foul that just one boat causes, she has made a *late
turn*:

- Her own times to respond end, and so does her protection.
- If she has right of way and no mark-room, the other boat gets time to respond through those two
  seconds, and is protected in them until she next turns. Rule 7 then applies as usual.
- The round's last second and `now` show the resulting `time_to_respond_until`, and `again` carries it
  over. Where it changes a ruling, the reasoning names the turn.

The umpire looks no further than those two seconds. A turn that leads to a foul three seconds into the
next round gives the other boat no time, and a foul that would have come then anyway doesn't excuse one.

**The finish.** Every sailing that the umpire imagines stops when the race would have ended. If that's
before the second of the foul, the boats count as clear unless they'd have fouled from her first turn
through that finish, and the reasoning says when the race would have ended.

## Starting from a set situation

`POST /races` takes at most one of `setup`, `drill` and `again`, beside `boat`. Anything that's
malformed or out of range, or an unknown drill, gets 400. Every race shows its `line_y`, and its
`start`: the scene that it began with, in the form of `now`, or null for an ordinary race.

**`setup`** places the boats:

    {"boat": "red", "setup": {"red": {"x": 1900, "y": 4100, "heading": "nw"},
                              "blue": {"x": 1500, "y": 3800, "heading": "nw"}, "line_y": 3500}}

- Each boat has `x` (-5000 to 5000), `y` (0 to 8000) and a `heading` other than n, nne or nnw.
- `speed` is from 0 to that heading's top speed, which is the default. `tack` is needed for heading s,
  and otherwise has to match the heading if it's given.
- `has_rounded` is false by default. True counts as one rounding, which going back past the mark undoes.
- `line_y` (0 to 4000, and 0 by default) moves the finishing line, for rule 8's look ahead as well as
  for rule 11.
- The clock starts at 0. Nobody owes a penalty or has time to respond.
- Either boat, or both, may start in the zone. Rule 3 then gives mark-room at second 0, as if they had
  just sailed into an empty zone. A boat that's alone in it is `first`, and if both are in it, `first`
  is null. That mark-room counts in deciding who keeps clear, and so for `no_right_of_way`, and is kept
  and lost as in any race. `has_rounded` is as given, wherever the boat is.

The first of these that applies gets 409, with a message that says what to change, and creates nothing:

| `error` | When |
|-|-|
| `too_close` | The boats are under 4 m apart |
| `on_mark` | Either boat's middle is under 1.5 m from the mark |
| `already_finished` | Either boat has rounded, and is at or past the line |
| `no_right_of_way` | None of rules 1 to 5 decides who keeps clear |
| `no_escape` | If the other sails straight, every move of the boat keeping clear earns her a penalty in round 1. The same goes for the boat with right of way, whom the mark can trap if she starts in the zone |
| `no_escape` | No pair of moves gets both boats through round 1 without a penalty |

**`drill`** names a ready-made set-up: `port_at_the_mark`, `inside_overlap`, `luffing` or `overtaking`.
`GET /rulebook` lists them as `drills`, each with its `name`, its `purpose`, and a `setup` that can be
sent as it is.

**`again`** is `{"race": id, "round": n}`. The new race takes up where that round began, with you in
either boat.

- It has to be a round whose report you can read, whether or not that race is over. Any other gets 404.
- Everything on the water carries over: the clock, the line, roundings, penalties owed, who was
  `first`, mark-room and times to respond. None of a set-up's refusals applies.
- Its `rounds_sailed` begins at n − 1, it has no earlier reports, and it's still drawn after round 40.
- The guest may be anyone. They see that position, but not the first race's id, players or moves.
  Neither race affects the other, even when it's deleted.

## What's proved

A proof covers every case, where a test tries some. `stet prove` checks the proofs, and `stet test
--scripts` runs the tests.

**The umpire applies the rulebook.** The rules are written out a second time, apart from the umpire's
code, and the two are proved to agree on what follows. Whether that second writing says what the
rulebook's words say is for a reader to judge.

- The umpire gets each boat's tack right, and whether she's tacking, overlapped, clear astern, to
  windward, inside, in the zone or entitled to mark-room.
- In every second, the first of rules 1 to 6 that separates the boats says who keeps clear, and is the
  rule that's cited.
- Each time that the boats are seen to come within 4 m, there's exactly one foul. It goes to the boat and
  the rule that rules 1 to 8 give, with protection and the boat that caused it taken into account.
- Times to respond begin and end as described above, and the end that a player is shown is the right one.
- A late turn is found only as a round ends, in a boat that turned in that round, and it ends and gives
  times as described above. Finding just the right late turns is only tested.
- Each time that a boat is seen to come within 1.5 m of the mark, she gets one penalty.
- Every penalty has a rule, and positions that bear it out. The round's report cites each one, and no
  other. A boat serves 12 seconds at half power for each, and no other time.
- A second is shown with the positions, tacks, overlap, zone and duty to keep clear that the umpire used.
- A rounding is a pass north of the mark going west, and going back undoes it. The race ends when rule 11
  says, with the result that it says.

**A sailor is treated fairly.**

- A boat that begins a round with right of way, owes no time and doesn't turn commits no foul in that
  round, whatever the other does. Nor does she later, while she keeps right of way and her heading.
- A boat that holds her heading commits no foul in a round in which they'd have stayed 4 m apart had the
  other held hers, unless the other has mark-room.
- A boat that loses right of way while she isn't turning commits no foul for the rest of that round, or
  in the first two seconds of the next if she holds her heading in them. That holds while she has to keep
  clear, unless the other boat is protected, or her own turns alone cause the foul or are a late turn.
- A protected boat commits no foul, however often right of way changes hands, unless her own turns in
  that round alone cause it.
- Once a boat is shown a `time_to_respond_until`, she commits no foul through that second while she has to
  keep clear, if she has held her heading since that round began. If she's shown it before she moves,
  it's enough to hold her heading from then on. A time that a late turn gives her begins after that
  second's ruling.
- Once the umpire finds a late turn by a boat with no mark-room, the other commits no foul in the next two
  seconds while she holds her heading.
- A boat is held to have turned into the other only if she turned in that round, and without her turns
  they'd have been clear up to the foul, or up to an earlier finish. She never breaks rule 8 in a round
  that would have had a foul anyway, from her first turn on.
- The players' names, and the order and times of their moves, don't change a round or its result.
  Swapping the two boats and their moves swaps every ruling.
- A boat that wins on the water has rounded the mark or began with a rounding, is back at the line, and
  has served every penalty.

**A set situation is a fair one.**

- A set-up puts the boats and the line where it says, with nothing owed. It's refused just when one of
  the refusals above applies, and for the first of them.
- Mark-room at the start goes to the boat that would have got it by sailing in, whichever color she is.
  With both boats outside the zone, nobody has it, and the set-up never gets `on_mark`.
- In a set-up that's accepted, each boat has a move that earns her no penalty in round 1 if the other
  sails straight, and some pair of moves spares both. That's checked on every call, by searches that are
  proved to overlook no move. A boat with right of way outside the zone needs no search, since she can
  always ease.
- `again` works just when the host is in that race and it has that round's report. The new race has the
  position in which that round began and nothing else of the first, and creating it changes no other race.
- From the position at the end of a round, any moves give the same seconds in a copy as in the race
  itself.

**A race belongs to its two players.**

- A move for the round being played is accepted unless the player has sealed another. A player can retire
  just while the race is under way, and can claim it just when their move has waited a week. Repeating
  the move doesn't restart the week.
- An outsider who names a race is refused as if it didn't exist, and changes nothing, unless they're
  joining it while a boat is open. No answer about one race depends on another, and a member's list has
  only their own.
- Until the opponent sends the move that sails the round, their answers about the race are the same
  whichever move was sealed. This and the last point cover the routes that src/privacy.stet lists, and say
  nothing of how long an answer takes.

**No route can tamper with a race.** These are also checked on every change to the data.

- A new race has only its host, no move and no result. It begins at the ordinary start, at a set-up that
  passes the refusals, or where a round of one of the host's own races began.
- Only a race's players change it, and a guest takes only the open boat. Nobody loses their boat or their
  race except by leaving it.
- A move is sealed by its own player, and stays as it is until it's sailed or the race ends. The boats
  move only by sailing the moves in a round's report.
- A race ends only on the water, by the loser's own retiring or leaving, or by a claim that's due.
- A race's start, a round and a result are never rewritten.

**Where the proofs stop.**

- Those about times to respond, protection and late turns leave out a race that has a round which was
  sailed under earlier rules, and copies of it. Those about how a copy goes on and how the boats move leave
  out races that were saved before the umpire tracked protection.
- They cover only the calls that return. So they say nothing of a number that overflows, which would take
  a boat thousands of kilometers from the course.
- They take the store's tables on trust, and leave out the limit of 500 races, which can refuse any new
  race or any join.

## What's only tested

- How a helm turns and moves a boat is only tested, and so are the compass's directions.
- So are the umpire's sentences. What they say of a time to respond is compared with a slow model in drawn
  races, as are the late turns that the umpire finds. A test also shows that the look past a round's end
  stops at a finish.
- A boat can get clear in her time to respond in each of 3,000 drawn encounters, though not always, as
  the race above shows.
- The served rulebook takes its figures from the constants that the umpire uses, and a test holds them to
  the ones in the proofs.
- Tests cover each refusal's status, code and message, the drills' figures, and that swapping the boats
  never changes a set-up's refusal.
- They cover that sign-in finds the right member, that each route passes on that member and what they sent,
  and that an accepted move is saved, even through crashes, retries and requests that arrive together.
- They cover the rest of each reply: its JSON, that it has the right seconds in it, the list's order and
  pages, and that a copy's whole reply is the same as the first race's.
- They cover that races which earlier versions saved keep their reports and go on.

Two limits aren't proved, but are checked on every change to the data. A member is in at most 500 races,
and has at most 2,000 replies kept for idempotency keys.

## The code

Everything is in src/, apart from test/run.stet, which tries the built server.

| Files | What they hold |
|-|-|
| geometry, pair, boat, course, movement | The water, and how the boats move on it |
| rulebook | The rules' wording and figures |
| right_of_way, umpire | Who keeps clear under rules 1 to 6, and since when |
| replay | The sailing that the umpire imagines, and who caused a foul |
| race | A scene, and how one second and one round follow from it |
| times, fault, late_turns, finish | The parts of race that give the times to respond, a foul's ruling, the look past a round's end, and the result |
| reasoning | The rulings in words |
| setup, drills, way_through | Other starts, and the searches that refuse an unfair one |
| duel, changes, state | Players and sealed moves, and the rules that stored data follows |
| main, accounts, guide, races, actions, access, views | The API |
| old_scenes | How to read what earlier versions saved |

The proofs are claims on those functions, and these files:

| Files | What they prove |
|-|-|
| terms, rulings | Each ruling is the rulebook's. They state the rules a second time, with their own geometry and figures |
| fairness | What can't happen to a sailor |
| foresight | A replay goes as the round would have |
| timekeeping, round_lemmas | The steps about times and about rounds that the others share |
| symmetry | No rule favors a color |
| fair_starts, openings | Set-ups are fair, and the searches overlook nothing |
| restarts | A round is sailed again alike |
| privacy | What the API hides |

A file's tests are beside it, in a .tests file. They share the builders in fixtures.tests, the random races
in drawn_races.tests, and slow_models.tests. main.tests and scenarios/ run the whole server, and
scenarios/old_stores.tests runs it on the stores in golden/, which earlier versions wrote.
