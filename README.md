# Right of Way Regatta

A correspondence dinghy duel, as an HTTP service. Two players secretly choose their next four seconds
of steering, up to a mark and back, which takes about 20 rounds. The service moves both boats, and an
umpire says who had to keep clear. Each penalty comes with its reasoning:

> At second 6 Red was at (-1.38, 7.62) and Blue at (1.38, 7.62), 2.76 m apart. Red has to keep clear
> under rule 2: she is on port tack and Blue is on starboard. She has had to since the start. Red
> broke rule 2.

A boat that loses right of way has time to respond: the rest of that round, and two seconds of the
next. That time runs to its end even if right of way comes back to her, and while it runs she's
*protected*, so a foul that would be hers is the other's, under rule 7. A boat that turns loses this
protection, whether in the second in which she lost right of way or later. Easing isn't turning. If
both boats qualify, only the one whose running time began first is protected. While the right-of-way
boat is protected, the other's `time_to_respond_until` is null.

## Run it

    stet build
    tmp/main

It listens on `HOST` (127.0.0.1) and `PORT` (8080), and keeps its data in `DATA` (data/). This plays
the two rounds that lead to the ruling above:

    api=http://127.0.0.1:8080
    field() { python3 -c "import json, sys; print(json.load(sys.stdin)['$1'])"; }
    ann=$(curl -s $api/join --json '{"name":"ann","password":"a long password"}' | field token)
    bo=$(curl -s $api/join --json '{"name":"bo","password":"a long password"}' | field token)

    race=$(curl -s $api/races --oauth2-bearer $ann --json '{"boat":"red"}' | field id)
    curl -s -X POST $api/races/$race/join --oauth2-bearer $bo
    for round in 1 2; do for player in $ann $bo; do
      curl -s -X PUT $api/races/$race/rounds/$round/move --oauth2-bearer $player \
        --json '{"helm":["straight","straight","straight","straight"]}'
    done; done
    curl -s $api/races/$race/rounds/2 --oauth2-bearer $ann | field penalties

## Routes

| Route | What it does |
|-|-|
| `GET /rulebook` | The rules, the course, and how a boat sails. It needs no account |
| `POST /join`, `POST /login` | Take a `name` and a `password`, and return a bearer `token` |
| `POST /logout`, `DELETE /me` | End the session, or the account. Deleting needs the `password` ten minutes after logging in |
| `POST /races` | Creates a race, in the `boat` that you choose: `red` starts on port tack, and `blue` on starboard |
| `POST /races/:id/join` | Takes the other boat. The id is the invitation, so send it only to your opponent |
| `GET /races`, `GET /races/:id` | Your races, newest first, or one of them. For more, pass the list's `next` as `?from=` |
| `PUT /races/:id/rounds/:number/move` | Seals your `helm` for the round, which is `rounds_sailed` + 1. The reply has the `race`, and the `round` once both have moved. It's safe to repeat |
| `GET /races/:id/rounds/:number` | Both moves and any `penalties`, and for each second the positions, tacks, overlap, zone, and who had to keep clear and why |
| `POST /races/:id/retire` | Gives the race to your opponent |
| `POST /races/:id/claim` | Wins a race in which your move has gone unanswered for a week (`claimable_at`) |
| `DELETE /races/:id` | Retires if the race is under way, and takes it off your list |

A `helm` is four of `hard_left`, `left`, `straight`, `right`, `hard_right` and `ease`, one for each
second. Lengths are in centimeters, except in the umpire's sentences. The wind is from the north,
which is +y. A refusal is `{"error": code, "message": …}`.

## What's proved

The proofs cover the calls that return. They say nothing of a number that overflows, which would take
a boat thousands of kilometers from the course.

- Every penalty has a rule and that second's positions, and they show what the rule is about. A boat
  serves 12 seconds for each, and no other time. Working out tack, overlap, windward and mark-room
  is only tested, as are the umpire's sentences and the JSON.
- Each time that the boats come within 4 m, as seen once a second, there's exactly one foul.
- A boat that loses right of way in a second when she isn't turning commits no foul for the rest of
  that round, or in the first two seconds of the next if she holds her heading. That holds while she
  has to keep clear, unless the other boat is protected. The cases in which she turns are only tested.
- A protected boat commits no foul, however often right of way changes hands. A boat is protected
  only if she has lost right of way, her time is still running, and she hasn't turned.
- A boat that begins a round with right of way, owes no time and doesn't turn commits no foul in that
  round, whatever the other does. Nor does she later, while she keeps right of way and her heading.
- The players' names, and the order and times of their moves, don't change a round or its result.
  Swapping the two boats and their moves swaps every ruling.
- Sending a move never replaces a sealed one, and the sealed move is the one that's sailed. The race
  that the opponent is shown is the same whichever move was sealed.
- A boat that wins on the water has a rounding to her name, is back at the line, and has no penalty
  left to serve. Counting roundings is only tested.

**Checked on every change to the data:** only a race's players change it, a round or a result is never
rewritten, and a member is in at most 500 races.

**Only tested:** how boats move, that the time to respond is long enough to get clear in, that
protection changes no other ruling, `time_to_respond_until`, that races saved before protection keep
their reports and go on with it, that outsiders can't see a race, retiring and claiming, and that
moves survive crashes, retries and arriving together.

## The code

In src/, geometry, boat and course are the water. right_of_way, umpire and protection apply the
rulebook, race runs the seconds, and reasoning puts rulings into words. fairness and symmetry have the
proofs about them. duel adds players and sealed moves, state stores them, and races, views and access
are the API.
