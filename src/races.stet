// The routes for races.
import codec
import error
import json { Json }
import server/http { Created, Reply, Request, Response, SignedIn }
import server/verbs { Verbs }
import ./access
import ./duel { Duel, Player, Refusal }
import ./pair { Color }
import ./race { Move }
import ./state { database }
import ./views { RaceView, RoundView, race_view, round_view }

pub fn add_routes(edit router: http.Router<Text>) {
  router.read("GET /races", list)
  router.write("POST /races", create)
  router.read("GET /races/:id", show)
  router.write("DELETE /races/:id", leave)
  router.write("POST /races/:id/join", join)
  router.write("PUT /races/:id/rounds/:number/move", submit_move)
  router.read("GET /races/:id/rounds/:number", show_round)
  router.write("POST /races/:id/retire", retire)
  router.write("POST /races/:id/claim", claim_win)
}

fn name_of(caller: SignedIn<Text>) -> Text { error.found(database.members().get(caller.id)).name }

data NewRace is Json { boat: Color }

fn create(caller: SignedIn<Text>, request: Request, new: NewRace) -> Response {
  name = name_of(caller)
  id = codec.hex(Random.bytes(16))  // The id is the invitation, so it mustn't be guessable.
  database.write(request, caller, (state, tx) => {
    race = Duel(Player { id: tx.user_id, name }, new.boat, tx.now)
    state.races.insert(id, race)
    Created(race_view(id, race, new.boat)).respond()
  })
}

fn join(caller: SignedIn<Text>, request: Request, id: Str) -> Response {
  name = name_of(caller)
  database.write(request, caller, (state, tx) => {
    var race = access.race_to_join(state, tx.user_id, id)
    boat = race.join(Player { id: tx.user_id, name })
    state.races.put(id, race)
    http.json_of(200, race_view(id, race, boat))
  })
}

fn show(caller: SignedIn<Text>, request: Request, id: Str) -> RaceView {
  database.read(request, state => {
    (race, boat) = access.own_race(state, caller.id, id)
    race_view(id, race, boat)
  })
}

type PageSize = Int where 1 <= it <= 200
data Wanted is http.Query { from: Text = "", limit: PageSize = 50 }

data RaceList { races: List<RaceView>, next: Text? }
RaceList is Json { writes_null = true }

fn list(caller: SignedIn<Text>, request: Request, wanted: Wanted) -> RaceList {
  database.read(request, state => {
    newest_first = state.races.all_by(it => it.player).under(caller.id).reversed()
    page = newest_first.page(
      wanted.from,
      wanted.limit,
      (id, race) => race_view(id, state.resumed(id, race), try race.boat_of(caller.id)),
    )
    RaceList { races: page.items, next: page.next }
  })
}

fn leave(caller: SignedIn<Text>, request: Request, id: Str) -> Response {
  database.write(request, caller, (state, tx) => {
    _ = access.own_race(state, tx.user_id, id)
    state.leave_race(id, tx.user_id)
    http.empty(204)
  })
}

fn error_for(refusal: Refusal) -> error.Error {
  match refusal {
    :not_started => error.conflict("Nobody has joined this race yet.", code: "not_started")
    :over => error.conflict("This race is over.", code: "race_over")
    :wrong_round => error.conflict("That round isn't the one being played.", code: "wrong_round")
    :already_moved => error.conflict("Your move for this round is sealed.", code: "already_moved")
    :not_overdue => error.conflict("Your opponent's move isn't overdue.", code: "not_overdue")
  }
}

data NewMove is Json { helm: Move }

// `round` is none until both players have moved.
data MoveReply { race: RaceView, round: RoundView? }
MoveReply is Json { writes_null = true }

fn submit_move(
  caller: SignedIn<Text>,
  request: Request,
  id: Str,
  number: Int,
  new: NewMove,
) -> Response {
  database.write(request, caller, (state, tx) => {
    (found, boat) = access.own_race(state, tx.user_id, id)
    var race = found

    // A client that lost the reply may send its move again after the round has been sailed.
    is_repeat = state.rounds.get((id, number))?.moves.of(boat) == new.helm
    if not is_repeat {
      sailed = race.submit(boat, number, new.helm, tx.now) catch refusal { fail error_for(refusal) }
      if sailed is some(round) { state.rounds.insert((id, number), round) }
      state.races.put(id, race)
    }

    report = state.rounds.get((id, number)).map(round => round_view(number, round))
    http.json_of(200, MoveReply { race: race_view(id, race, boat), round: report })
  })
}

fn show_round(caller: SignedIn<Text>, request: Request, id: Str, number: Int) -> RoundView {
  database.read(request, state => {
    _ = access.own_race(state, caller.id, id)
    round_view(number, error.found(state.rounds.get((id, number))))
  })
}

// Makes one change to the caller's own race, and replies with the race.
fn change_race(
  caller: SignedIn<Text>,
  request: Request,
  id: Str,
  change: fn(edit Duel, Color, Moment) fails Refusal,
) -> Response {
  database.write(request, caller, (state, tx) => {
    (found, boat) = access.own_race(state, tx.user_id, id)
    var race = found
    change(edit race, boat, tx.now) catch refusal { fail error_for(refusal) }
    state.races.put(id, race)
    http.json_of(200, race_view(id, race, boat))
  })
}

fn retire(caller: SignedIn<Text>, request: Request, id: Str) -> Response {
  change_race(caller, request, id, (race, boat, _) => race.retire(boat))
}

fn claim_win(caller: SignedIn<Text>, request: Request, id: Str) -> Response {
  change_race(caller, request, id, (race, boat, now) => race.claim_win(boat, now))
}
