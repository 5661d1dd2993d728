// The routes for races. Each handler only passes its caller and its inputs to actions.stet.
import codec
import error
import json { Json }
import server/http { Created, Reply, Request, Response, SignedIn }
import server/rules
import server/verbs { Verbs }
import ./actions { Again, PageSize, RaceList, Start }
import ./drills { Drill }
import ./duel { Player }
import ./pair { Color }
import ./race { Move }
import ./setup { Setup }
import ./state { database }
import ./views { RaceView, RoundView }

pub fn add_routes(edit router: http.Router<Text>) {
  router.read("GET /races", list)
  router.write("POST /races", create)
  router.read("GET /races/:id", show)
  router.write("DELETE /races/:id", leave)
  router.write("POST /races/:id/join", join)
  router.write("PUT /races/:id/rounds/:number/move", submit_move)
  router.read("GET /races/:id/rounds/:number", show_round)
  router.write("POST /races/:id/retire", retire)
  router.write("POST /races/:id/claim", claim_win)
}

fn name_of(caller: SignedIn<Text>) -> Text { error.found(database.members().get(caller.id)).name }

data NewRace is Json {
  boat: Color,
  setup: Setup? = none,
  drill: Drill? = none,
  again: Again? = none,
}
  where [setup is not none, drill is not none, again is not none].count(is_given => is_given) <= 1,
    "takes at most one of setup, drill and again"

fn NewRace.start(self) -> Start {
  if @again is some(again) { return :again(again) }
  if (@setup else @drill?.setup()) is some(setup) { :set_up(setup) } else { :ordinary }
}

fn create(caller: SignedIn<Text>, request: Request, new: NewRace) -> Response {
  name = name_of(caller)
  id = codec.hex(Random.bytes(16))  // The id is the invitation, so it mustn't be guessable.
  database.write(request, caller, (state, tx) => {
    host = Player { id: tx.user_id, name }
    Created(actions.create(edit state, host, id, new.boat, new.start(), tx.now)).respond()
  })
}

fn join(caller: SignedIn<Text>, request: Request, id: Str) -> Response {
  name = name_of(caller)
  database.write(request, caller, (state, tx) => {
    http.json_of(200, actions.join(edit state, Player { id: tx.user_id, name }, id))
  })
}

fn show(caller: SignedIn<Text>, request: Request, id: Str) -> RaceView {
  database.read(request, state => actions.show(state, caller.id, id))
}

data Wanted is http.Query { from: Text = "", limit: PageSize = 50 }

fn list(caller: SignedIn<Text>, request: Request, wanted: Wanted) -> RaceList {
  database.read(request, state => actions.list(state, caller.id, wanted.from, wanted.limit))
}

fn leave(caller: SignedIn<Text>, request: Request, id: Str) -> Response {
  database.write(request, caller, (state, tx) => {
    actions.leave(edit state, tx.user_id, id)
    http.empty(204)
  })
}

data NewMove is Json { helm: Move }

fn submit_move(
  caller: SignedIn<Text>,
  request: Request,
  id: Str,
  number: Int,
  new: NewMove,
) -> Response {
  // A move is safe to repeat as it is, and a key would keep a copy of the round's report.
  database.write(request, rules.caller(caller).ignore_idempotency_key(), (state, tx) => {
    http.json_of(200, actions.submit_move(edit state, tx.user_id, id, number, new.helm, tx.now))
  })
}

fn show_round(caller: SignedIn<Text>, request: Request, id: Str, number: Int) -> RoundView {
  database.read(request, state => actions.show_round(state, caller.id, id, number))
}

fn retire(caller: SignedIn<Text>, request: Request, id: Str) -> Response {
  database.write(request, caller, (state, tx) => {
    http.json_of(200, actions.retire(edit state, tx.user_id, id))
  })
}

fn claim_win(caller: SignedIn<Text>, request: Request, id: Str) -> Response {
  database.write(request, caller, (state, tx) => {
    http.json_of(200, actions.claim_win(edit state, tx.user_id, id, tx.now))
  })
}
