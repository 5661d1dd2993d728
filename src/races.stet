// The routes for races.
import codec
import error
import json { Json }
import server/http { Created, Reply, Request, Response, SignedIn }
import server/verbs { Verbs }
import ./duel { Duel, Player }
import ./pair { Color }
import ./state { database }

pub fn add_routes(edit router: http.Router<Text>) { router.write("POST /races", create) }

fn player_for(caller: SignedIn<Text>) -> Player {
  member = error.found(database.members().get(caller.id))
  Player { id: member.id, name: member.name }
}

data NewRace is Json { boat: Color }
data CreatedRace is Json { id: Text, you: Color }

fn create(caller: SignedIn<Text>, request: Request, new: NewRace) -> Response {
  host = player_for(caller)
  id = codec.hex(Random.bytes(16))  // The id is the invitation, so it mustn't be guessable.
  database.write(request, caller, (state, tx) => {
    state.races.insert(id, Duel(host, new.boat, tx.now))
    Created(CreatedRace { id, you: new.boat }).respond()
  })
}
