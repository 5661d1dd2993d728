// Who may do what. Handlers find a race only through these functions.
import error
import ./duel { Duel }
import ./pair { Color }
import ./race { Scene }
import ./state { State }
import ./umpire { round_of }

// Returns the race and the member's boat in it. Someone else's race gets 404, as if it didn't
// exist.
pub fn own_race(state: State, member_id: Str, id: Str) -> (Duel, Color) {
  claim succeeds == (state.races.row(id)?.boat_of(member_id) is not none)
  claim if succeeds { result.0.seats.of(result.1).is_held_by(member_id) }

  race = state.resumed(id, error.found(state.races.get(id)))
  (race, error.found(race.boat_of(member_id)))
}

// Returns the position in which a round began, if the member can read its report.
pub fn own_position(state: State, member_id: Str, id: Str, number: Int) -> Scene {
  _ = own_race(state, member_id, id)
  position = error.found(state.start_of_round(id, number))
  if round_of(position.second) + 1 != number { panic("a round is stored under its own number") }
  position
}

// Until its second boat is taken, a race is open to anyone who has been given its id.
pub fn race_to_join(state: State, member_id: Str, id: Str) -> Duel {
  claim if succeeds {
    result.status() is :waiting
      and result.open_boat() is not none
      and result.boat_of(member_id) is none
  }

  race = error.found(state.races.get(id))
  if race.boat_of(member_id) is not none {
    fail error.conflict("You're already in this race.", code: "already_in")
  }

  if race.status() is not :waiting { fail error.not_found() }
  race
}
