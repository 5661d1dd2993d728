// What each route for races does, as a function of the stored data and the member who is asking.
// privacy.stet proves what these keep hidden, so put any new logic here and not in a handler.
import error
import json { Json }
import ./access
import ./duel { Duel, Outcome, Player, Refusal }
import ./pair { Color }
import ./race { Move, Scene, position_after }
import ./rulebook { foul_distance, mark_clearance }
import ./setup { Flaw, Setup, flaw_in }
import ./state { State }
import ./views { RaceView, RoundView, race_view, round_view }

// A round that's to be sailed again.
pub data Again is Json { race: Text, round: Int }

// Where a new race is to begin.
pub type Start = ordinary | set_up(Setup) | again(Again)

pub fn create(
  edit state: State,
  host: Player,
  id: Str,
  boat: Color,
  start: Start,
  now: Moment,
) -> RaceView {
  claim if fails { identical(state, old state) }
  claim if start is :set_up(setup) {
    succeeds == (flaw_in(setup.scene()) is none)
      and (fails or state.races.row(id)?.start == setup.scene())
  }

  // A copy begins where the round before ended, or else at the first race's own start.
  claim if start is :again(again) {
    (first, rounds) = ((old state).races.row(again.race), (old state).rounds)
    can_read =
      first?.boat_of(host.id) is not none and rounds.row((again.race, again.round)) is not none
    succeeds == can_read
      and (fails or {
        began = if rounds.row((again.race, again.round - 1)) is some(last) {
          position_after(last.seconds, last.moves)
        } else {
          first?.start else Scene.starting()
        }

        state.races.row(id)?.start == began and result.rounds_sailed == again.round - 1
      })
  }

  // The new race has nothing else of any other, and no other is changed.
  claim if succeeds {
    state.races.row(id) == Duel(host, boat, now, state.races.row(id)?.start)
  }

  claim state.races.differs_only_at(old state.races, id)
    and identical(state.rounds, old state.rounds)

  claim if start is :ordinary { succeeds and state.races.row(id)?.start is none }

  scene: Scene? = match start {
    :ordinary => none
    :set_up(setup) => fair_scene(setup)
    :again(again) => access.own_position(state, host.id, again.race, again.round)
  }

  race = Duel(host, boat, now, scene)
  state.races.insert(id, race)
  race_view(id, race, boat)
}

fn fair_scene(setup: Setup) -> Scene {
  scene = setup.scene()
  if flaw_in(scene) is some(flaw) { fail error_for_flaw(flaw) }
  scene
}

fn error_for_flaw(flaw: Flaw) -> error.Error {
  match flaw {
    :too_close =>
      error.conflict("Move the boats at least {foul_distance} cm apart.", code: "too_close")
    :on_mark => error.conflict(
      "A boat is touching the mark. Move her at least {mark_clearance} cm from it.",
      code: "on_mark",
    )
    :already_finished => error.conflict(
      "A boat that has rounded is already at or past the line. Move her north of line_y, or move the line south.",
      code: "already_finished",
    )
    :no_right_of_way => error.conflict(
      "None of rules 1 to 5 says who keeps clear. Change a boat's place, heading or tack.",
      code: "no_right_of_way",
    )
    :no_escape => error.conflict(
      "The boat keeping clear can't avoid a penalty in round 1. Move the boats further apart, slow them, or change a heading.",
      code: "no_escape",
    )
    :no_escape_from_mark => error.conflict(
      "The boat with right of way can't avoid a penalty in round 1. Move her further from the mark, slow her, or change her heading.",
      code: "no_escape",
    )
    :no_escape_for_both => error.conflict(
      "Whatever both boats do, one of them gets a penalty in round 1. Move them further from each other or from the mark, slow them, or change a heading.",
      code: "no_escape",
    )
  }
}

pub fn join(edit state: State, guest: Player, id: Str) -> RaceView {
  var race = access.race_to_join(state, guest.id, id)
  boat = race.join(guest)
  state.races.put(id, race)
  race_view(id, race, boat)
}

pub fn show(state: State, member_id: Str, id: Str) -> RaceView {
  (race, boat) = access.own_race(state, member_id, id)
  race_view(id, race, boat)
}

pub type PageSize = Int where 1 <= it <= 200

pub data RaceList { races: List<RaceView>, next: Text? }
pub RaceList is Json { writes_null = true }

pub fn list(state: State, member_id: Str, from: Str, limit: PageSize) -> RaceList {
  // Each race that's listed is the member's own, as their own boat sees it.
  claim every view in result.races {
    state.races.row(view.id) is some(race)
      and race.seats.of(view.you) is :taken(player)
      and player.id == member_id
      and view.your_move == race.sealed_move(view.you)
  }

  newest_first = state.races.all_by(it => it.player).under(member_id).reversed()
  page = newest_first.page<(Text, Duel, Color)>(
    from,
    limit,
    (id, race) => (id, race, try race.boat_of(member_id)),
  )
  races = page.items.map(((id, race, boat)) => race_view(id, state.resumed(id, race), boat))
  RaceList { races, next: page.next }
}

pub fn leave(edit state: State, member_id: Str, id: Str) {
  _ = access.own_race(state, member_id, id)
  state.leave_race(id, member_id)
}

fn error_for(refusal: Refusal) -> error.Error {
  match refusal {
    :not_started => error.conflict("Nobody has joined this race yet.", code: "not_started")
    :over => error.conflict("This race is over.", code: "race_over")
    :wrong_round => error.conflict("That round isn't the one being played.", code: "wrong_round")
    :already_moved => error.conflict("Your move for this round is sealed.", code: "already_moved")
    :not_overdue => error.conflict("Your opponent's move isn't overdue.", code: "not_overdue")
  }
}

// `round` is none until both players have moved.
pub data MoveReply { race: RaceView, round: RoundView? }
pub MoveReply is Json { writes_null = true }

pub fn submit_move(
  edit state: State,
  member_id: Str,
  id: Str,
  number: Int,
  move: Move,
  now: Moment,
) -> MoveReply {
  (found, boat) = access.own_race(state, member_id, id)
  var race = found

  // A client that lost the reply may send its move again after the round has been sailed.
  is_repeat = state.rounds.get((id, number))?.moves.of(boat) == move
  if not is_repeat {
    sailed = race.submit(boat, number, move, now) catch refusal { fail error_for(refusal) }
    if sailed is some(round) { state.rounds.insert((id, number), round) }
    state.races.put(id, race)
  }

  report = state.rounds.get((id, number)).map(round => round_view(number, round))
  MoveReply { race: race_view(id, race, boat), round: report }
}

pub fn show_round(state: State, member_id: Str, id: Str, number: Int) -> RoundView {
  _ = access.own_race(state, member_id, id)
  round_view(number, error.found(state.rounds.get((id, number))))
}

// Makes one change to the member's own race, and returns the race.
fn change_race(
  edit state: State,
  member_id: Str,
  id: Str,
  change: fn(edit Duel, Color) fails Refusal,
) -> RaceView {
  (found, boat) = access.own_race(state, member_id, id)
  var race = found
  change(edit race, boat) catch refusal { fail error_for(refusal) }
  state.races.put(id, race)
  race_view(id, race, boat)
}

pub fn retire(edit state: State, member_id: Str, id: Str) -> RaceView {
  claim if (old state).races.row(id) is some(race)
      and race.boat_of(member_id) is some(boat)
      and race.status() is :racing {
    succeeds and state.races.row(id)?.outcome == Outcome { winner: boat.other(), by: :retirement }
  }

  change_race(edit state, member_id, id, (race, boat) => race.retire(boat))
}

pub fn claim_win(edit state: State, member_id: Str, id: Str, now: Moment) -> RaceView {
  claim if (old state).races.row(id) is some(race)
      and race.boat_of(member_id) is some(boat)
      and race.status() is :racing {
    if race.has_moved(boat) and race.claimable_at() is some(due) and now >= due {
      succeeds and state.races.row(id)?.outcome == Outcome { winner: boat, by: :no_move }
    } else {
      fails
    }
  }

  change_race(edit state, member_id, id, (race, boat) => race.claim_win(boat, now))
}
