// Proves that a member can't see or steer someone else's race, or see their opponent's sealed move.
// Nothing calls this code. The list of races has its own claim, in actions.stet.
import error
import ./actions { Again, MoveReply }
import ./duel { Duel, Player, Round }
import ./pair { Color }
import ./race { Move }
import ./state { State }
import ./views { RaceView, RoundView }

// Every route that names a race, with its other inputs. Add a case for each new one.
pub type Ask =
  | show
  | show_round(Int)
  | join
  | submit_move(Int, Move)
  | retire
  | claim_win
  | leave
  | again(round: Int, new_id: Text, boat: Color)

type Answer = race(RaceView) | round(RoundView) | moved(MoveReply) | done | refused(error.Error)

fn act(edit state: State, member: Player, id: Str, ask: Ask, now: Moment) -> Answer {
  match ask {
    :show => :race(actions.show(state, member.id, id))
    :show_round(number) => :round(actions.show_round(state, member.id, id, number))
    :join => :race(actions.join(edit state, member, id))
    :submit_move(number, move) =>
      :moved(actions.submit_move(edit state, member.id, id, number, move, now))
    :retire => :race(actions.retire(edit state, member.id, id))
    :claim_win => :race(actions.claim_win(edit state, member.id, id, now))
    :leave => {
      actions.leave(edit state, member.id, id)
      :done
    }
    :again(round, new_id, boat) => :race(
      actions.create(edit state, member, new_id, boat, :again(Again { race: id, round }), now)
    )
  }
}

fn answer(edit state: State, member: Player, id: Str, ask: Ask, now: Moment) -> Answer {
  act(edit state, member, id, ask, now) catch refusal { :refused(refusal) }
}

// This doesn't call `boat_of`, or a slip there would change the rule along with the code.
fn is_outsider(member_id: Str, race: Duel) -> Bool {
  not (race.seats.red is :taken(red) and red.id == member_id)
    and not (race.seats.blue is :taken(blue) and blue.id == member_id)
}

fn has_open_boat(race: Duel) -> Bool { race.seats.red is :open or race.seats.blue is :open }

// Whatever an outsider asks of a race, they get the refusal that they'd get if it didn't exist, and
// nothing changes. The one exception is joining a race that has an open boat.
pub fn refuses_an_outsider(
  edit state: State,
  member: Player,
  id: Str,
  ask: Ask,
  now: Moment,
) -> ProofOnly<Bool> fails nothing {
  claim result

  race = state.races.get(id) else return proof_only(true)
  if not is_outsider(member.id, race) or (ask is :join and has_open_boat(race)) {
    return proof_only(true)
  }

  before = copy state
  var empty = State {}

  // allow(lost-edit): this is the second of the two runs that are compared
  (real, missing) =
    (answer(edit state, member, id, ask, now), answer(edit empty, member, id, ask, now))
  proof_only(real is :refused(_) and identical(real, missing) and identical(state, before))
}

// A member's request about one race gets the same answer, whatever becomes of another race.
pub fn ignores_other_races(
  edit state: State,
  member: Player,
  id: Str,
  ask: Ask,
  now: Moment,
  other_id: Str,
  other_race: Duel?,
  number: Int,
  other_round: Round?,
) -> ProofOnly<Bool> fails nothing {
  claim result

  if other_id == id { return proof_only(true) }

  var changed = copy state
  if other_race is some(race) {
    // allow(lost-edit): this is the second of the two runs that are compared
    changed.races.put(other_id, race)
  } else {
    changed.races.remove(other_id)
  }

  if other_round is some(round) {
    changed.rounds.put((other_id, number), round)
  } else {
    changed.rounds.remove((other_id, number))
  }

  (one, other) =
    (answer(edit state, member, id, ask, now), answer(edit changed, member, id, ask, now))
  proof_only(identical(one, other))
}

// Whichever move `boat` seals, her opponent gets the same answers, refusals included, to everything
// but the move that sails the round.
pub fn hides_a_sealed_move(
  edit one: State,
  id: Str,
  boat: Color,
  moves: [Move; 2],
  sealed_at: Moment,
  opponent: Player,
  ask: Ask,
  now: Moment,
) -> ProofOnly<Bool> fails nothing {
  claim result

  race = one.races.get(id) else return proof_only(true)
  number = race.rounds_sailed() + 1
  is_opponent = not (race.seats.of(boat) is :taken(player) and player.id == opponent.id)
  if not is_opponent or race.has_moved(:red) or race.has_moved(:blue) { return proof_only(true) }
  if ask is :submit_move(asked, _) and asked == number { return proof_only(true) }

  var first = race, second = race
  _ = first.submit(boat, number, moves[0], sealed_at) catch _ { return proof_only(true) }
  _ = second.submit(boat, number, moves[1], sealed_at) catch _ { return proof_only(false) }

  var other = copy one
  one.races.put(id, first)

  // allow(lost-edit): this is the second of the two runs that are compared
  other.races.put(id, second)
  (shown, otherwise) =
    (answer(edit one, opponent, id, ask, now), answer(edit other, opponent, id, ask, now))
  proof_only(identical(shown, otherwise))
}
