// A race as its two players take part in it.
part changes

import json { Json }
import server/store
import ./pair { Color, Pair }
import ./race { Finish, Move, Scene, losses_after, sail_round }
import ./umpire { round_of }

pub data Player { id: Text, name: Text }

// A boat is `open` until someone joins, and `vacated` once her player has left.
pub type Seat = open | taken(Player) | vacated

pub fn Seat.is_held_by(self, member_id: Str) -> Bool {
  self is :taken(player) and player.id == member_id
}

pub fn Seat.name(self) -> Text? {
  if self is :taken(player) { player.name } else { none }
}

pub type Ending = finished | dead_heat | out_of_time | retirement | no_move
pub Ending is Json

pub data Outcome { winner: Color?, by: Ending }

fn outcome_of(finish: Finish) -> Outcome {
  match finish {
    :won(winner) => Outcome { winner, by: :finished }
    :dead_heat => Outcome { winner: none, by: :dead_heat }
    :out_of_time => Outcome { winner: none, by: :out_of_time }
  }
}

// The first move to arrive in a round, which waits for the second.
data Sealed { boat: Color, move: Move, at: Moment }

// How long a player has to answer a sealed move, before their opponent may claim the race.
const time_to_move = 24h * 7

pub type Duel {
  pub readonly created: Moment,
  pub readonly seats: Pair<Seat>,
  pub readonly scene: Scene,
  pub readonly outcome: Outcome? = none,
  sealed: Sealed? = none,

  // This is false in a race that was saved before the umpire tracked protection.
  pub readonly tracks_protection: Bool = false,

  // The scene that it began with, or none for an ordinary race.
  pub readonly start: Scene? = none,
}

pub Duel is store.Row, Equal

pub fn Duel.new(host: Player, boat: Color, now: Moment, take start: Scene? = none) -> Duel {
  seats = Pair.by(color => if color == boat { Seat.taken(host) } else { :open })
  Duel { created: now, seats, scene: start else Scene.starting(), tracks_protection: true, start }
}

pub fn Duel.open_boat(self) -> Color? { @seats.only(seat => seat is :open) }

pub type Status = waiting | racing | over
pub Status is Json

pub fn Duel.status(self) -> Status {
  claim (result is :over) == (@outcome is not none)
  claim (result is :waiting)
    == (@outcome is none and (@seats.red is :open) != (@seats.blue is :open))

  if @outcome is not none { return :over }
  if @open_boat() is none { :racing } else { :waiting }
}

// Gives `guest` the boat that's open, and returns it.
pub fn Duel.join(edit self, guest: Player) -> Color {
  require @boat_of(guest.id) is none

  boat = @open_boat() else panic("the caller has found an open boat")
  @seats.of(boat) = :taken(guest)
  boat
}

// Returns the boat that this member sails, or none if they aren't in the race.
pub fn Duel.boat_of(self, member_id: Str) -> Color? {
  claim if result is some(boat) { @seats.of(boat).is_held_by(member_id) }
  claim (result is none) == (@seats.red.is_held_by(member_id) == @seats.blue.is_held_by(member_id))

  @seats.only(seat => seat.is_held_by(member_id))
}

pub fn Duel.rounds_sailed(self) -> Int { round_of(@scene.second) }

pub fn Duel.has_moved(self, boat: Color) -> Bool { @sealed?.boat == boat }

// Only this boat's own player may be shown the result.
pub fn Duel.sealed_move(self, boat: Color) -> Move? {
  if @has_moved(boat) { @sealed?.move } else { none }
}

// A round that has been sailed. It doesn't record which move came first.
pub data Round { moves: Pair<Move>, seconds: List<Scene> }

// `last` is the latest round of this race.
pub fn Duel.recall_protection(edit self, last: Round) {
  @scene.losses = losses_after(last.seconds, last.moves)
  @tracks_protection = true
}

pub type Refusal = not_started | over | wrong_round | already_moved | not_overdue

// Seals `boat`'s move for round `number`. If it's the second move, this sails the round and returns
// it. Sending the sealed move again changes nothing.
pub fn Duel.submit(edit self, boat: Color, number: Int, move: Move, now: Moment) -> Round? {
  // A sealed move is never replaced, and is the one that's sailed.
  claim if fails { self == old self }
  claim every color: Color {
    if (old self).sealed_move(color) is some(sealed) and succeeds {
      if result is some(round) {
        round.moves.of(color) == sealed
      } else {
        @sealed_move(color) == sealed
      }
    }
  }

  // Any other move for the round being played is taken, however late it is.
  claim succeeds
    == ((old self).status() is :racing
      and number == (old @scene.second).ceil_div(4) + 1
      and not (old @sealed is some(first) and first.boat == boat and first.move != move))

  // The first move starts the opponent's week, and repeating it doesn't start that again.
  claim if succeeds and result is none {
    old @sealed?.boat != boat.other()
      and self == Duel { ..old self, sealed: old @sealed else Sealed { boat, move, at: now } }
  }

  // The second sails the round, and the result is whatever happened on the water.
  claim if succeeds and result is some(round) {
    old @sealed?.boat == boat.other()
      and round.moves.of(boat) == move
      and round.seconds == sail_round(old @scene, round.moves)
      and round.seconds.last() == @scene
      and @seats == old @seats
      and @sealed is none
      and match @scene.finish() {
        none => @outcome is none
        some(:won(winner)) => @outcome == Outcome { winner, by: :finished }
        some(:dead_heat) => @outcome == Outcome { winner: none, by: :dead_heat }
        some(:out_of_time) => @outcome == Outcome { winner: none, by: :out_of_time }
      }
  }

  @check_racing()
  if number != @rounds_sailed() + 1 { fail Refusal.wrong_round }

  first = @sealed else {
    @sealed = Sealed { boat, move, at: now }
    return none
  }

  if first.boat == boat {
    if first.move != move { fail Refusal.already_moved }
    return none
  }

  moves = Pair.by(color => if color == boat { move } else { first.move })
  seconds = sail_round(@scene, moves)
  @scene = seconds[seconds.size - 1]
  @outcome = @scene.finish().map(outcome_of)
  @sealed = none
  Round { moves, seconds }
}

fn Duel.check_racing(self) {
  match @status() {
    :waiting => fail Refusal.not_started
    :racing => {}
    :over => fail Refusal.over
  }
}

// A move that's still sealed is dropped, and never shown.
fn Duel.award(edit self, winner: Color, by: Ending) {
  @outcome = Outcome { winner, by }
  @sealed = none
}

// This race, ended off the water with nothing else changed.
spec fn Duel.given_to(self, winner: Color, by: Ending) -> Duel {
  Duel { ..self, outcome: Outcome { winner, by }, sealed: none }
}

pub fn Duel.retire(edit self, boat: Color) {
  claim succeeds == ((old self).status() is :racing)
  claim self == if succeeds { (old self).given_to(boat.other(), :retirement) } else { old self }

  @check_racing()
  @award(boat.other(), :retirement)
}

// When the player who has moved may claim the race, if the other still hasn't.
pub fn Duel.claimable_at(self) -> Moment? {
  claim if @sealed is some(first) { result == first.at + 168h } else { result is none }

  (try @sealed).at + time_to_move
}

pub fn Duel.claim_win(edit self, boat: Color, now: Moment) {
  claim succeeds
    == ((old self).status() is :racing
      and old @sealed is some(first)
      and first.boat == boat
      and now >= first.at + 168h)
  claim self == if succeeds { (old self).given_to(boat, :no_move) } else { old self }

  @check_racing()
  is_overdue = @claimable_at() is some(deadline) and now >= deadline
  if not (@has_moved(boat) and is_overdue) { fail Refusal.not_overdue }
  @award(boat, :no_move)
}

// Leaving a race that's under way retires from it.
pub fn Duel.leave(edit self, boat: Color) {
  claim @seats.of(boat) is :vacated and @seats.of(boat.other()) == (old @seats).of(boat.other())
  claim self
    == if (old self).status() is :racing {
      Duel { ..(old self).given_to(boat.other(), :retirement), seats: @seats }
    } else {
      Duel { ..old self, seats: @seats }
    }

  if @status() is :racing { @award(boat.other(), :retirement) }
  @seats.of(boat) = :vacated
}

pub fn Duel.is_deserted(self) -> Bool {
  @seats.red is not :taken(_) and @seats.blue is not :taken(_)
}

// Take two races with the boats in the same places, whoever is sailing them. Send both the same
// moves, in opposite orders and at any times. They get the same round, and the same result.
pub fn ignores_names_and_order(
  edit one: Duel,
  edit other: Duel,
  moves: Pair<Move>,
  times: [Moment; 4],
) -> Bool {
  claim succeeds and result

  are_ready = one.status() is :racing
    and one.sealed is none
    and other.status() is :racing
    and other.sealed is none
  if not are_ready or one.scene != other.scene { return true }

  number = one.rounds_sailed() + 1
  _ = one.submit(:red, number, moves.red, times[0])
  red_first = one.submit(:blue, number, moves.blue, times[1])
  _ = other.submit(:blue, number, moves.blue, times[2])
  blue_first = other.submit(:red, number, moves.red, times[3])
  red_first is not none
    and red_first == blue_first
    and one.scene == other.scene
    and one.outcome == other.outcome
}
