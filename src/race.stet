// A race on the water. Each second follows from the one before and the two boats' moves alone.
part fault, finish, late_turns, old_scenes, times, way_through

// These have the proofs.
part fairness, foresight, openings, restarts, round_lemmas, rulings, symmetry, timekeeping

import server/store
import ./boat { Boat, Helm }
import ./course { mark, starting_boats }
import ./geometry { Point }
import ./movement { finishers, have_met, mark_hits, owed_after, power, roundings_after, sail }
import ./pair { Color, Pair }
import ./replay { Replay, clear_without_turn, culprit, without_turn_by }
import ./right_of_way { Duty, Zone, are_overlapped, duty_for, zone_after }
import ./rulebook { Rule, max_rounds, response_seconds }
import ./terms { is_nearer_than }
import ./umpire { LateTurn, Rights, are_too_close, round_of, round_seconds }

// A helm for each second of a round.
pub type Move = [Helm; round_seconds]

// The race at the end of one second, with what the umpire called in that second.
pub data Scene {
  second: Int,
  boats: Pair<Boat>,
  unturned: Pair<Replay?>,  // for each boat that has turned in this round
  roundings: Pair<Int>,
  penalty_seconds: Pair<Int>,  // still to be served
  rights: Rights,
  losses: Losses = Losses {},  // one of the records that `times()` reads
  foul: Foul?,
  hit_mark: Pair<Bool>,
  line_y: Int = 0,  // where this race finishes
}

pub fn Scene.starting(
  boats: Pair<Boat> = starting_boats,
  roundings: Pair<Int> = Pair { red: 0, blue: 0 },
  line_y: Int = course.line_y,
) -> Scene {
  Scene {
    second: 0,
    boats,
    unturned: Pair { red: none, blue: none },
    roundings,
    penalty_seconds: Pair.by(_ => 0),
    rights: Rights.at_start(boats),
    foul: none,
    hit_mark: Pair.by(_ => false),
    line_y,
  }
}

// Whether nothing has happened yet, as at an ordinary start or a set-up.
pub fn Scene.is_opening(self) -> Bool { self == Scene.starting(@boats, @roundings, @line_y) }

pub fn Scene.is_in_shadow(self, color: Color) -> Bool {
  @boats.of(color).is_in_shadow_of(@boats.of(color.other()))
}

// A replay that parts from the race here.
fn Scene.as_replay(self) -> Replay {
  Replay {
    boats: @boats,
    penalty_seconds: @penalty_seconds,
    roundings: @roundings,
    line_y: @line_y,
    has_foul: false,
  }
}

// Returns `boat`'s replay a second later. It parts from the race at her first turn of the round.
fn Scene.next_unturned(self, boat: Color, helms: Pair<Helm>) -> Replay? {
  held = without_turn_by(boat, helms)
  is_new_round = round_of(@second + 1) > round_of(@second)
  if not is_new_round and @unturned.of(boat) is some(replay) { return replay.next(held) }
  if helms.of(boat).points == 0 { none } else { @as_replay().next(held) }
}

// `later` has the helms for the seconds after this one. They move no boat yet, but those that are
// in this round count in judging a turn.
pub fn Scene.next(self, helms: Pair<Helm>, later: [Pair<Helm>]) -> Scene {
  second = @second + 1
  boats = sail(@boats, @penalty_seconds, helms)
  straight = Pair.by(color => helms.of(color).without_turn())
  rights =
    @rights.after(second, @boats, boats, if_straight: sail(@boats, @penalty_seconds, straight))
  var scene = Scene {
    ..self,
    second,
    boats,
    unturned: Pair.by(color => @next_unturned(color, helms)),
    roundings: roundings_after(@roundings, @boats, boats),
    rights,
    losses: @losses.after(second, rights, helms),
    foul: none,
    hit_mark: mark_hits(@boats, boats),
  }

  if have_met(@boats, boats) { scene.foul = scene.ruling(later) }
  scene.penalty_seconds = owed_after(@penalty_seconds, scene.foul?.boat, scene.hit_mark)
  if scene.find_late_turn() is some(late) { scene.rights.late_turn = late }
  scene
}

// `boat` broke `rule` at `second`, when the boats were as in `boats`.
pub data Penalty { boat: Color, rule: Rule, second: Int, boats: Pair<Boat> }

// The penalties that were given in this second.
pub fn Scene.penalties(self) -> List<Penalty> {
  var found = List<Penalty>()
  if @foul is some(foul) { found.push(@penalty(foul.boat, foul.rule)) }
  if @hit_mark.red { found.push(@penalty(:red, :touching_mark)) }
  if @hit_mark.blue { found.push(@penalty(:blue, :touching_mark)) }
  found
}

fn Scene.penalty(self, boat: Color, rule: Rule) -> Penalty {
  Penalty { boat, rule, second: @second, boats: @boats }
}

fn helms_at(moves: Pair<Move>, at: Int) -> Pair<Helm> { Pair.by(color => moves.of(color)[at]) }

// Both boats' helms, for each second of a round.
fn steering(moves: Pair<Move>) -> List<Pair<Helm>> {
  List.filled_by(round_seconds, at => helms_at(moves, at))
}

// Sails the second of a round that has this index.
fn Scene.next_in(self, moves: Pair<Move>, at: Int) -> Scene {
  @next(helms_at(moves, at), steering(moves)[at + 1..])
}

// The position at the end of a round, for another race to take up. It leaves out the last second's
// calls, and the replays, which tell of the moves.
pub fn position_after(seconds: [Scene], moves: Pair<Move>) -> Scene {
  claim result.unturned.red is none
    and result.unturned.blue is none
    and result.penalties().is_empty()

  Scene {
    ..seconds[seconds.size - 1],
    unturned: Pair { red: none, blue: none },
    losses: losses_after(seconds, moves),
    foul: none,
    hit_mark: Pair { red: false, blue: false },
  }
}

// Returns each second of the round that follows `start`. It's cut short if the race ends.
pub fn sail_round(start: Scene, moves: Pair<Move>) -> List<Scene> {
  claim 1 <= result.size <= round_seconds
  claim start.next_in(moves, 0) returns _ and result[0] == start.next_in(moves, 0)
  claim every at in 1..result.size {
    result[at - 1].finish() is none
      and result[at - 1].next_in(moves, at) returns _
      and result[at] == result[at - 1].next_in(moves, at)
  }

  claim result.size == round_seconds or result[result.size - 1].finish() is not none

  var seconds: List<Scene> = [start.next_in(moves, 0)]
  for at in 1..round_seconds {
    if seconds[at - 1].finish() is not none { break }
    seconds.push(seconds[at - 1].next_in(moves, at))
  }

  seconds
}
