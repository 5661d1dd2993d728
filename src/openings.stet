part of race

// The proofs that fair_starts.stet needs about round 1 of a set-up:
// - A boat with right of way can always avoid a penalty by easing, if she's outside the zone. So a
//   set-up only has to be searched for her escape if she's in it.
// - The search in way_through.stet overlooks no pair of moves, and a way that it finds can be
//   sailed.

// An easing boat's speed halves each second, so she never drifts as far as her first speed.
spec fn has_drifted_from(start: Boat, her: Boat) -> Bool {
  left = start.speed - her.speed
  her.speed >= 0 and (her.at.x - start.at.x).abs() <= left and (her.at.y - start.at.y).abs() <= left
}

proof fn easing_only_drifts(start: Boat, her: Boat, power: Int) {
  require has_drifted_from(start, her)
  claim has_drifted_from(start, her.sailed(:ease, power))
}

proof fn the_mark_is_too_far_to_drift_to(start: Boat, her: Boat) {
  require has_drifted_from(start, her), start.speed <= 240, not terms.is_in_zone(start)
  claim not terms.is_near_mark(150, her)

  // Outside the zone, she's over 6 m from the mark along one axis or the other.
  (x, y) = (start.at.x, start.at.y - 5_000)
  prove x.abs() > 600 or x * x <= 360_000
  prove y.abs() > 600 or y * y <= 360_000
}

pub proof fn an_easing_boat_is_spared(start: Scene, boat: Color, moves: Pair<Move>, at: Int) {
  require start.is_opening() returns _, start.is_opening(), start.rights.duty.boat != boat
  require 0 <= start.boats.of(boat).speed <= 240, not terms.is_in_zone(start.boats.of(boat))
  require moves.of(boat) == [:ease; 4]
  require sail_round(start, moves) returns _, 0 <= at < sail_round(start, moves).size
  claim {
    scene = sail_round(start, moves)[at]
    scene.foul?.boat != boat
      and not scene.hit_mark.of(boat)
      and scene.spares_until(boat, 4)
      and has_drifted_from(start.boats.of(boat), scene.boats.of(boat))
  }

  seconds = sail_round(start, moves)
  before = if at == 0 { start } else { seconds[at - 1] }
  if at > 0 { an_easing_boat_is_spared(start, boat, moves, at - 1) }
  a_round_counts_seconds(start, moves, at)
  prove seconds[at] == before.next_in(moves, at)
  a_steady_boat_stays_spared(before, helms_at(moves, at), steering(moves)[at + 1..], boat, 4)
  easing_only_drifts(
    start.boats.of(boat),
    before.boats.of(boat),
    power(before.boats, before.penalty_seconds, boat),
  )
  the_mark_is_too_far_to_drift_to(start.boats.of(boat), seconds[at].boats.of(boat))
}

spec fn Scene.has_no_penalty(self) -> Bool {
  @foul is none and not @hit_mark.red and not @hit_mark.blue
}

// If these moves earn no penalty, the search finds a way on from each of their seconds.
proof fn a_way_is_found_from(start: Scene, moves: Pair<Move>, replay: Replay, at: Int) {
  require start.second == 0,
    sail_round(start, moves) returns _,
    0 <= at <= sail_round(start, moves).size
  require every scene in sail_round(start, moves) { scene.has_no_penalty() }
  require not replay.has_foul, has_way_through(replay, 4 - at) returns _
  require if at == 0 {
    replay == start.as_replay()
  } else {
    shows(replay, sail_round(start, moves)[at - 1])
  }

  claim has_way_through(replay, 4 - at)
  decreases 4 - at

  seconds = sail_round(start, moves)
  if at > 0 { a_round_counts_seconds(start, moves, at - 1) }
  if at == seconds.size or has_way_through(replay, 4 - at) { return }

  before = if at == 0 { start } else { seconds[at - 1] }
  prove seconds[at] == before.next_in(moves, at) and seconds[at].has_no_penalty()
  prove not replay.has_ended
  helms = helms_at(moves, at)
  prove all_helms.has(helms)
  prove leads_through(replay, helms, 4 - at) returns _
  prove not leads_through(replay, helms, 4 - at)
  prove replay.next(helms) returns _
  a_replay_keeps_pace(replay, before, moves, at)
  a_way_is_found_from(start, moves, replay.next(helms_at(moves, at)), at + 1)
}

// The search for a way through overlooks no pair of moves.
pub proof fn no_way_through_is_overlooked(start: Scene, moves: Pair<Move>) {
  require start.second == 0, start.has_way_through() returns _, sail_round(start, moves) returns _
  claim start.has_way_through()
    or sail_round(start, moves).any(scene => not scene.penalties().is_empty())

  if every scene in sail_round(start, moves) { scene.has_no_penalty() } {
    a_way_is_found_from(start, moves, start.as_replay(), 0)
  }
}

// Where the search finds a way through, the game itself can be sailed along it with no penalty,
// until round 1 or the race ends.
pub fn sails_the_way_that_is_found(start: Scene, later: [Pair<Helm>]) -> Bool {
  claim result

  if start.second != 0 or not start.has_way_through() { return true }

  var scene = start, replay = start.as_replay()
  for at in 0..4 {
    invariant scene.second == at and not replay.has_foul and has_way_through(replay, 4 - at)
    invariant replay == Replay { ..scene.as_replay(), has_ended: replay.has_ended }
    invariant not replay.has_ended or scene.finish() is not none

    if scene.finish() is not none { break }

    helms = all_helms.first_where(it => leads_through(replay, it, 4 - at)) else return false
    (scene, replay) = (scene.next(helms, later), replay.next(helms))
    if not scene.penalties().is_empty() { return false }
  }

  true
}
