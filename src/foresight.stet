part of race

// The proof that the later foul which the umpire finds in a boat's replay is the one that the game
// itself would have had. `steered` is a round as it was sailed, and `steady` is that round with the
// boat's turns left out.

// The index of this move's first turn, or 4 if it has none.
spec fn first_turn(move: Move) -> Int { move.find_where(helm => terms.is_turn(helm)) else 4 }

// The second of the first foul, from index `from` on.
spec fn first_foul(seconds: [Scene], from: Int) -> Int? {
  require from >= 0
  claim (result is none) == every at in from..seconds.size { seconds[at].foul is none }
  decreases max(seconds.size - from, 0)

  if from >= seconds.size { return none }
  if seconds[from].foul is none { first_foul(seconds, from + 1) } else { seconds[from].second }
}

spec fn Scene.has_kept_right_of_way(self, boat: Color, start: Scene) -> Bool {
  @rights.duty.boat != boat and @rights.since <= start.second
}

proof fn steadied_helms(moves: Pair<Move>, boat: Color, at: Int) {
  require 0 <= at < 4
  claim helms_at(steadied(moves, boat), at) == without_turn_by(boat, helms_at(moves, at))
}

// Later helms don't matter without a foul, or while the boat that has had right of way all round
// hasn't turned, since the other has no time that her own turn could cost her.
proof fn a_steady_second_ignores_later_helms(
  scene: Scene,
  boat: Color,
  helms: Pair<Helm>,
  one: [Pair<Helm>],
  other: [Pair<Helm>],
) {
  require scene.has_sound_dates()
  claim {
    next = scene.next(helms, one)
    is_steady = next.rights.duty.boat != boat
      and terms.round_end(next.rights.since) < next.second
      and next.unturned.of(boat) is none
      and (next.unturned.of(boat.other()) is none
        or next.losses.lost_at.of(boat.other()).is_empty())
    if is_steady or scene.next(helms, other).foul is none { next == scene.next(helms, other) }
  }
}

// What a round's seconds owe to whether `boat` has turned in it.
proof fn a_round_tracks_her_turns(start: Scene, boat: Color, moves: Pair<Move>, at: Int) {
  require start.begins_round()
  require sail_round(start, moves) returns _, 0 <= at < sail_round(start, moves).size
  claim {
    scene = sail_round(start, moves)[at]
    has_changed_hands = scene.rights.since > start.second
    scene.has_sound_dates()
      and (at == 3 or scene.rights.late_turn == start.rights.late_turn)
      and if at < first_turn(moves.of(boat)) {
        scene.unturned.of(boat) is none
          and (scene.rights.duty.boat != boat or not has_changed_hands or scene.rights.was_gained)
      } else {
        has_changed_hands or scene.losses.lost_at.of(boat).is_empty()
      }
  }

  seconds = sail_round(start, moves)
  before = if at == 0 { start } else { seconds[at - 1] }
  if at > 0 { a_round_tracks_her_turns(start, boat, moves, at - 1) }
  a_round_counts_seconds(start, moves, at)
  prove seconds[at] == before.next_in(moves, at)
}

spec fn is_clean(seconds: [Scene]) -> Bool {
  every scene in seconds { scene.foul is none }
}

// While a boat keeps right of way, or if the steady round has no foul, the two rounds are alike
// until she turns. Her replay then follows the steady one.
proof fn a_replay_follows_the_steady_round(start: Scene, boat: Color, moves: Pair<Move>, at: Int) {
  require start.begins_round()
  require sail_round(start, moves) returns _, sail_round(start, steadied(moves, boat)) returns _
  require 0 <= at < sail_round(start, moves).size
  require sail_round(start, moves)[at].has_kept_right_of_way(boat, start)
    or is_clean(sail_round(start, steadied(moves, boat)))
  claim {
    (scene, steady) = (sail_round(start, moves)[at], sail_round(start, steadied(moves, boat)))
    turn = first_turn(moves.of(boat))
    if at < turn {
      scene.unturned.of(boat) is none and at < steady.size and scene == steady[at]
    } else {
      scene.unturned.of(boat) is some(replay)
        and if replay.has_foul {
          not is_clean(steady)
        } else {
          first_foul(steady, turn) == first_foul(steady, at + 1)
            and replay.seconds_since_end == max(at + 1 - steady.size, 0)
            and if at < steady.size { shows(replay, steady[at]) } else { replay.has_ended }
        }
    }
  }

  held = steadied(moves, boat)
  (steered, steady) = (sail_round(start, moves), sail_round(start, held))
  before = if at == 0 { start } else { steered[at - 1] }
  turn = first_turn(moves.of(boat))
  steadied_helms(moves, boat, at)
  a_round_counts_seconds(start, moves, at)
  prove steered[at] == before.next_in(moves, at)
  prove before.second == start.second + at
  prove is_clean(steady) or before.has_kept_right_of_way(boat, start)
  if at > 0 {
    a_round_tracks_her_turns(start, boat, moves, at - 1)
    a_replay_follows_the_steady_round(start, boat, moves, at - 1)
  }

  // She hasn't turned yet, so this second is the same in both rounds.
  if at < turn {
    prove helms_at(held, at) == helms_at(moves, at)
    prove steered[at].unturned.of(boat) is none
    prove at < steady.size
    a_round_tracks_her_turns(start, boat.other(), moves, at)
    prove steady[at] == before.next_in(held, at)
    a_steady_second_ignores_later_helms(
      before,
      boat,
      helms_at(moves, at),
      steering(moves)[at + 1..],
      steering(held)[at + 1..],
    )
    prove steered[at] == steady[at]
    return
  }

  fresh = before.as_replay()
  replay = if at == turn { fresh } else { before.unturned.of(boat) else fresh }
  prove steered[at].unturned.of(boat) == replay.next(helms_at(held, at))
  if replay.has_foul { return }

  // The steady round was cut short, so a boat has finished in it.
  if at >= steady.size {
    a_round_counts_seconds(start, held, steady.size - 1)
    prove replay.has_ended
    return
  }

  a_replay_keeps_pace(replay, if at == 0 { start } else { steady[at - 1] }, held, at)
}

// A replay that shows a second of the steady round goes on to find that round's next foul.
proof fn a_replay_sails_on(start: Scene, boat: Color, moves: Pair<Move>, replay: Replay, at: Int) {
  require start.begins_round(), sail_round(start, steadied(moves, boat)) returns _
  require 0 <= at < sail_round(start, steadied(moves, boat)).size
  require not replay.has_foul and shows(replay, sail_round(start, steadied(moves, boat))[at])
  claim replay.later_foul(boat, start.second + at + 1, steering(moves)[at + 1..])
    == first_foul(sail_round(start, steadied(moves, boat)), at + 1)
  decreases 4 - at

  held = steadied(moves, boat)
  steady = sail_round(start, held)
  a_round_counts_seconds(start, held, at)
  if at + 1 == steady.size { return }

  a_round_counts_seconds(start, held, at + 1)
  steadied_helms(moves, boat, at + 1)
  a_replay_keeps_pace(replay, steady[at], held, at + 1)
  next = replay.next(helms_at(held, at + 1))
  prove steering(moves)[at + 1..].first() == helms_at(moves, at + 1)
  if not next.has_foul { a_replay_sails_on(start, boat, moves, next, at + 1) }
}

// Suppose that `boat` has turned, and has had right of way all round or would have had no foul, and
// that her replay has had none yet. The later one that the umpire finds is the first that the
// steady round has from her first turn on, and is none just if that has none.
pub proof fn a_replay_foresees_the_first_foul(
  start: Scene,
  boat: Color,
  moves: Pair<Move>,
  at: Int,
) {
  require start.begins_round()
  require sail_round(start, moves) returns _, sail_round(start, steadied(moves, boat)) returns _
  require 0 <= at < sail_round(start, moves).size
  require sail_round(start, moves)[at].has_kept_right_of_way(boat, start)
    or is_clean(sail_round(start, steadied(moves, boat)))
  claim {
    scene = sail_round(start, moves)[at]
    if scene.unturned.of(boat) is some(replay) and not replay.has_foul {
      replay.later_foul(boat, scene.second, steering(moves)[at + 1..])
        == first_foul(sail_round(start, steadied(moves, boat)), first_turn(moves.of(boat)))
    }
  }

  a_round_counts_seconds(start, moves, at)
  a_replay_follows_the_steady_round(start, boat, moves, at)
  replay = sail_round(start, moves)[at].unturned.of(boat) else return
  if not replay.has_foul and at < sail_round(start, steadied(moves, boat)).size {
    a_replay_sails_on(start, boat, moves, replay, at)
  }
}

proof fn rule_8_needs_a_clear_round(start: Scene, boat: Color, moves: Pair<Move>, at: Int) {
  require start.begins_round(), at >= 0
  require sail_round(start, moves) returns _, sail_round(start, steadied(moves, boat)) returns _
  claim if sail_round(start, moves).get(at)?.breaks_rule_8(boat) == true {
    first_foul(sail_round(start, steadied(moves, boat)), first_turn(moves.of(boat))) is none
  }

  steered = sail_round(start, moves)
  if at >= steered.size or not steered[at].breaks_rule_8(boat) { return }
  a_round_counts_seconds(start, moves, at)
  before = if at == 0 { start } else { steered[at - 1] }
  prove steered[at] == before.next_in(moves, at)
  later = steering(moves)[at + 1..]
  each_foul_is_ruled_on(before, helms_at(moves, at), later)

  // No duty to keep clear is under rule 8, so she broke it with right of way.
  prove steered[at].rights.duty.rule is not :changing_course
  prove steered[at].has_kept_right_of_way(boat, start)

  // Rule 8 is only given where her replay has no foul, now or later.
  prove steered[at].is_caused_by(boat, later)
  a_replay_foresees_the_first_foul(start, boat, moves, at)
}

proof fn a_turn_into_a_steady_boat_is_blamed(
  start: Scene,
  boat: Color,
  moves: Pair<Move>,
  at: Int,
) {
  require start.begins_round(), first_turn(moves.of(boat)) == 4
  require sail_round(start, moves) returns _,
    sail_round(start, steadied(moves, boat.other())) returns _
  require every scene in sail_round(start, steadied(moves, boat.other())) { not scene.is_close() }
  require 0 <= at < sail_round(start, moves).size
  claim {
    scene = sail_round(start, moves)[at]
    scene.foul?.boat != boat or scene.rights.zone?.mark_room == boat.other()
  }

  (other, steered) = (boat.other(), sail_round(start, moves))
  (held, scene) = (steadied(moves, other), steered[at])
  steady = sail_round(start, held)
  prove every index in 0..steady.size { steady[index].foul is none } by {
    prove steady[index] == (if index == 0 { start } else { steady[index - 1] }).next_in(held, index)
  }

  // The other boat alone causes any foul.
  a_replay_follows_the_steady_round(start, other, moves, at)
  a_replay_foresees_the_first_foul(start, other, moves, at)
  if scene.foul is none { return }
  a_round_tracks_her_turns(start, boat, moves, at)
  prove scene.is_caused_only_by(other, steering(moves)[at + 1..])

  before = if at == 0 { start } else { steered[at - 1] }
  if at > 0 { a_round_tracks_her_turns(start, boat, moves, at - 1) }
  a_round_counts_seconds(start, moves, at)
  prove scene == before.next_in(moves, at)
}
