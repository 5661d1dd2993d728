part of race

// Terms and lemmas about a round and its replays, which several of the other proofs share. Those
// about times to respond are in timekeeping.stet.

spec fn Scene.is_close(self) -> Bool { is_nearer_than(400, @boats.red.at, @boats.blue.at) }

fn Scene.breaks_rule_8(self, boat: Color) -> Bool {
  @foul is some(foul) and foul.boat == boat and foul.rule is :changing_course
}

fn Scene.begins_round(self) -> Bool {
  @second % 4 == 0 and 0 <= @second < 160 and @has_sound_dates()
}

// This helm with any turn left out. The umpire has its own `Helm.without_turn`.
fn steadied_helm(helm: Helm) -> Helm {
  if helm is :ease { helm } else { :straight }
}

// `moves`, with `boat`'s turns left out.
fn steadied(moves: Pair<Move>, boat: Color) -> Pair<Move> {
  hers = moves.of(boat)
  move = [
    steadied_helm(hers[0]),
    steadied_helm(hers[1]),
    steadied_helm(hers[2]),
    steadied_helm(hers[3]),
  ]
  if boat is :red { Pair { ..moves, red: move } } else { Pair { ..moves, blue: move } }
}

// Whether the replay has the boats as this scene does.
spec fn shows(replay: Replay, scene: Scene) -> Bool {
  replay.boats == scene.boats
    and replay.penalty_seconds == scene.penalty_seconds
    and replay.roundings == scene.roundings
    and replay.line_y == scene.line_y
    and replay.has_ended == (scene.is_home(:red) or scene.is_home(:blue))
}

proof fn a_round_counts_seconds(start: Scene, moves: Pair<Move>, at: Int) {
  require sail_round(start, moves) returns _, 0 <= at < sail_round(start, moves).size
  claim sail_round(start, moves)[at].second == start.second + at + 1

  if at > 0 { a_round_counts_seconds(start, moves, at - 1) }
}

// Until it has a foul, a replay goes as the game does.
proof fn a_replay_keeps_pace(replay: Replay, scene: Scene, moves: Pair<Move>, at: Int) {
  require 0 <= at < 4, scene.next_in(moves, at) returns _
  require not replay.has_foul, not replay.has_ended
  require replay.boats == scene.boats
    and replay.penalty_seconds == scene.penalty_seconds
    and replay.roundings == scene.roundings
    and replay.line_y == scene.line_y
  claim {
    (next, real) = (replay.next(helms_at(moves, at)), scene.next_in(moves, at))
    next.has_foul == (real.foul is not none) and (next.has_foul or shows(next, real))
  }
}
