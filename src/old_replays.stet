part of replay

// A replay as it was saved when its end took two fields. The first servers to write it noted
// that it `has_ended` without counting the seconds since.
data ReplayV1 {
  boats: Pair<Boat>,
  penalty_seconds: Pair<Int>,
  roundings: Pair<Int> = Pair { red: 0, blue: 0 },
  line_y: Int = 0,
  has_foul: Bool,
  has_ended: Bool = false,
  seconds_since_end: Int = 0,
}

pub ReplayV1 is store.Row

pub Replay is store.Row {
  version = 2

  fn upgrade(take old: ReplayV1) -> Replay {
    Replay {
      boats: old.boats,
      penalty_seconds: old.penalty_seconds,
      roundings: old.roundings,
      line_y: old.line_y,
      has_foul: old.has_foul,
      seconds_since_end: if old.has_ended { old.seconds_since_end } else { none },
    }
  }
}
