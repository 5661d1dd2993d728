part of race

// A scene as it was saved when `unturned` had only each boat's own place.
data SceneV1 {
  second: Int,
  boats: Pair<Boat>,
  unturned: Pair<Boat>,
  roundings: Pair<Int>,
  penalty_seconds: Pair<Int>,
  rights: Rights,
  protection: Losses = Losses {},
  foul: Foul?,
  hit_mark: Pair<Bool>,
}

pub SceneV1 is store.Row

pub Scene is store.Row {
  version = 2
  losses as "protection"

  // These replays have the places that the umpire went by, so an old report reads as it did. No
  // new ruling depends on them, since each round starts its own.
  fn upgrade(take old: SceneV1) -> Scene {
    Scene {
      second: old.second,
      boats: old.boats,
      unturned: Pair.by(boat => some(Replay {
        boats: Pair.by(it => if it == boat { old.unturned.of(it) } else { old.boats.of(it) }),
        penalty_seconds: old.penalty_seconds,
        has_foul: false,
      })),
      roundings: old.roundings,
      penalty_seconds: old.penalty_seconds,
      rights: old.rights,
      losses: old.protection,
      foul: old.foul,
      hit_mark: old.hit_mark,
    }
  }
}
