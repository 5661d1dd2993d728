part of race

// The search that keeps a set-up from forcing a penalty on one boat or the other.

// Whether some pair of moves gets both boats through the next round without a penalty.
pub fn Scene.has_way_through(self) -> Bool { has_way_through(@as_replay(), round_seconds) }

const all_helms: List<Pair<Helm>> =
  Helm.all.flat_map(red => Helm.all.map(blue => Pair { red, blue }))

// Whether some helms get both boats through this many seconds, or to the finish, with no penalty.
fn has_way_through(replay: Replay, seconds: Int) -> Bool {
  claim terminates
  claim result or every helms in all_helms {
    leads_through(replay, helms, seconds) returns _ and not leads_through(replay, helms, seconds)
  }

  // allow(deep-input): it's only given a round's seconds
  seconds <= 0
    or replay.ended_ago() is not none
    or all_helms.any(helms => leads_through(replay, helms, seconds))
}

// Whether there's such a way that begins with these helms.
fn leads_through(replay: Replay, helms: Pair<Helm>, seconds: Int) -> Bool {
  next = replay.next(helms)
  hit_mark = mark_hits(replay.boats, next.boats)
  not (next.has_foul or hit_mark.red or hit_mark.blue) and has_way_through(next, seconds - 1)
}
