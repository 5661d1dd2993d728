part of race

// The proof that a race which takes up another's position goes on just as that one would.

// The times in `lost_at` that began after second `from`.
spec fn times_after(from: Int, lost_at: [Int]) -> [Int] { lost_at.filter(since => since > from) }

proof fn filters_commute(from: Int, second: Int, lost_at: [Int]) {
  claim still_running(second, times_after(from, lost_at))
    == times_after(from, still_running(second, lost_at))

  if lost_at.size > 0 { filters_commute(from, second, lost_at[..lost_at.size - 1]) }
}

// The losses that the first `count` seconds of a round's record give `boat`.
spec fn recalled(seconds: [Scene], moves: Pair<Move>, boat: Color, count: Int) -> [Int] {
  decreases max(count, 0)

  if not (0 < count <= min(seconds.size, 4)) { return [] }
  has_turned = terms.is_turn(moves.of(boat)[count - 1])
  times_in(seconds[count - 1], has_turned, boat, recalled(seconds, moves, boat, count - 1))
}

proof fn later_times_ignore_earlier_ones(
  scene: Scene,
  has_turned: Bool,
  boat: Color,
  lost_at: [Int],
  from: Int,
) {
  require from < scene.second
  claim times_in(scene, has_turned, boat, times_after(from, lost_at))
    == times_after(from, times_in(scene, has_turned, boat, lost_at))

  filters_commute(from, scene.second, lost_at)
}

// A round's record gives each running time that began in it.
proof fn a_record_gives_its_own_times(start: Scene, moves: Pair<Move>, boat: Color, at: Int) {
  require start.has_orderly_times()
  require sail_round(start, moves) returns _, 0 <= at < sail_round(start, moves).size
  claim {
    seconds = sail_round(start, moves)
    seconds[at].has_orderly_times()
      and recalled(seconds, moves, boat, at + 1)
        == times_after(start.second, seconds[at].losses.lost_at.of(boat))
  }

  seconds = sail_round(start, moves)
  before = if at == 0 { start } else { seconds[at - 1] }
  if at > 0 {
    a_record_gives_its_own_times(start, moves, boat, at - 1)
  } else {
    filter_none(start.losses.lost_at.of(boat), since => since > start.second)
  }

  prove recalled(seconds, moves, boat, at)
    == times_after(start.second, before.losses.lost_at.of(boat))
  a_round_counts_seconds(start, moves, at)
  prove seconds[at] == before.next_in(moves, at)
  times_stay_orderly(before, helms_at(moves, at), steering(moves)[at + 1..])
  times_run_on(before.losses, seconds[at], helms_at(moves, at), boat)
  has_turned = terms.is_turn(moves.of(boat)[at])
  later_times_ignore_earlier_ones(
    seconds[at],
    has_turned,
    boat,
    before.losses.lost_at.of(boat),
    start.second,
  )
}

// Each round starts its own replays, and no call of the umpire's depends on the last one.
proof fn a_round_needs_only_the_position(real: Scene, shared: Scene, moves: Pair<Move>) {
  require real.second % 4 == 0
  require real
    == Scene { ..shared, unturned: real.unturned, foul: real.foul, hit_mark: real.hit_mark }
  claim sail_round(shared, moves) == sail_round(real, moves)

  (one, other) = (sail_round(shared, moves), sail_round(real, moves))
  prove shared.next_unturned(:red, helms_at(moves, 0))
    == real.next_unturned(:red, helms_at(moves, 0))
  prove shared.next_unturned(:blue, helms_at(moves, 0))
    == real.next_unturned(:blue, helms_at(moves, 0))

  // The first seconds are the same, and each of the others follows from the one before.
  prove one[0] == other[0]
  if one.size == 1 { return }
  prove other.size > 1 and one[1] == other[1]
  if one.size == 2 { return }
  prove other.size > 2 and one[2] == other[2]
}

// Suppose that a whole round, `earlier`, is sailed from `start`. Whatever the next moves are, they
// give the same seconds from the position that's shared as they do in the race itself. Both are as
// orderly as `start`, and so is an opening, so that goes for every round, and for a copy's too.
pub proof fn a_round_is_sailed_again_alike(start: Scene, earlier: Pair<Move>, moves: Pair<Move>) {
  require start.second % 4 == 0, start.has_orderly_times()
  require sail_round(start, earlier) returns _, sail_round(start, earlier).size == 4
  require position_after(sail_round(start, earlier), earlier) returns _
  require sail_round(sail_round(start, earlier)[3], moves) returns _
  require sail_round(position_after(sail_round(start, earlier), earlier), moves) returns _
  claim {
    seconds = sail_round(start, earlier)
    (real, shared) = (seconds[3], position_after(seconds, earlier))
    sail_round(shared, moves) == sail_round(real, moves)
      and real.has_orderly_times()
      and shared.has_orderly_times()
  }

  seconds = sail_round(start, earlier)
  (real, shared) = (seconds[3], position_after(seconds, earlier))
  a_round_counts_seconds(start, earlier, 3)
  a_record_gives_its_own_times(start, earlier, :red, 3)
  a_record_gives_its_own_times(start, earlier, :blue, 3)

  // Any time from before that round has ended.
  filter_all(real.losses.lost_at.red, since => since > start.second)
  filter_all(real.losses.lost_at.blue, since => since > start.second)
  prove shared.losses == real.losses
  a_round_needs_only_the_position(real, shared, moves)
}
