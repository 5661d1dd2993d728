part of race

// The look past a round's end, which keeps a boat from turning so late in one round that the foul
// falls in the next.

// Returns none unless the round has ended with a late turn that ends a time or gives one.
fn Scene.find_late_turn(self) -> LateTurn? {
  boat = try @late_culprit()
  keeps_clear = @rights.duty.boat == boat
  owes_time = not keeps_clear and @rights.zone?.mark_room != boat
  times = @times()
  has_time = times.earliest(boat) is not none or (keeps_clear and times.is_owed_at(@second))
  if owes_time or has_time { LateTurn { boat, second: @second, owes_time } } else { none }
}

const straight_on = [Pair { red: Helm.straight, blue: Helm.straight }; response_seconds]

// After a round's rulings, the umpire imagines it two seconds longer, with both boats sailing
// straight.
fn Scene.late_culprit(self) -> Color? {
  if @second % round_seconds != 0 or @finish() is not none { return none }
  coming_culprit(@as_replay(), @unturned, @second, straight_on)
}

// Sails these helms on from `second`, and each boat's replay with them. Returns the boat that alone
// causes the first foul, if there's one before the race would have ended.
fn coming_culprit(
  replay: Replay,
  unturned: Pair<Replay?>,
  second: Int,
  later: [Pair<Helm>],
) -> Color? {
  claim terminates
  claim if result is some(boat) { unturned.of(boat) is not none }
  claim replay.ended_ago() is not none
    or later.is_empty()
    or (replay.next(later[0]) returns _ and next_replays(unturned, later[0]) returns _)

  if replay.ended_ago() is not none { return none }

  helms = try later.first()
  (next, replays) = (replay.next(helms), next_replays(unturned, helms))
  if next.has_foul { return culprit(replays, second + 1, later[1..]) }

  // allow(deep-input): it's only given two seconds
  coming_culprit(next, replays, second + 1, later[1..])
}

fn next_replays(unturned: Pair<Replay?>, helms: Pair<Helm>) -> Pair<Replay?> {
  Pair.by(boat => unturned.of(boat)?.next(helms))
}
