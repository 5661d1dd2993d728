part of duel

// What a member's change may do to a stored race, whichever route makes it. `State.rules` applies
// these to the race as it `was` and as it is.

// A new race has this member in one boat and the other open, and nothing has happened in it.
pub fn Duel.is_newly_hosted_by(self, member_id: Str) -> Bool {
  has_only_host = Color.all.any(
    boat => @seats.of(boat).is_held_by(member_id) and @seats.of(boat.other()) is :open
  )
  has_only_host
    and @scene == (@start else Scene.starting())
    and @sealed is none
    and @outcome is none
    and @tracks_protection
}

// A member takes an open boat or leaves their own, and nobody else's seat changes.
pub fn Duel.keeps_seats(self, was: Duel, member_id: Str) -> Bool {
  Color.all.all(boat => {
    (before, after) = (was.seats.of(boat), @seats.of(boat))
    is_newcomer = not was.seats.of(boat.other()).is_held_by(member_id)
    before == after
      or (before is :open and after.is_held_by(member_id) and is_newcomer)
      or (before.is_held_by(member_id) and after is :vacated)
  })
}

// A move is sealed by its own boat's player, at the time of the change. It stays until the race
// ends, or the other player's move sails it. `report` is the stored one for the round that was
// being played.
pub fn Duel.keeps_sealed_move(
  self,
  was: Duel,
  member_id: Str,
  now: Moment,
  report: Round?,
) -> Bool {
  first = was.sealed else {
    new = @sealed else return true
    return was.seats.of(new.boat).is_held_by(member_id) and new.at == now
  }

  is_sailed = report?.moves.of(first.boat) == first.move
    and was.seats.of(first.boat.other()).is_held_by(member_id)
  @sealed == first or (@sealed is none and (is_sailed or @outcome is not none))
}

// The scene stays as it was, or is where the moves in `report` lead from there. That's the stored
// report for the round that was being played. A race from before protection is left out, since its
// scene also changes when it's resumed.
pub fn Duel.follows_its_rounds(self, was: Duel, report: Round?) -> Bool {
  if not was.tracks_protection { return true }
  if not @tracks_protection { return false }
  if @scene == was.scene { return true }

  round = report else return false
  round.seconds.last() == @scene and round.seconds == sail_round(was.scene, round.moves)
}

// A new result is what happened on the water, or the loser's own retirement, or a claim by a winner
// whose move has gone unanswered for a week.
pub fn Duel.has_earned_result(self, was: Duel, member_id: Str, now: Moment) -> Bool {
  if was.outcome is not none { return true }

  outcome = @outcome else return true
  match (outcome.by, outcome.winner) {
    (:finished, some(winner)) => @scene.finish() == :won(winner)
    (:dead_heat, none) => @scene.finish() == :dead_heat
    (:out_of_time, none) => @scene.finish() == :out_of_time
    (:retirement, some(winner)) => was.seats.of(winner.other()).is_held_by(member_id)
    (:no_move, some(winner)) => was.seats.of(winner).is_held_by(member_id)
      and was.sealed is some(first)
      and first.boat == winner
      and now >= first.at + 168h
    else => false
  }
}
