// The umpire follows right of way from second to second. fault.stet says whose fault a foul is.
import ./boat { Boat }
import ./pair { Color, Pair }
import ./right_of_way { Duty, Zone, duty_for, zone_after }
import ./rulebook { foul_distance }

pub const round_seconds = 4

// The round that a second falls in. Seconds 1 to 4 are round 1, and the start is round 0.
pub fn round_of(second: Int) -> Int { second.ceil_div(round_seconds) }

pub fn are_too_close(one: Boat, other: Boat) -> Bool { one.at.is_within(foul_distance, other.at) }

// `boat`'s turns, in the round that ended at `second`, would alone have caused a foul in the next
// two seconds. That ends her own times to respond. If she `owes_time`, the other boat gets one.
pub data LateTurn { boat: Color, second: Int, owes_time: Bool }

// `since` is the second at which this boat began to have to keep clear. `was_gained` says that the
// other boat gained right of way then, and wasn't given it by this one's turn or by the start.
// `late_turn` is the latest one that ended a time or gave one. For the times to respond that follow
// from these, see times.stet.
pub data Rights {
  duty: Duty,
  zone: Zone?,
  since: Int,
  was_gained: Bool,
  late_turn: LateTurn? = none,
}

// A boat that starts in the zone counts as having just sailed into an empty one. Nobody was keeping
// clear before the start. The color that stands in for that only counts under rule 6, and no race
// begins where that would decide.
pub fn Rights.at_start(boats: Pair<Boat>) -> Rights {
  zone = zone_after(none, boats, boats)
  Rights { duty: duty_for(boats, zone, :red), zone, since: 0, was_gained: false }
}

// Returns the rights at `second`, in which the boats moved from `before` to `boats`. `if_straight`
// is where each would be had she not turned in that second.
pub fn Rights.after(
  self,
  second: Int,
  before: Pair<Boat>,
  boats: Pair<Boat>,
  if_straight: Pair<Boat>,
) -> Rights {
  zone = zone_after(@zone, before, boats)
  duty = duty_for(boats, zone, @duty.boat)
  if duty.boat == @duty.boat { return Rights { ..self, duty, zone } }

  // Would she have lost right of way even without her own turn?
  otherwise =
    Pair.by(color => if color == duty.boat { if_straight.of(color) } else { boats.of(color) })
  would_keep_clear = duty_for(otherwise, zone_after(@zone, before, otherwise), @duty.boat).boat
  Rights { ..self, duty, zone, since: second, was_gained: would_keep_clear == duty.boat }
}
