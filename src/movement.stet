// What a second does to the two boats, once it's known whose any foul is. The race and the
// umpire's replays both move by these.
import ./boat { Boat, Helm }
import ./course { is_touching_mark, rounding_in }
import ./pair { Color, Pair }
import ./rulebook { penalty_power, seconds_per_penalty }
import ./umpire { are_too_close }

pub const shadow_power = 75

// The percentage of her top speed that a boat can reach in the next second.
pub fn power(boats: Pair<Boat>, penalty_seconds: Pair<Int>, color: Color) -> Int {
  if penalty_seconds.of(color) > 0 { return penalty_power }
  if boats.of(color).is_in_shadow_of(boats.of(color.other())) { shadow_power } else { 100 }
}

// Returns `boats` a second later.
pub fn sail(boats: Pair<Boat>, penalty_seconds: Pair<Int>, helms: Pair<Helm>) -> Pair<Boat> {
  Pair.by(color => boats.of(color).sailed(helms.of(color), power(boats, penalty_seconds, color)))
}

pub fn have_met(before: Pair<Boat>, boats: Pair<Boat>) -> Bool {
  are_too_close(boats.red, boats.blue) and not are_too_close(before.red, before.blue)
}

pub fn mark_hits(before: Pair<Boat>, boats: Pair<Boat>) -> Pair<Bool> {
  Pair.by(color => is_touching_mark(boats.of(color)) and not is_touching_mark(before.of(color)))
}

// The penalty seconds that are still to be served after a second that began with `owed`.
pub fn owed_after(owed: Pair<Int>, fouler: Color?, hit_mark: Pair<Bool>) -> Pair<Int> {
  Pair.by(color => {
    var seconds = max(owed.of(color) - 1, 0)
    if fouler == color { seconds += seconds_per_penalty }
    if hit_mark.of(color) { seconds += seconds_per_penalty }
    seconds
  })
}

pub fn roundings_after(roundings: Pair<Int>, before: Pair<Boat>, boats: Pair<Boat>) -> Pair<Int> {
  Pair.by(color => roundings.of(color) + rounding_in(before.of(color).at, boats.of(color).at))
}

pub fn finishers(
  boats: Pair<Boat>,
  roundings: Pair<Int>,
  owed: Pair<Int>,
  line_y: Int,
) -> Pair<Bool> {
  Pair.by(
    color => roundings.of(color) >= 1 and boats.of(color).at.y <= line_y and owed.of(color) == 0
  )
}
