// The rulebook's terms, defined a second time for the proofs. The umpire's code is claimed to agree
// with these, so they call none of it, and their figures are written out. Keep it that way, or one
// slip would change a ruling and its claim together.
import ./boat { Boat, Helm, Tack }
import ./geometry { Heading, Point }
import ./pair { Color, Pair }
import ./right_of_way { Zone }

pub spec fn is_nearer_than(limit: Int, a: Point, b: Point) -> Bool {
  (a.x - b.x) * (a.x - b.x) + (a.y - b.y) * (a.y - b.y) < limit * limit
}

// The side that a north wind comes over, or none if it's dead ahead or dead astern.
pub spec fn wind_side(heading: Heading) -> Tack? {
  match heading {
    :nne | :ne | :ene | :e | :ese | :se | :sse => :port
    :nnw | :nw | :wnw | :w | :wsw | :sw | :ssw => :starboard
    :n | :s => none
  }
}

// Whether her tack and her tacking fit her heading, as they do in every second of a race.
pub spec fn fits_heading(boat: Boat) -> Bool {
  (wind_side(boat.heading) is none or wind_side(boat.heading) == boat.tack)
    and (boat.is_tacking or boat.heading is not :n)
    and (not boat.is_tacking or boat.heading is :nnw | :n | :nne)
}

// Whether a turn of at most two points reaches or passes head to wind.
pub spec fn meets_the_wind(from: Heading, to: Heading) -> Bool {
  to is :n or (from is :nne and to is :nnw) or (from is :nnw and to is :nne)
}

// How far one end of her hull is ahead of the other boat's middle, in millionths of a centimeter.
// `end` is 150 for her bow, and -150 for her stern.
spec fn lead_of_end(her: Boat, end: Int, other: Boat) -> Int {
  east = (her.at.x - other.at.x) * 1_000 + end * her.heading.east
  north = (her.at.y - other.at.y) * 1_000 + end * her.heading.north
  east * other.heading.east + north * other.heading.north
}

// Both her bow and her stern are behind a line drawn across the other's stern.
pub spec fn is_clear_astern(her: Boat, other: Boat) -> Bool {
  lead_of_end(her, 150, other) < -150_000_000 and lead_of_end(her, -150, other) < -150_000_000
}

pub spec fn overlap(one: Boat, other: Boat) -> Bool {
  not is_clear_astern(one, other) and not is_clear_astern(other, one)
}

// She's to the left of the other, looking along the course halfway between their headings. Heading
// north, that's to the west, and heading east it's to the north.
pub spec fn is_inside(her: Boat, other: Boat) -> Bool {
  (east, north) = (her.heading.east + other.heading.east, her.heading.north + other.heading.north)
  north * (other.at.x - her.at.x) + east * (her.at.y - other.at.y) > 0
}

// For boats on the same tack: she's north of a line through the other, along the course halfway
// between their headings. If both are dead downwind, she's on the side that their tack names.
pub spec fn is_to_windward(her: Boat, other: Boat) -> Bool {
  (east, north) = (her.heading.east + other.heading.east, her.heading.north + other.heading.north)
  (x, y) = (her.at.x - other.at.x, her.at.y - other.at.y)
  if east > 0 { return y * east > x * north }
  if east < 0 { return y * east < x * north }
  if her.tack is :port { x > 0 } else { x < 0 }
}

// Rules 3 to 5 are for boats on the same tack, of which neither is tacking.
pub spec fn share_a_tack(one: Boat, other: Boat) -> Bool {
  one.tack == other.tack and not one.is_tacking and not other.is_tacking
}

pub spec fn is_near_mark(limit: Int, boat: Boat) -> Bool {
  is_nearer_than(limit, boat.at, Point { x: 0, y: 5_000 })
}

pub spec fn is_in_zone(boat: Boat) -> Bool { is_near_mark(900, boat) }

// Whether she gets mark-room, in the second in which the zone stops being empty.
spec fn earns_mark_room(her: Boat, other: Boat) -> Bool {
  is_one_inside = is_inside(her, other) or is_inside(other, her)
  if her.tack == other.tack and overlap(her, other) and is_one_inside {
    return is_inside(her, other)
  }

  if is_in_zone(her) != is_in_zone(other) { return is_in_zone(her) }
  her.tack == other.tack and is_clear_astern(other, her) and not is_clear_astern(her, other)
}

// Who has mark-room once the boats have moved from `before` to `boats`. `previous` is none if the
// zone was empty.
pub spec fn mark_room(previous: Zone?, before: Pair<Boat>, boats: Pair<Boat>) -> Color? {
  if not is_in_zone(boats.red) and not is_in_zone(boats.blue) { return none }

  holder: Color = if previous is some(zone) {
    try zone.mark_room
  } else if earns_mark_room(boats.red, boats.blue) {
    :red
  } else if earns_mark_room(boats.blue, boats.red) {
    :blue
  } else {
    return none
  }

  has_left = is_in_zone(before.of(holder)) and not is_in_zone(boats.of(holder))
  if has_left or boats.of(holder).is_tacking { none } else { holder }
}

// Whether the rule with this number, read alone, tells `boat` to keep clear. `holder` has
// mark-room.
spec fn binds(rule: Int, boat: Color, boats: Pair<Boat>, holder: Color?) -> Bool {
  (her, other) = (boats.of(boat), boats.of(boat.other()))
  match rule {
    1 => her.is_tacking and not other.is_tacking
    2 => her.tack is :port and other.tack is :starboard
    3 => her.tack == other.tack and holder == boat.other()
    4 => her.tack == other.tack and overlap(her, other) and is_to_windward(her, other)
    5 => her.tack == other.tack and is_clear_astern(her, other)
    else => false
  }
}

spec fn separates(rule: Int, boats: Pair<Boat>, holder: Color?) -> Bool {
  binds(rule, :red, boats, holder) != binds(rule, :blue, boats, holder)
}

// The number of the first rule that separates the boats. It's 6 if none does, or if both are
// tacking.
pub spec fn deciding_rule(boats: Pair<Boat>, holder: Color?) -> Int {
  if boats.red.is_tacking and boats.blue.is_tacking { return 6 }

  if separates(1, boats, holder) { return 1 }
  if separates(2, boats, holder) { return 2 }
  if separates(3, boats, holder) { return 3 }
  if separates(4, boats, holder) { return 4 }
  if separates(5, boats, holder) { return 5 }
  6
}

// The boat that has to keep clear, given the one that `was` keeping clear.
pub spec fn give_way_boat(boats: Pair<Boat>, holder: Color?, was: Color) -> Color {
  rule = deciding_rule(boats, holder)
  if rule == 6 { was } else if binds(rule, :red, boats, holder) { :red } else { :blue }
}

pub spec fn is_turn(helm: Helm) -> Bool { helm is not :straight | :ease }

// The last second of the round that this second falls in.
pub spec fn round_end(second: Int) -> Int { second.ceil_div(4) * 4 }

// The last second of a time to respond that began at `since`.
pub spec fn time_end(since: Int) -> Int { round_end(since) + 2 }

// Whether a boat is protected, given when each of her running times began, and each of the other's.
pub spec fn is_protected(hers: [Int], others: [Int]) -> Bool {
  any since in hers {
    every other in others { since < other }
  }
}

// Whether she'd be protected at `second`, if no time began or was lost to a turn before then.
pub spec fn is_protected_at(second: Int, hers: [Int], others: [Int]) -> Bool {
  any since in hers {
    second <= time_end(since)
      and every other in others { since < other or time_end(other) < second }
  }
}

// Whether a straight step between these two crosses the line due north of the mark. A point on the
// mark's meridian counts as east of it.
pub spec fn passes_north_of_mark(east: Point, west: Point) -> Bool {
  // The step meets the meridian at y = weighted / (east.x - west.x).
  weighted = west.y * east.x - east.y * west.x
  west.x < 0 <= east.x and weighted > 5_000 * (east.x - west.x)
}
