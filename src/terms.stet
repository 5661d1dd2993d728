// The rulebook's terms, defined a second time for the proofs. The umpire's code is claimed to agree
// with these, so they call none of it, and their figures are written out. Keep it that way, or one
// slip would change a ruling and its claim together.
import ./boat { Boat, Tack }
import ./geometry { Heading, Point }

pub spec fn is_nearer_than(limit: Int, a: Point, b: Point) -> Bool {
  (a.x - b.x) * (a.x - b.x) + (a.y - b.y) * (a.y - b.y) < limit * limit
}

// The side that a north wind comes over, or none if it's dead ahead or dead astern.
pub spec fn wind_side(heading: Heading) -> Tack? {
  match heading {
    :nne | :ne | :ene | :e | :ese | :se | :sse => :port
    :nnw | :nw | :wnw | :w | :wsw | :sw | :ssw => :starboard
    :n | :s => none
  }
}

// Whether her tack and her tacking fit her heading, as they do in every second of a race.
pub spec fn fits_heading(boat: Boat) -> Bool {
  (wind_side(boat.heading) is none or wind_side(boat.heading) == boat.tack)
    and (boat.is_tacking or boat.heading is not :n)
    and (not boat.is_tacking or boat.heading is :nnw | :n | :nne)
}

// Whether a turn of at most two points reaches or passes head to wind.
pub spec fn meets_the_wind(from: Heading, to: Heading) -> Bool {
  to is :n or (from is :nne and to is :nnw) or (from is :nnw and to is :nne)
}

// How far one end of her hull is ahead of the other boat's middle, in millionths of a centimeter.
// `end` is 150 for her bow, and -150 for her stern.
spec fn lead_of_end(her: Boat, end: Int, other: Boat) -> Int {
  east = (her.at.x - other.at.x) * 1_000 + end * her.heading.east
  north = (her.at.y - other.at.y) * 1_000 + end * her.heading.north
  east * other.heading.east + north * other.heading.north
}

// Both her bow and her stern are behind a line drawn across the other's stern.
pub spec fn is_clear_astern(her: Boat, other: Boat) -> Bool {
  lead_of_end(her, 150, other) < -150_000_000 and lead_of_end(her, -150, other) < -150_000_000
}

pub spec fn overlap(one: Boat, other: Boat) -> Bool {
  not is_clear_astern(one, other) and not is_clear_astern(other, one)
}

// She's to the left of the other, looking along the course halfway between their headings. Heading
// north, that's to the west, and heading east it's to the north.
pub spec fn is_inside(her: Boat, other: Boat) -> Bool {
  (east, north) = (her.heading.east + other.heading.east, her.heading.north + other.heading.north)
  north * (other.at.x - her.at.x) + east * (her.at.y - other.at.y) > 0
}

// For boats on the same tack: she's north of a line through the other, along the course halfway
// between their headings. If both are dead downwind, she's on the side that their tack names.
pub spec fn is_to_windward(her: Boat, other: Boat) -> Bool {
  (east, north) = (her.heading.east + other.heading.east, her.heading.north + other.heading.north)
  (x, y) = (her.at.x - other.at.x, her.at.y - other.at.y)
  if east > 0 { return y * east > x * north }
  if east < 0 { return y * east < x * north }
  if her.tack is :port { x > 0 } else { x < 0 }
}

// Rules 3 to 5 are for boats on the same tack, of which neither is tacking.
pub spec fn share_a_tack(one: Boat, other: Boat) -> Bool {
  one.tack == other.tack and not one.is_tacking and not other.is_tacking
}
