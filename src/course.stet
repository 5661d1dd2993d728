// The course: start on the line y = 0, beat north to the mark, leave it to port, and run back. A
// race that starts from a set-up has its own boats and finishing line.
import ./boat { Boat, hull_length }
import ./geometry { Heading, Point }
import ./pair { Pair }
import ./rulebook { mark_clearance }
import ./terms

pub const mark = Point { x: 0, y: 5_000 }
pub const zone_radius = 3 * hull_length
pub const line_y = 0

// The boats start on a collision course, so every race opens with a port and starboard crossing.
pub const starting_boats = Pair {
  red: Boat {
    at: Point { x: -900, y: line_y },
    heading: :ne,
    speed: Heading.ne.top_speed,
    tack: :port,
  },
  blue: Boat {
    at: Point { x: 900, y: line_y },
    heading: :nw,
    speed: Heading.nw.top_speed,
    tack: :starboard,
  },
}

pub fn is_in_zone(boat: Boat) -> Bool { boat.at.is_within(zone_radius, mark) }

pub fn is_touching_mark(boat: Boat) -> Bool { boat.at.is_within(mark_clearance, mark) }

// Returns 1 if this step passes north of the mark going west, -1 if it does so going east, and
// otherwise 0. A track that adds up to 1 or more would catch on the mark if it were a string pulled
// tight.
pub fn rounding_in(from: Point, to: Point) -> Int {
  claim (result == 1) == terms.passes_north_of_mark(east: from, west: to)
  claim (result == -1) == terms.passes_north_of_mark(east: to, west: from)
  claim -1 <= result <= 1

  mark_side = to.minus(from).cross(mark.minus(from))
  if from.x >= mark.x > to.x and mark_side > 0 { return 1 }
  if from.x < mark.x <= to.x and mark_side < 0 { return -1 }
  0
}
