// Positions and headings. All lengths are whole centimeters, so a ruling never hangs on rounding
// that differs between machines.
import json { Json }

// `x` grows to the east, and `y` to the north, where the wind comes from.
pub data Point is Json { x: Int, y: Int }

pub fn Point.minus(self, other: Point) -> Point { Point { x: @x - other.x, y: @y - other.y } }

pub fn Point.dot(self, other: Point) -> Int { @x * other.x + @y * other.y }

// This is positive if `other` points to the left of `self`, and negative if to the right.
pub fn Point.cross(self, other: Point) -> Int { @x * other.y - @y * other.x }

pub fn Point.is_within(self, limit: Int, other: Point) -> Bool {
  gap = @minus(other)
  gap.dot(gap) < limit * limit
}

// This is rounded down.
pub fn Point.distance_to(self, other: Point) -> Int {
  gap = @minus(other)
  gap.dot(gap).isqrt()
}

// The length of a heading's direction.
pub const unit = 1_000

// The sixteen points of the compass, clockwise from head to wind. A boat's top speed on each is in
// centimeters a second.
pub table Heading | east: Int | north: Int | top_speed: Int {
  n               | 0         | 1_000      | 0
  nne             | 383       | 924        | 90
  ne              | 707       | 707        | 180
  ene             | 924       | 383        | 210
  e               | 1_000     | 0          | 240
  ese             | 924       | -383       | 240
  se              | 707       | -707       | 230
  sse             | 383       | -924       | 200
  s               | 0         | -1_000     | 180
  ssw             | -383      | -924       | 200
  sw              | -707      | -707       | 230
  wsw             | -924      | -383       | 240
  w               | -1_000    | 0          | 240
  wnw             | -924      | 383        | 210
  nw              | -707      | 707        | 180
  nnw             | -383      | 924        | 90
}

pub Heading is Json

pub fn Heading.direction(self) -> Point { Point { x: @east, y: @north } }

// Turns clockwise by this many points of the compass.
pub fn Heading.turned(self, points: Int) -> Heading {
  Heading.all[(Int(self) + points).floor_mod(Heading.all.size)]
}

pub fn Heading.is_above_close_hauled(self) -> Bool { self is :nnw | :n | :nne }

type Meters = Decimal(2)

pub fn meters(centimeters: Int) -> Text { Meters.units(centimeters).text() }
