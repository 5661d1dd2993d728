// How one boat sails, a second at a time.
import json { Json }
import ./geometry { Heading, Point, unit }
import ./terms

pub const hull_length = 300
pub const shadow_length = 4 * hull_length
pub const shadow_half_width = hull_length

// What a player tells their boat to do for one second. `ease` holds the heading and spills wind.
pub table Helm | points: Int {
  hard_left    | -2
  left         | -1
  straight     | 0
  right        | 1
  hard_right   | 2
  ease         | 0
}

pub Helm is Json

pub fn Helm.without_turn(self) -> Helm {
  if @points == 0 { self } else { :straight }
}

// The side of the boat that the wind comes over.
pub type Tack = port | starboard
pub Tack is Json

pub data Boat { at: Point, heading: Heading, speed: Int, tack: Tack, is_tacking: Bool = false }

// Head to wind and dead downwind, the wind is on neither side, so a boat stays on her `previous`
// tack.
pub fn tack_on(heading: Heading, previous: Tack) -> Tack {
  if heading.east > 0 { :port } else if heading.east < 0 { :starboard } else { previous }
}

// Returns the boat one second later. `power` is the percentage of her top speed that she can reach.
pub fn Boat.sailed(self, helm: Helm, power: Int) -> Boat {
  claim result.tack == (terms.wind_side(result.heading) else @tack)
  claim terms.fits_heading(result)

  // She's tacking from when she reaches or passes head to wind until she's close-hauled.
  claim if terms.fits_heading(self) {
    result.is_tacking
      == (terms.meets_the_wind(@heading, result.heading)
        or (@is_tacking and result.heading is :nnw | :nne))
  }

  heading = @heading.turned(helm.points)
  tack = tack_on(heading, @tack)
  target_speed = if helm is :ease { 0 } else { heading.top_speed * power / 100 }
  speed = (@speed + target_speed) / 2
  Boat {
    at: Point { x: @at.x + heading.east * speed / unit, y: @at.y + heading.north * speed / unit },
    heading,
    speed,
    tack,
    is_tacking: heading.is_above_close_hauled() and (@is_tacking or heading is :n or tack != @tack),
  }
}

// Whether her whole hull is behind a line drawn across the other boat's stern. A boat's position
// is the middle of her hull.
pub fn Boat.is_clear_astern_of(self, other: Boat) -> Bool {
  claim result == terms.is_clear_astern(self, other)

  ahead = other.heading.direction()
  middle = @at.minus(other.at).dot(ahead)
  reach = @heading.direction().dot(ahead).abs() * (hull_length / 2) / unit
  middle + reach < -(hull_length / 2) * unit
}

// Whether she's on the left, looking along the course halfway between the two boats' headings.
pub fn Boat.is_left_of(self, other: Boat) -> Bool {
  claim result == terms.is_inside(self, other)

  offset = @at.minus(other.at)
  @heading.direction().cross(offset) + other.heading.direction().cross(offset) > 0
}

// This is for boats on the same tack.
pub fn Boat.is_windward_of(self, other: Boat) -> Bool {
  claim if terms.fits_heading(self)
      and terms.fits_heading(other)
      and terms.share_a_tack(self, other) {
    result == terms.is_to_windward(self, other)
  }

  match @tack {
    :port => @is_left_of(other)
    :starboard => other.is_left_of(self)
  }
}

// Whether she's in the strip of disturbed air that lies downwind of the other boat.
pub fn Boat.is_in_shadow_of(self, other: Boat) -> Bool {
  offset = other.at.minus(@at)
  0 < offset.y < shadow_length and offset.x.abs() < shadow_half_width
}
