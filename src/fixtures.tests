// Helpers that several modules' tests share.
import ./boat { Boat }
import ./geometry { Heading, Point }

// A boat at top speed. Head to wind or dead downwind, she's on starboard tack.
pub fn boat_at(x: Int, y: Int, heading: Heading) -> Boat {
  Boat {
    at: Point { x, y },
    heading,
    speed: heading.top_speed,
    tack: if heading.east > 0 { :port } else { :starboard },
    is_tacking: heading is :n,
  }
}
