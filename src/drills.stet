// Ready-made set-ups, in the order that the rulebook lists them.
import json { Json }
import ./setup { Placing, Setup }

pub table Drill    | purpose: Str {
  port_at_the_mark | "Red comes in to the mark on port tack, and has to find a way past Blue on starboard."
  inside_overlap   | "Blue is overlapped on the inside as they near the zone, and Red has to give her mark-room."
  luffing          | "Red, to leeward, is sailing higher than Blue on the run, and Blue has to keep clear."
  overtaking       | "Red is catching Blue from astern on the run, and has to keep clear as she passes."
}

pub Drill is Json

pub fn Drill.setup(self) -> Setup {
  match self {
    :port_at_the_mark => Setup {
      red: Placing { x: -700, y: 3_900, heading: :ne },
      blue: Placing { x: 1_700, y: 3_700, heading: :nw },
      line_y: 3_500,
    }
    :inside_overlap => Setup {
      red: Placing { x: 1_900, y: 4_100, heading: :nw },
      blue: Placing { x: 1_500, y: 3_800, heading: :nw },
      line_y: 3_500,
    }
    :luffing => Setup {
      red: Placing { x: 300, y: 3_000, heading: :ssw, tack: :starboard, has_rounded: true },
      blue: Placing { x: -400, y: 3_000, heading: :s, tack: :starboard, has_rounded: true },
    }
    :overtaking => Setup {
      red: Placing { x: 0, y: 3_600, heading: :s, tack: :starboard, has_rounded: true },
      blue: Placing { x: 0, y: 3_000, heading: :s, tack: :starboard, has_rounded: true },
    }
  }
}
