// A set-up places the boats and the finishing line, in place of the ordinary start.
part fair_starts

import json { Json }
import ./boat { Boat, Helm, Tack, tack_on }
import ./course { is_in_zone, is_touching_mark }
import ./geometry { Heading, Point }
import ./pair { Color, Pair }
import ./race { Move, Scene, an_easing_boat_is_spared, no_way_through_is_overlooked, sail_round }
import ./terms
import ./umpire { are_too_close, round_seconds }

pub const max_x = 5_000
pub const max_y = 8_000
pub const max_line_y = 4_000

pub type X = Int where -max_x <= it <= max_x
pub type Y = Int where 0 <= it <= max_y
pub type LineY = Int where 0 <= it <= max_line_y

// One boat of a set-up. Her `speed` and `tack` follow from her heading unless they're given.
pub data Placing is Json {
  x: X,
  y: Y,
  heading: Heading,
  speed: Int? = none,
  tack: Tack? = none,
  has_rounded: Bool = false,
}
  where not heading.is_above_close_hauled(), "can't head n, nne or nnw",
    0 <= (speed else 0) <= heading.top_speed, "needs a speed from 0 to her heading's top speed",
    tack is not none or heading is not :s, "needs a tack for heading s",
    not (tack is some(given) and given != tack_on(heading, given)),
    "needs a tack that matches her heading"

pub data Setup is Json { red: Placing, blue: Placing, line_y: LineY = 0 }

fn Placing.boat(self) -> Boat {
  Boat {
    at: Point { x: @x, y: @y },
    heading: @heading,
    speed: @speed else @heading.top_speed,
    tack: @tack else if @heading.east > 0 { :port } else { :starboard },
  }
}

// The scene at second 0. A race may only begin there if it has no flaw.
pub fn Setup.scene(self) -> Scene {
  placings = Pair { red: @red, blue: @blue }
  Scene.starting(
    Pair.by(color => placings.of(color).boat()),
    Pair.by(color => if placings.of(color).has_rounded { 1 } else { 0 }),
    @line_y,
  )
}

// `no_escape` traps the boat keeping clear, and `no_escape_from_mark` the one with right of way.
// With `no_escape_for_both`, either can escape, but only at the other's cost.
pub type Flaw =
  | too_close
  | on_mark
  | already_finished
  | no_right_of_way
  | no_escape
  | no_escape_from_mark
  | no_escape_for_both

// Returns the first reason why a race can't begin with this scene at second 0.
pub fn flaw_in(start: Scene) -> Flaw? {
  if are_too_close(start.boats.red, start.boats.blue) { return :too_close }
  if is_touching_mark(start.boats.red) or is_touching_mark(start.boats.blue) { return :on_mark }
  if start.finish() is not none { return :already_finished }
  if start.rights.duty.rule is :level { return :no_right_of_way }
  if escape(start, start.rights.duty.boat) is none { return :no_escape }

  // The boat with right of way can escape by easing, unless she might drift onto the mark.
  stand_on = start.rights.duty.boat.other()
  is_trapped = is_in_zone(start.boats.of(stand_on)) and escape(start, stand_on) is none
  if is_trapped { return :no_escape_from_mark }
  if start.has_way_through() { none } else { :no_escape_for_both }
}

// Whether nothing has happened yet in this scene, and it has no flaw.
pub fn is_fair_start(start: Scene) -> Bool { start.is_opening() and flaw_in(start) is none }

const move_count = Helm.all.size.pow(round_seconds)

// Each move has a number, whose digits are its helms.
fn numbered_move(number: Int) -> Move {
  (helms, base) = (Helm.all, Helm.all.size)
  (front, back) = (number / (base * base), number % (base * base))
  [helms[front / base], helms[front % base], helms[back / base], helms[back % base]]
}

// Returns a move that earns `boat` no penalty in the next round if the other sails straight.
fn escape(start: Scene, boat: Color) -> Move? {
  claim if result is some(move) {
    not earns_penalty(start, boat, move)
  } else {
    every number in 0..move_count { earns_penalty(start, boat, numbered_move(number)) }
  }

  for number in 0..move_count {
    move = numbered_move(number)
    if not earns_penalty(start, boat, move) { return move }
  }

  none
}

fn earns_penalty(start: Scene, boat: Color, move: Move) -> Bool {
  moves = Pair.by(color => if color == boat { move } else { [Helm.straight; 4] })
  sail_round(start, moves).any(scene => scene.foul?.boat == boat or scene.hit_mark.of(boat))
}
