import ./course { mark }
import ./fixtures { boat_at }
import ./geometry { Heading }

// Returns the rule under which `first` has to keep clear of `second`, or none if she needn't.
fn must_keep_clear(first: Boat, second: Boat) -> Rule? {
  color = each(Color.all)
  boats = Pair.by(it => if it == color { first } else { second })
  duty = duty_for(boats, zone_after(none, boats, boats), each(Color.all))
  if duty.boat == color { duty.rule } else { none }
}

fn near_mark(x: Int, y: Int, heading: Heading) -> Boat { boat_at(mark.x + x, mark.y + y, heading) }

fn entered(red: Boat, blue: Boat) -> Zone? {
  zone_after(none, Pair { red, blue }, Pair { red, blue })
}

expect must_keep_clear(boat_at(0, 0, :n), boat_at(-500, 0, :ne)) == :tacking
expect must_keep_clear(boat_at(0, 0, :ne), boat_at(500, 0, :nw)) == :opposite_tacks
expect must_keep_clear(boat_at(0, 500, :se), boat_at(0, 0, :sw)) == :opposite_tacks
expect must_keep_clear(boat_at(0, 400, :ne), boat_at(300, 0, :ne)) == :overlapped
expect must_keep_clear(boat_at(0, 400, :sw), boat_at(0, 0, :nw)) == :overlapped
expect must_keep_clear(boat_at(0, 0, :e), boat_at(500, 100, :e)) == :clear_astern

test "when nothing separates the boats, the one that was keeping clear goes on" {
  boats = each(
    Pair { red: boat_at(0, 0, :n), blue: boat_at(500, 0, :n) },  // both tacking
    Pair { red: boat_at(0, 0, :e), blue: boat_at(200, 0, :e) },  // overlapped and exactly in line
    Pair { red: boat_at(0, 500, :ne), blue: boat_at(0, 0, :sse) },  // each astern of the other
  )
  was = each(Color.all)
  expect duty_for(boats, none, was) == Duty { boat: was, rule: :level }
}

test "boats that are both tacking aren't separated by their tacks, or by mark-room" {
  red = Boat { ..near_mark(-200, 0, each(Heading.nne, Heading.nnw)), is_tacking: true }
  boats = Pair { red, blue: near_mark(200, 0, :n) }
  was = each(Color.all)
  expect duty_for(boats, Zone { first: was, mark_room: was }, was)
    == Duty { boat: was, rule: :level }
}

test "the zone is empty until a boat is within three lengths of the mark" {
  expect entered(near_mark(0, -900, :nw), near_mark(0, -2_000, :nw)) is none
  expect entered(near_mark(0, -899, :nw), near_mark(0, -2_000, :nw))
    == Zone { first: :red, mark_room: :red }
}

test "an inside overlap gets mark-room, though the other boat was first" {
  (outside, inside) = (near_mark(0, -850, :ne), near_mark(-800, -450, :ne))
  expect entered(outside, inside) == Zone { first: :red, mark_room: :blue }
  expect must_keep_clear(outside, inside) == :mark_room  // She's leeward, but that doesn't help.
}

test "an overlap that begins inside the zone is too late" {
  zone = Zone { first: :red, mark_room: :red }
  boats = Pair { red: near_mark(500, 0, :nw), blue: near_mark(200, -300, :nw) }
  expect zone_after(zone, boats, boats) == zone
  expect duty_for(boats, zone, :blue) == Duty { boat: :blue, rule: :mark_room }
}

test "first to the zone on port tack still keeps clear of starboard" {
  expect must_keep_clear(near_mark(-300, -700, :ne), near_mark(900, -700, :nw)) == :opposite_tacks
}

test "boats that reach the zone together" {
  expect entered(near_mark(-600, -600, :ne), near_mark(600, -600, :nw))
    == Zone { first: none, mark_room: none }
  expect entered(near_mark(850, 0, :nw), near_mark(0, -850, :nw))
    == Zone { first: none, mark_room: :blue }
  expect entered(near_mark(0, -850, :e), near_mark(-850, 0, :e))
    == Zone { first: none, mark_room: :red }
}

test "mark-room is lost for good by tacking or by leaving the zone" {
  before = Pair { red: near_mark(-800, 0, :nw), blue: near_mark(500, 0, :nw) }
  after = Pair { ..before, red: each(near_mark(-800, 100, :n), near_mark(-950, 0, :w)) }
  lost = zone_after(Zone { first: :red, mark_room: :red }, before, after)
  expect lost == Zone { first: :red, mark_room: none }
  expect zone_after(lost, after, before) == lost
}
