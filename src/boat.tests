import ./fixtures { boat_at }

fn steered(start: Boat, helms: [Helm]) -> Boat {
  var now = start
  for helm in helms { now = now.sailed(helm, 100) }
  now
}

test "a close-hauled boat holds her speed and her tack" {
  expect steered(boat_at(0, 0, :ne), [:straight, :straight]) == boat_at(254, 254, :ne)
  expect steered(boat_at(0, 0, :nw), [:straight, :straight]) == boat_at(-254, 254, :nw)
}

test "easing the sail halves her speed each second" {
  expect steered(boat_at(0, 0, :e), [:ease, :ease]) == Boat { ..boat_at(180, 0, :e), speed: 60 }
}

test "a boat is tacking from head to wind until she's close-hauled" {
  var now = boat_at(0, 0, :ne)
  steps: List<(Tack, Bool)> = [
    (:port, false),
    (:port, true),
    (:starboard, true),
    (:starboard, false),
  ]
  for step in steps {
    now = now.sailed(:left, 100)
    expect (now.tack, now.is_tacking) == step
  }

  expect now.heading == :nw and now.speed < Heading.nw.top_speed
}

test "a hard turn through the wind is a tack too" {
  expect steered(boat_at(0, 0, :nne), [:hard_left]).is_tacking
}

test "a boat that gives up a tack is tacking until she's close-hauled again" {
  expect steered(boat_at(0, 0, :ne), [:hard_left, :right]).is_tacking
  expect not steered(boat_at(0, 0, :ne), [:hard_left, :right, :right]).is_tacking
}

test "a boat gybes only once she has passed dead downwind" {
  expect steered(boat_at(0, 0, :sw), [:hard_left]).tack == :starboard
  gybed = steered(boat_at(0, 0, :sw), [:hard_left, :left])
  expect gybed.tack == :port and not gybed.is_tacking
}

test "a boat is clear astern until her bow reaches the other's stern" {
  ahead = boat_at(0, 0, :e)
  expect boat_at(-301, 500, :e).is_clear_astern_of(ahead)
  expect not boat_at(-300, 500, :e).is_clear_astern_of(ahead)
  expect not ahead.is_clear_astern_of(boat_at(-301, 500, :e))

  // Side on, she reaches no further forward than her middle. Facing away, her stern counts.
  expect boat_at(-151, 500, :s).is_clear_astern_of(ahead)
  expect not boat_at(-300, 500, :w).is_clear_astern_of(ahead)
}

test "the windward boat is on the side that the wind comes from" {
  heading = each(Heading.ne, Heading.e, Heading.se, Heading.sw, Heading.w, Heading.nw)
  expect boat_at(0, 500, heading).is_windward_of(boat_at(0, 0, heading))
  expect not boat_at(0, 0, heading).is_windward_of(boat_at(0, 500, heading))
}

test "dead downwind, windward depends on the tack" {
  (west, east) = (boat_at(0, 0, :s), boat_at(500, 0, :s))
  expect west.is_windward_of(east)
  expect Boat { ..east, tack: :port }.is_windward_of(Boat { ..west, tack: :port })
}
