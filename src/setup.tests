import random
import ./fixtures { sailed }
import ./right_of_way { Duty, Zone }
import ./slow_models { can_avoid_a_penalty, can_both_get_through }

fn placed(x: X, y: Y, heading: Heading) -> Placing { Placing { x, y, heading } }

fn running(x: X, y: Y, tack: Tack, has_rounded: Bool) -> Placing {
  Placing { x, y, heading: :s, tack, has_rounded }
}

fn flaw(red: Placing, blue: Placing, line_y: LineY = 0) -> Flaw? {
  flaw_in(Setup { red, blue, line_y }.scene())
}

test "a boat's speed and tack follow from her heading unless they're given" {
  blue = Placing { x: 900, y: 7, heading: :s, speed: 0, tack: :port, has_rounded: true }
  start = Setup { red: placed(-900, 0, :w), blue, line_y: 5 }.scene()
  expect start.boats.red
    == Boat { at: Point { x: -900, y: 0 }, heading: :w, speed: 240, tack: :starboard }
  expect start.boats.blue == Boat { at: Point { x: 900, y: 7 }, heading: :s, speed: 0, tack: :port }
  expect start.roundings == Pair { red: 0, blue: 1 } and start.line_y == 5

  expect Setup { red: placed(-900, 0, :ne), blue: placed(900, 0, :nw) }.scene() == Scene.starting()
}

test "boats have to be 4 m apart, with room for the one keeping clear to escape" {
  red = placed(0, 1_000, :ne)
  expect flaw(red, placed(399, 1_000, :nw)) == :too_close
  expect flaw(red, placed(each(400, 550), 1_000, :nw)) == :no_escape
  expect flaw(red, placed(575, 1_000, :nw)) is none

  start = Setup { red, blue: placed(575, 1_000, :nw) }.scene()
  expect sailed(start, "LLL.", "....").all(scene => scene.penalties().is_empty())
}

test "a boat may be in the zone, but not on the mark" {
  other = placed(2_000, 1_000, :nw)
  expect flaw(placed(149, 5_000, :e), other) == :on_mark
  expect flaw(other, placed(149, 5_000, :e)) == :on_mark

  clear = each(placed(150, 5_000, :e), placed(0, 4_101, :ne), placed(0, 4_100, :ne))
  expect flaw(clear, other) is none and flaw(other, clear) is none
}

test "neither boat may be bound to touch the mark, even with right of way" {
  (on_port, on_starboard) = (placed(-110, 4_890, :ne), placed(110, 4_890, :nw))
  expect flaw(on_port, placed(2_000, 1_000, :nw)) == :no_escape

  other = placed(2_000, 1_000, :ne)
  expect flaw(on_starboard, other) == :no_escape_from_mark
  expect flaw(other, on_starboard) == :no_escape_from_mark

  // The refusal's advice works.
  expect flaw(Placing { ..on_starboard, speed: 0 }, other) is none
  expect flaw(Placing { ..on_starboard, heading: :w }, other) is none

  // Here easing would put her on the mark, but she can steer round it.
  further = placed(200, 4_800, :nw)
  seconds = sailed(Setup { red: further, blue: other }.scene(), "eeee", "....")
  expect seconds.any(scene => scene.hit_mark.red) and flaw(further, other) is none
}

test "a boat with right of way isn't left to choose between the mark and a foul" {
  (red, blue) = (placed(110, 4_800, :nw), placed(0, 4_400, :ne))
  expect flaw(red, placed(2_000, 1_000, :ne)) is none
  expect flaw(red, blue) == :no_escape_from_mark and flaw(blue, red) == :no_escape_from_mark
}

test "a start in the zone has the mark-room of sailing in, whichever color each boat is" {
  (one, other) = each((Color.red, Color.blue), (Color.blue, Color.red))
  rows: List<(Placing, Placing, Color?, Color?, Bool, Color, Int)> = [
    (placed(0, 4_101, :ne), placed(600, 3_600, :ne), one, one, true, other, 3),
    (placed(700, 4_600, :nw), placed(500, 4_100, :nw), one, other, false, one, 3),
    (placed(800, 4_750, :nw), placed(450, 4_400, :nw), none, other, false, one, 3),
    (placed(800, 5_000, :w), placed(200, 5_300, :w), none, other, false, one, 3),
    (placed(-500, 4_500, :ne), placed(700, 4_600, :nw), none, none, false, one, 2),
    (placed(0, 4_101, :ne), placed(2_000, 1_000, :nw), one, one, false, one, 2),
  ]
  for (hers, others, first, mark_room, was_first_inside, keeps_clear, rule) in rows {
    placings = Pair.by(color => if color == one { hers } else { others })
    start = Setup { red: placings.red, blue: placings.blue }.scene()
    expect start.rights.zone == Zone { first, mark_room, was_first_inside }
    expect start.rights.duty.boat == keeps_clear and start.rights.duty.rule.number == rule
    expect start.second == 0 and start.time_to_respond_until() is none and flaw_in(start) is none
  }
}

test "a start on the edge of the zone has no mark-room" {
  start = Setup { red: placed(0, 4_100, :ne), blue: placed(600, 3_600, :ne) }.scene()
  expect start.rights.zone is none and start.rights.duty == Duty { boat: :red, rule: :overlapped }
  expect flaw_in(start) is none
}

test "mark-room from the start is lost by tacking" {
  start = Setup { red: placed(800, 4_750, :nw), blue: placed(450, 4_400, :nw) }.scene()
  seconds = sailed(start, "....", "RR..")
  expect seconds[0].boats.blue.is_tacking
  expect seconds[0].rights.zone == Zone { first: none, mark_room: none }
  expect seconds[0].rights.duty == Duty { boat: :blue, rule: :tacking }
  expect seconds.all(scene => scene.penalties().is_empty())
}

test "mark-room from the start is kept by a boat that has yet to enter, and lost when she leaves" {
  start = Setup { red: placed(700, 4_600, :nw), blue: placed(500, 4_000, :nw) }.scene()
  seconds = sailed(start, "eeee eeee eeee", "e... LL.. ....")
  inside = seconds.map(scene => is_in_zone(scene.boats.blue))
  left_at = inside.find_last_where(it => it) else panic("she never entered")
  expect not inside[0] and left_at < 11
  for at, scene in seconds {
    expect scene.rights.zone?.first == :red
    expect (scene.rights.zone?.mark_room == :blue) == (at <= left_at)
  }
}

test "neither boat may have finished, wherever the line is" {
  (line_y, other) = (each(0, 3_000), placed(2_000, 1_000, :nw))
  home = Placing { x: 0, y: line_y, heading: :ne, has_rounded: true }
  expect flaw(home, other, line_y) == :already_finished
  expect flaw(other, home, line_y) == :already_finished
  expect flaw(Placing { ..home, y: line_y + 1 }, other, line_y) is none
  expect flaw(Placing { ..home, has_rounded: false }, other, line_y) is none
}

test "one of rules 1 to 5 has to say who keeps clear" {
  // Each is clear astern of the other.
  expect flaw(placed(0, 1_000, :ne), running(0, 400, :port, false)) == :no_right_of_way

  // So they are here, where it takes mark-room to separate them.
  expect flaw(placed(-400, 5_600, :ne), running(-400, 5_000, :port, false)) == :no_right_of_way
  expect flaw(placed(-400, 6_000, :ne), running(-400, 5_400, :port, false)) is none
}

test "the first flaw that applies is the one that's given" {
  expect flaw(placed(0, 4_200, :ne), placed(0, 3_900, :nw)) == :too_close
  expect flaw(placed(100, 5_000, :e), placed(400, 5_000, :nw)) == :too_close
  expect flaw(placed(100, 5_000, :e), running(0, 0, :port, true)) == :on_mark
  expect flaw(placed(0, 1_000, :ne), running(0, 400, :port, true), 400) == :already_finished
}

test "a boat that starts rounded finishes at the set-up's line, and one that doesn't can't" {
  (red, blue) = (running(-1_000, 4_000, :port, true), running(1_000, 4_000, :starboard, false))
  seconds = sailed(Setup { red, blue, line_y: 3_500 }.scene(), "....", "....")
  expect seconds.size == 3 and seconds[2].finish() == :won(:red)
  expect seconds[2].boats.red.at.y == 3_460 and seconds[2].boats.blue.at.y == 3_460
}

test "going back past the mark undoes the rounding that a boat starts with" {
  red = Placing { x: -300, y: 6_000, heading: :e, has_rounded: true }
  seconds = sailed(Setup { red, blue: placed(2_000, 0, :nw) }.scene(), "....", "....")
  expect seconds.map(scene => scene.has_rounded(:red)) == [true, false, false, false]
}

// A boat on any heading that's allowed, up to 5 m either way from this point.
fn placed_near(edit rng: random.Rng, x: Int, y: Int) -> Placing {
  heading = Heading.ne.turned(rng.below(13))
  Placing {
    x: x + rng.below(1_000) - 500,
    y: y + rng.below(1_000) - 500,
    heading,
    speed: if rng.below(3) == 0 { rng.below(heading.top_speed) } else { none },
    tack: tack_on(heading, Tack.all[rng.below(2)]),
    has_rounded: rng.below(2) == 0,
  }
}

// Returns a set-up's flaw, having held it to the slow model and tried the colors both ways.
fn modeled_flaw(red: Placing, blue: Placing, line_y: LineY) -> Flaw? {
  (start, found) = (Setup { red, blue, line_y }.scene(), flaw(red, blue, line_y))
  expect flaw(blue, red, line_y) == found
  if found is some(:too_close | :on_mark | :already_finished | :no_right_of_way) { return found }

  can_each_escape = Color.all.all(boat => can_avoid_a_penalty(start, boat))
  expect (found is none) == (can_each_escape and can_both_get_through(start))
  expect (found == :no_escape_for_both) == (can_each_escape and found is not none)
  found
}

test "a set-up near the zone and the line is refused just if a boat can't avoid a penalty" {
  var rng = random.new(5), flaws = List<Flaw?>()
  for _ in 0..5_000 {
    (red, blue) = (placed_near(edit rng, 500, 3_900), placed_near(edit rng, 500, 3_900))
    flaws.push(modeled_flaw(red, blue, 3_000 + rng.below(1_000)))
  }

  expect flaws.count(it => it is none) > 500 and flaws.count(it => it == :no_escape) > 50
}

// A boat that's heading for the mark, from about 1.5 to 2.5 m away.
fn nearing_the_mark(edit rng: random.Rng) -> Placing {
  (her, gap) = (placed_near(edit rng, 0, 5_000), 150 + rng.below(100))
  Placing {
    ..her,
    x: rng.below(60) - 30 - her.heading.east * gap / 1_000,
    y: rng.below(60) + 4_970 - her.heading.north * gap / 1_000,
  }
}

test "a set-up at the mark is refused just if a boat can't avoid a penalty" {
  var rng = random.new(7), flaws = List<Flaw?>()
  for _ in 0..1_000 {
    flaws.push(modeled_flaw(nearing_the_mark(edit rng), placed_near(edit rng, 0, 5_000), 4_000))
  }

  expect flaws.count(it => it is none) > 200 and flaws.count(it => it == :no_escape) > 10
  expect flaws.count(it => it == :no_escape_from_mark) > 10
}

test "both boats can get through round 1 of any set-up that's accepted at the mark" {
  set_time_limit(120s)
  var rng = random.new(9), accepted = 0, refused = 0
  for _ in 0..5_000 {
    start = Setup { red: nearing_the_mark(edit rng), blue: placed_near(edit rng, 0, 5_000) }.scene()
    found = flaw_in(start)
    if found is not none and found != :no_escape_for_both { continue }

    expect can_both_get_through(start) == (found is none)
    if found is none { accepted += 1 } else { refused += 1 }
  }

  expect accepted > 1_000 and refused > 0
}
