import ./fixtures { boat_at, sailed, under_way }

// Both boats have rounded, and are running for the line.
fn running_home(red_y: Int, blue_y: Int) -> Scene {
  Scene { ..under_way(boat_at(0, red_y, :s), boat_at(900, blue_y, :s)), roundings: Pair.by(_ => 1) }
}

test "the first boat home wins, and ends the round" {
  seconds = sailed(running_home(360, 361), "....", "....")
  expect seconds.size == 2 and last_of(seconds).finish() == :won(:red)
}

test "in the same second, the boat further past the line wins" {
  expect last_of(sailed(running_home(100, 99), "....", "....")).finish() == :won(:blue)
  expect last_of(sailed(running_home(100, 100), "....", "....")).finish() == :dead_heat
}

test "a boat can't finish without rounding, or with a penalty to serve" {
  home = running_home(100, 700)
  start = each(
    Scene { ..home, roundings: Pair { red: 0, blue: 1 } },
    Scene { ..home, penalty_seconds: Pair { red: 5, blue: 0 } },
  )
  expect last_of(sailed(start, "....", "....")).finish() == :won(:blue)
}

test "a race finishes at its own line" {
  start = Scene { ..running_home(3_860, 3_861), line_y: 3_500 }
  seconds = sailed(start, "....", "....")
  expect seconds.size == 2 and last_of(seconds).finish() == :won(:red)
}

test "a race that nobody finishes is drawn after 40 rounds" {
  seconds = sailed(Scene.starting(), "eeee ".repeat(40), "eeee ".repeat(40))
  expect seconds[158].finish() is none and seconds[159].finish() == :out_of_time
}
