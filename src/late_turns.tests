import random
import ./drawn_races { random_move, random_rounds }
import ./drills { Drill }
import ./fixtures { boat_at, opening, sailed }
import ./slow_models { late_cause }

fn reaching_abreast() -> Scene { opening(boat_at(0, 2_000, :wsw), boat_at(100, 2_900, :wsw)) }

test "a late turn by the right-of-way boat gives the other time to respond" {
  for (start, red, blue, rule) in [
    (Drill.luffing.setup().scene(), "l... ..R. ....", ".... .... ....", 4),
    (Scene.starting(), ".... ...R ....", "...R .... ....", 1),
  ] {
    expect shown_at(8, start, red, blue) == (:blue, rule, 10)
    expect fouls(start, red, blue) == [(9, :red, :time_to_respond)]
  }
}

test "a late turn ends a boat's own time to respond" {
  start = opening(boat_at(0, 2_000, :sse), boat_at(600, 2_200, :se))
  expect shown_at(3, start, "L...", "....") == (:red, 5, 6)
  expect shown_at(4, start, "L...", "....") == (:red, 5, none)
  expect fouls(start, "L... ....", ".... ....") == [(5, :red, :clear_astern)]
}

test "after a late turn, the boat that made it has to get clear, and the other mustn't turn in" {
  expect shown_at(4, reaching_abreast(), "..R.", "....") == (:blue, 4, 6)
  expect fouls(reaching_abreast(), "..R. ....", ".... ....") == [(6, :red, :time_to_respond)]
  expect fouls(reaching_abreast(), "..R. L...", ".... ....") == []
  expect fouls(reaching_abreast(), "..R. ....", ".... L...") == [(5, :blue, :overlapped)]
}

test "a turn gives no time if the foul is three seconds off, or she has mark-room" {
  expect shown_at(4, reaching_abreast(), "...R", "....").2 is none
  expect fouls(reaching_abreast(), "...R ....", ".... ....") == [(7, :blue, :overlapped)]

  rounding = opening(boat_at(700, 4_500, :sw), boat_at(700, 5_000, :wsw))
  expect shown_at(4, rounding, "..R.", "....") == (:blue, 3, none)
  expect fouls(rounding, "..R. ....", ".... ....") == [(6, :blue, :mark_room)]
}

test "the look past a round's end stops at a finish" {
  (red, blue) = (boat_at(0, 800, :sw), boat_at(600, 900, :sw))
  (reds, blues) = ("..l. ....", ".... ....")
  expect shown_at(4, opening(red, blue), reds, blues) == (:blue, 5, 6)
  expect fouls(opening(red, blue), reds, blues) == [(6, :red, :time_to_respond)]

  rounded = opening(red, blue, 1)
  expect shown_at(4, rounded, reds, blues) == (:blue, 5, none)
  seconds = sailed(rounded, reds, blues)
  expect seconds.size == 5 and seconds[4].finish() == :won(:red)
  expect seconds.all(scene => scene.penalties().is_empty())
}

test "the umpire finds just the late turns that the slow model does, and none as the race is drawn" {
  var found = 0
  for (start, moves) in random_rounds() {
    boat = last_of(sail_round(start, moves)).late_culprit()
    expect boat == late_cause(start, steering(moves))
    if boat is none { continue }

    expect last_of(sail_round(Scene { ..start, second: 156 }, moves)).late_culprit() is none
    found += 1
  }

  expect found > 1_000
}

test "no foul is a steady boat's in the two seconds after her opponent's late turn" {
  var rng = random.new(8), spared = 0
  for (start, moves) in random_rounds() {
    boat = late_cause(start, steering(moves)) else continue
    end = last_of(sail_round(start, moves))
    if end.rights.zone?.mark_room == boat { continue }

    for _ in 0..10 {
      next = steadied(Pair.by(_ => random_move(edit rng)), boat.other())
      for scene in sail_round(end, next).first_items(2) {
        expect scene.foul?.boat != boat.other()
        if scene.foul is not none { spared += 1 }
      }
    }
  }

  expect spared > 10_000
}
