// The tests of race's parts are beside those parts, and use the helpers here.
import ./boat { hull_length }
import ./fixtures { boat_at, sailed, under_way }
import ./geometry { Heading }
import ./rulebook { foul_distance }

// Each foul, with its second.
fn fouls(start: Scene, red: Str, blue: Str) -> List<(Int, Color, Rule)> {
  sailed(start, red, blue)
    .filter_map(scene => scene.foul.map(foul => (scene.second, foul.boat, foul.rule)))
}

// The boat that keeps clear at `second`, her rule, and the time to respond that she's shown.
fn shown_at(second: Int, start: Scene, red: Str, blue: Str) -> (Color, Int, Int?) {
  scene = sailed(start, red, blue)[second - 1]
  (scene.rights.duty.boat, scene.rights.duty.rule.number, scene.time_to_respond_until())
}

fn last_of(seconds: [Scene]) -> Scene { seconds.last() else panic("no second was sailed") }

test "port sails into starboard, and is penalized once" {
  expect fouls(Scene.starting(), ".... .... ....", ".... .... ....") == [(6, :red, :opposite_tacks)]
}

test "port ducks, or tacks away, and there's no foul" {
  expect fouls(Scene.starting(), each("..R. ..L. ....", "..LL .... ...."), ".... .... ....") == []
}

test "a boat that runs into one that has slowed ahead of her" {
  expect fouls(under_way(boat_at(0, 0, :e), boat_at(-500, 0, :e)), "e...", "....")
    == [(1, :blue, :clear_astern)]
}

test "a penalty is twelve seconds at half power" {
  seconds = sailed(Scene.starting(), ".... ".repeat(5), ".... ".repeat(5))
  expect seconds.map(scene => scene.penalty_seconds.red)[4..]
    == [0, 12, 11, 10, 9, 8, 7, 6, 5, 4, 3, 2, 1, 0, 0, 0]
  expect seconds.map(scene => scene.boats.red.speed)[5..]
    == [180, 135, 112, 101, 95, 92, 91, 90, 90, 90, 90, 90, 90, 135, 157]
}

test "fouling doesn't pay, even against a wide duck" {
  steady = ".... ".repeat(6)
  fouled = last_of(sailed(Scene.starting(), steady, steady))
  ducked = last_of(sailed(Scene.starting(), "..R. ..L. .... .... .... ....", steady))
  expect ducked.boats.red.at.y > fouled.boats.red.at.y + 200
}

test "touching the mark is one penalty, however long it lasts" {
  seconds = sailed(under_way(boat_at(300, mark.y + 50, :w), boat_at(0, 0, :nw)), "e.e.", "....")
  expect seconds.map(scene => scene.hit_mark.red) == [false, true, false, false]
  expect seconds[1].penalty_seconds.red == 12
}

test "a fast boat can clip the mark's circle between two looks, but not sail over the mark" {
  (miss, phase) = (each(0, 89, 91), each(0..240))
  start = under_way(boat_at(400 + phase, mark.y + miss, :w), boat_at(0, 0, :nw))
  is_penalized = sailed(start, "....", "....").any(scene => scene.hit_mark.red)
  expect is_penalized == (miss < 90 or phase != 200)
}

test "a boat astern on the run takes the leader's wind, and catches up" {
  shadowed =
    last_of(sailed(under_way(boat_at(0, 2_000, :s), boat_at(299, 3_199, :s)), "....", "...."))
  expect shadowed.boats.red.speed == 137 and shadowed.boats.blue.speed == 180

  chaser = each(boat_at(300, 3_000, :s), boat_at(0, 3_200, :s))
  expect last_of(sailed(under_way(boat_at(0, 2_000, :s), chaser), "....", "....")).boats.red.speed
    == 180
}

test "hulls can't touch and part again between two of the umpire's looks" {
  // At worst, the boats pass head on, and are nearest halfway through the second.
  half_of_closing = each(Heading.all).top_speed
  expect hull_length.pow(2) + half_of_closing.pow(2) < foul_distance.pow(2)
}
