import random
import ./boat { hull_length }
import ./drawn_races { close_quarters, random_encounters, random_move, random_rounds }
import ./drills { Drill }
import ./fixtures { boat_at, moves, opening, sailed, under_way }
import ./geometry { Heading }
import ./reasoning
import ./rulebook { foul_distance }
import ./slow_models { can_keep_clear, late_cause }

// Each foul, with its second.
fn fouls(start: Scene, red: Str, blue: Str) -> List<(Int, Color, Rule)> {
  sailed(start, red, blue)
    .filter_map(scene => scene.foul.map(foul => (scene.second, foul.boat, foul.rule)))
}

// Both boats have rounded, and are running for the line.
fn running_home(red_y: Int, blue_y: Int) -> Scene {
  Scene { ..under_way(boat_at(0, red_y, :s), boat_at(900, blue_y, :s)), roundings: Pair.by(_ => 1) }
}

fn last_of(seconds: [Scene]) -> Scene { seconds.last() else panic("no second was sailed") }

test "port sails into starboard, and is penalized once" {
  expect fouls(Scene.starting(), ".... .... ....", ".... .... ....") == [(6, :red, :opposite_tacks)]
}

test "port ducks, or tacks away, and there's no foul" {
  expect fouls(Scene.starting(), each("..R. ..L. ....", "..LL .... ...."), ".... .... ....") == []
}

test "starboard bears away into a boat that's ducking her" {
  expect fouls(Scene.starting(), "..R. ....", ".... L...") == [(5, :blue, :changing_course)]
}

test "starboard luffs to avoid port, which only puts off the foul" {
  // Without her turn in round 1, the foul would have been a second beyond the umpire's look ahead.
  expect fouls(Scene.starting(), ".... ....", "l..e ....") == [(6, :blue, :time_to_respond)]
  expect fouls(Scene.starting(), ".... ....", "l..e R...") == [(7, :red, :opposite_tacks)]
}

test "starboard's turn brings forward a foul that port would have committed a second later" {
  expect fouls(Scene.starting(), ".... ....", "...e ....") == [(7, :red, :opposite_tacks)]
  expect fouls(Scene.starting(), ".... ....", "...e .L..") == [(6, :red, :opposite_tacks)]
}

test "a foul that was coming in the round's last second is port's, with starboard's easing kept" {
  expect fouls(Scene.starting(), ".... ....", "...r ..e.") == [(8, :red, :opposite_tacks)]
  expect fouls(Scene.starting(), ".... ....", "...r L.e.") == [(6, :red, :opposite_tacks)]
}

test "a foul that was coming anyway keeps its rule, whichever the later one would have had" {
  expect fouls(Scene.starting(), ".... .... .L..", ".r.. ..e. ....") == [(12, :red, :tacking)]
  expect fouls(Scene.starting(), ".... .... .L..", ".r.. ..e. L...") == [(9, :red, :opposite_tacks)]
}

test "a foul that would only have come in the next round doesn't excuse a turn" {
  expect fouls(Scene.starting(), ".... .... ....", ".r.. .... ....") == [(9, :red, :opposite_tacks)]
  expect fouls(Scene.starting(), ".... ....", ".r.. .L..") == [(7, :blue, :changing_course)]
}

test "a boat can't steer a coming foul into her own time to respond" {
  expect fouls(Scene.starting(), ".... ....", "..RL ....") == [(7, :red, :opposite_tacks)]
  expect fouls(Scene.starting(), ".... .R..", "..RL ....") == [(6, :red, :opposite_tacks)]
}

test "a foul that would only have come after the finish doesn't excuse a ram at the line" {
  red = ".... .... .... .... .e.. .... LrLl .... .... .... ...R LLL. ..L. RL.. .... .... .... .... R.L. ...r l... l.L."
  blue = "...R L... .... .... .... .... ...R R..e erl. .rl. .... .elr ..L. L..L .L.L .... .... .... .... .... .... "
  end = last_of(sailed(Scene.starting(), red, blue + "R.l."))
  expect end.second == 85 and end.finish() == :won(:red)
  expect end.penalties().map(penalty => (penalty.boat, penalty.rule)) == [(:blue, :changing_course)]

  held = last_of(sailed(Scene.starting(), red, blue + "...."))
  expect held.second == 85 and held.finish() == :won(:red) and held.foul is none
}

test "a foul that would have come after the finish, and before the real one, doesn't excuse a turn" {
  (red, blue) = (boat_at(0, 240, :ese), boat_at(420, 130, :se))
  expect fouls(opening(red, blue, 1), "....", "llRL") == [(3, :blue, :changing_course)]
  end = last_of(sailed(opening(red, blue, 1), "....", "llRL"))
  expect end.second == 3 and end.finish() == :won(:red)

  // Without their roundings, the race would have gone on to that foul.
  expect fouls(opening(red, blue), "....", "llRL") == [(3, :red, :clear_astern)]

  expect fouls(opening(boat_at(0, 100, :e), boat_at(660, 220, :se), 1), "....", "leLr")
    == [(4, :blue, :changing_course)]
}

test "a boat that could have finished clear can't stay in the race to ram" {
  start = opening(boat_at(0, 140, :sw), boat_at(-500, 590, :sse), 1)
  expect fouls(start, "r.Lr", "....") == [(2, :red, :changing_course)]
  end = last_of(sailed(start, "r.Lr", "...."))
  expect end.second == 4 and end.finish() == :won(:blue)
}

test "starboard luffs out of the wind shadow that would have kept her clear" {
  expect fouls(Scene.starting(), ".... ....", "rL.e ....") == []
  expect fouls(Scene.starting(), ".... ....", "rL.e r...") == [(7, :blue, :changing_course)]
}

test "a boat that couldn't have got clear by holding her heading keeps her time to respond" {
  expect fouls(Scene.starting(), ".R.. ....", ".RL. le.R") == [(6, :blue, :time_to_respond)]
  expect fouls(Scene.starting(), ".R.. l..r", ".RL. le.R") == [(6, :blue, :time_to_respond)]
}

test "a boat that tacks onto starboard too close has left no time to respond" {
  start = under_way(boat_at(0, 0, :ne), boat_at(900, 0, :ne))
  expect fouls(start, ".... ....", ".LL. ....") == [(4, :blue, :time_to_respond)]
}

test "from further off, the same tack leaves time, and port has to use it" {
  start = under_way(boat_at(0, 0, :ne), boat_at(1_650, 0, :ne))
  expect fouls(start, ".... ....", ".LL. ....") == [(7, :red, :opposite_tacks)]
  expect fouls(start, ".... LL..", ".LL. ....") == []
}

test "a boat that tacks under the other's bow can't claim time to respond" {
  start = under_way(boat_at(-700, 0, :nw), boat_at(0, 0, :nw))
  expect fouls(start, ".RR.", "....") == [(3, :red, :opposite_tacks)]
}

test "a boat that tacks in the other's face and then eases has still left no time" {
  expect fouls(Scene.starting(), ".... LLle", "L.r. ....") == [(8, :red, :time_to_respond)]
}

test "time to respond runs into the next round, whenever right of way comes back" {
  (red, blue) = each((".... LL.e e...", "L.r. .... ...."), (".L.. LLle ....", "L... .... ...."))
  expect fouls(Scene.starting(), red, blue) == [(9, :red, :time_to_respond)]
}

test "a boat whose own time has ended has to leave time" {
  expect fouls(Scene.starting(), ".... LLl. .e.e", "L.r. .... ....")
    == [(12, :blue, :time_to_respond)]
}

test "a boat that turned as she lost right of way isn't protected" {
  expect fouls(Scene.starting(), "...e LL.e", ".L.. .r..") == [(8, :blue, :time_to_respond)]
}

test "a foul against a protected boat keeps its rule, if it was the other's anyway" {
  expect fouls(Scene.starting(), ".... ....", "..R. L..R") == [(8, :blue, :tacking)]
}

test "losing right of way again doesn't put a boat's time behind the other's" {
  expect fouls(Scene.starting(), ".... LLLe ....", "L.r. ..e. ....")
    == [(9, :red, :time_to_respond)]
}

test "a boat that turns into a steady one isn't excused by losing right of way" {
  expect fouls(opening(boat_at(0, 2_000, :sw), boat_at(-600, 2_450, :sw)), "R...", "....")
    == [(3, :red, :clear_astern)]
  expect fouls(Drill.luffing.setup().scene(), ".... ..R.", "..r. ....")
    == [(8, :red, :clear_astern)]
  expect fouls(Scene.starting(), ".Ll. .... ..LL ....", ".... ..Ll .... .R..")
    == [(16, :blue, :clear_astern)]
}

test "a boat that turns into a steady one isn't excused, though she'd have lost right of way anyway" {
  expect fouls(opening(boat_at(0, 2_000, :nw), boat_at(-400, 2_000, :s)), "LLLL", "....")
    == [(1, :red, :clear_astern)]
}

test "a boat can't win by turning into a steady one" {
  start = opening(boat_at(0, 1_200, :ese), boat_at(-500, 1_350, :se), 1)
  (red, blue) = (".R.. .... ....", ".... .... ....")
  expect fouls(start, red, blue) == [(4, :red, :overlapped)]
  end = last_of(sailed(start, red, blue))
  expect end.second == 9 and end.finish() == :won(:blue)
}

test "when both boats turn, one that alone caused the foul isn't excused" {
  expect fouls(opening(boat_at(0, 2_000, :w), boat_at(300, 1_500, :wsw)), "L...", "r...")
    == [(2, :red, :overlapped)]
}

test "protection doesn't excuse a boat that alone caused the foul" {
  expect fouls(opening(boat_at(700, 4_500, :wsw), boat_at(1_400, 3_600, :wnw)), ".L..", "....")
    == [(4, :red, :time_to_respond)]
}

test "a boat that turns into a protected one, the round after losing right of way, keeps her own rule" {
  start = opening(boat_at(0, 2_000, :wsw), boat_at(-500, 2_200, :sw))
  (red, blue) = ("le.. ....", "..e. .L..")
  scene = sailed(start, red, blue)[5]
  expect scene.times().is_owed_at(6) and scene.times().protects(:red)
  expect fouls(start, red, blue) == [(6, :blue, :overlapped)]
  for second in 3..=6 {
    (boat, _, until) = shown_at(second, start, red, blue)
    expect boat == :blue and until is none
  }
}

test "time to respond still excuses a boat if both caused the foul, or neither did" {
  expect fouls(opening(boat_at(0, 2_000, :ssw), boat_at(700, 1_700, :sse)), "L...", "R...")
    == [(3, :blue, :time_to_respond)]
  expect fouls(opening(boat_at(700, 4_500, :ese), boat_at(500, 4_000, :e)), "R...", "....")
    == [(1, :blue, :time_to_respond)]
}

// The boat that keeps clear at `second`, her rule, and the time to respond that she's shown.
fn shown_at(second: Int, start: Scene, red: Str, blue: Str) -> (Color, Int, Int?) {
  scene = sailed(start, red, blue)[second - 1]
  (scene.rights.duty.boat, scene.rights.duty.rule.number, scene.time_to_respond_until())
}

test "a late turn by the right-of-way boat gives the other time to respond" {
  for (start, red, blue, rule) in [
    (Drill.luffing.setup().scene(), "l... ..R. ....", ".... .... ....", 4),
    (Scene.starting(), ".... ...R ....", "...R .... ....", 1),
  ] {
    expect shown_at(8, start, red, blue) == (:blue, rule, 10)
    expect fouls(start, red, blue) == [(9, :red, :time_to_respond)]
  }
}

test "a late turn ends a boat's own time to respond" {
  start = opening(boat_at(0, 2_000, :sse), boat_at(600, 2_200, :se))
  expect shown_at(3, start, "L...", "....") == (:red, 5, 6)
  expect shown_at(4, start, "L...", "....") == (:red, 5, none)
  expect fouls(start, "L... ....", ".... ....") == [(5, :red, :clear_astern)]
}

fn reaching_abreast() -> Scene { opening(boat_at(0, 2_000, :wsw), boat_at(100, 2_900, :wsw)) }

test "after a late turn, the boat that made it has to get clear, and the other mustn't turn in" {
  expect shown_at(4, reaching_abreast(), "..R.", "....") == (:blue, 4, 6)
  expect fouls(reaching_abreast(), "..R. ....", ".... ....") == [(6, :red, :time_to_respond)]
  expect fouls(reaching_abreast(), "..R. L...", ".... ....") == []
  expect fouls(reaching_abreast(), "..R. ....", ".... L...") == [(5, :blue, :overlapped)]
}

test "a turn gives no time if the foul is three seconds off, or she has mark-room" {
  expect shown_at(4, reaching_abreast(), "...R", "....").2 is none
  expect fouls(reaching_abreast(), "...R ....", ".... ....") == [(7, :blue, :overlapped)]

  rounding = opening(boat_at(700, 4_500, :sw), boat_at(700, 5_000, :wsw))
  expect shown_at(4, rounding, "..R.", "....") == (:blue, 3, none)
  expect fouls(rounding, "..R. ....", ".... ....") == [(6, :blue, :mark_room)]
}

test "the look past a round's end stops at a finish" {
  (red, blue) = (boat_at(0, 800, :sw), boat_at(600, 900, :sw))
  (reds, blues) = ("..l. ....", ".... ....")
  expect shown_at(4, opening(red, blue), reds, blues) == (:blue, 5, 6)
  expect fouls(opening(red, blue), reds, blues) == [(6, :red, :time_to_respond)]

  rounded = opening(red, blue, 1)
  expect shown_at(4, rounded, reds, blues) == (:blue, 5, none)
  seconds = sailed(rounded, reds, blues)
  expect seconds.size == 5 and seconds[4].finish() == :won(:red)
  expect seconds.all(scene => scene.penalties().is_empty())
}

test "a boat that runs into one that has slowed ahead of her" {
  expect fouls(under_way(boat_at(0, 0, :e), boat_at(-500, 0, :e)), "e...", "....")
    == [(1, :blue, :clear_astern)]
}

test "a penalty is twelve seconds at half power" {
  seconds = sailed(Scene.starting(), ".... ".repeat(5), ".... ".repeat(5))
  expect seconds.map(scene => scene.penalty_seconds.red)[4..]
    == [0, 12, 11, 10, 9, 8, 7, 6, 5, 4, 3, 2, 1, 0, 0, 0]
  expect seconds.map(scene => scene.boats.red.speed)[5..]
    == [180, 135, 112, 101, 95, 92, 91, 90, 90, 90, 90, 90, 90, 135, 157]
}

test "fouling doesn't pay, even against a wide duck" {
  steady = ".... ".repeat(6)
  fouled = last_of(sailed(Scene.starting(), steady, steady))
  ducked = last_of(sailed(Scene.starting(), "..R. ..L. .... .... .... ....", steady))
  expect ducked.boats.red.at.y > fouled.boats.red.at.y + 200
}

test "touching the mark is one penalty, however long it lasts" {
  seconds = sailed(under_way(boat_at(300, mark.y + 50, :w), boat_at(0, 0, :nw)), "e.e.", "....")
  expect seconds.map(scene => scene.hit_mark.red) == [false, true, false, false]
  expect seconds[1].penalty_seconds.red == 12
}

test "a fast boat can clip the mark's circle between two looks, but not sail over the mark" {
  (miss, phase) = (each(0, 89, 91), each(0..240))
  start = under_way(boat_at(400 + phase, mark.y + miss, :w), boat_at(0, 0, :nw))
  is_penalized = sailed(start, "....", "....").any(scene => scene.hit_mark.red)
  expect is_penalized == (miss < 90 or phase != 200)
}

test "a boat astern on the run takes the leader's wind, and catches up" {
  shadowed =
    last_of(sailed(under_way(boat_at(0, 2_000, :s), boat_at(299, 3_199, :s)), "....", "...."))
  expect shadowed.boats.red.speed == 137 and shadowed.boats.blue.speed == 180

  chaser = each(boat_at(300, 3_000, :s), boat_at(0, 3_200, :s))
  expect last_of(sailed(under_way(boat_at(0, 2_000, :s), chaser), "....", "....")).boats.red.speed
    == 180
}

test "the first boat home wins, and ends the round" {
  seconds = sailed(running_home(360, 361), "....", "....")
  expect seconds.size == 2 and last_of(seconds).finish() == :won(:red)
}

test "in the same second, the boat further past the line wins" {
  expect last_of(sailed(running_home(100, 99), "....", "....")).finish() == :won(:blue)
  expect last_of(sailed(running_home(100, 100), "....", "....")).finish() == :dead_heat
}

test "a boat can't finish without rounding, or with a penalty to serve" {
  home = running_home(100, 700)
  start = each(
    Scene { ..home, roundings: Pair { red: 0, blue: 1 } },
    Scene { ..home, penalty_seconds: Pair { red: 5, blue: 0 } },
  )
  expect last_of(sailed(start, "....", "....")).finish() == :won(:blue)
}

test "a race finishes at its own line" {
  start = Scene { ..running_home(3_860, 3_861), line_y: 3_500 }
  seconds = sailed(start, "....", "....")
  expect seconds.size == 2 and last_of(seconds).finish() == :won(:red)
}

test "a race that nobody finishes is drawn after 40 rounds" {
  seconds = sailed(Scene.starting(), "eeee ".repeat(40), "eeee ".repeat(40))
  expect seconds[158].finish() is none and seconds[159].finish() == :out_of_time
}

test "a boat is shown no time against a protected boat, and none beyond her own protection" {
  var cut_short = 0
  for judged in close_quarters() {
    (rights, second) = (judged.scene.rights, judged.scene.second)
    ends = judged.shown.ends else 0
    is_against_protected = judged.shown.protected is some((boat, _)) and boat != rights.duty.boat
    is_owed = second <= ends and not is_against_protected
    last = judged.shown.protected_until else ends
    expect judged.scene.time_to_respond_until() == if is_owed { some(last) } else { none }
    if is_owed and last < ends { cut_short += 1 }
  }

  expect cut_short > 10
}

test "a boat isn't shown a second time in which she can be penalized" {
  (red, blue) = (".... RL.. eeee", "L.R. R..R ..e.")
  seconds = sailed(Scene.starting(), red, blue)
  expect seconds[7..].map(scene => scene.rights.duty.boat) == [:red, :blue, :red, :red, :red]
  expect seconds[7..].map(scene => scene.time_to_respond_until()) == [10, none, 10, none, none]
  expect fouls(Scene.starting(), red, blue) == [(5, :blue, :tacking), (12, :red, :time_to_respond)]
}

test "every time that's shown is honored, in races that are two helms from that one" {
  (red, blue) = (moves(".... RL.. eeee ...."), moves("L.R. R..R ..e. ...."))
  var race = List.filled_by(16, at => Pair { red: red[at / 4][at % 4], blue: blue[at / 4][at % 4] })
  race[each(4..12)].red = each(Helm.all)
  race[each(4..12)].blue = each(Helm.all)
  for boat in Color.all {
    expect honors_the_time_in_any_report(Scene.starting(), race, boat)
  }
}

test "a boat's second time isn't shown, if the other's earlier one will come first" {
  var scene = Scene.starting(), seen = List<(Color?, Int?)>()
  for second in 6..=15 {
    (boat, since) = if second < 9 {
      (Color.blue, 6)
    } else if second == 9 {
      (Color.red, 9)
    } else {
      (Color.blue, 10)
    }

    rights = Rights { duty: Duty { boat, rule: :overlapped }, zone: none, since, was_gained: true }
    losses = scene.losses.after(second, rights, Pair.by(_ => Helm.straight))
    scene = Scene { ..scene, second, rights, losses }
    seen.push(
      (
        Pair.by(color => scene.times().protects(color)).only(it => it),
        scene.time_to_respond_until(),
      )
    )
  }

  expect seen[2] == (:blue, 10) and seen[3] == (:blue, none) and seen[4] == (:blue, 10)
  expect seen[5] == (:red, none) and seen[8] == (:red, none) and seen[9] == (none, none)
}

test "a turn is blamed only for a foul that it caused, in any of 20,000 openings" {
  var rng = random.new(3)
  for _ in 0..20_000 {
    var scene = Scene.starting()
    for _ in 0..3 {
      round = List.filled_by(4, _ => Pair.by(_ => Helm.all[rng.below(6)]))
      for boat in Color.all {
        expect blames_a_turn_only_for_a_foul_that_it_caused(scene, boat, round)
      }

      for at, helms in round { scene = scene.next(helms, round[at + 1..]) }
    }
  }
}

test "nothing after the finish counts in judging a turn, at the start, the mark or the line" {
  for (start, moves) in random_rounds() {
    for boat in Color.all {
      expect blames_a_turn_only_for_a_foul_that_it_caused(start, boat, steering(moves))
    }
  }
}

test "no foul is a steady boat's, if only her opponent's turns brought them together" {
  for (start, moves) in random_rounds() {
    for boat in Color.all {
      expect spares_a_boat_that_is_turned_into(start, boat, steadied(moves, boat))
    }
  }
}

test "the umpire finds just the late turns that the slow model does, and none as the race is drawn" {
  var found = 0
  for (start, moves) in random_rounds() {
    boat = last_of(sail_round(start, moves)).late_culprit()
    expect boat == late_cause(start, steering(moves))
    if boat is none { continue }

    expect last_of(sail_round(Scene { ..start, second: 156 }, moves)).late_culprit() is none
    found += 1
  }

  expect found > 1_000
}

test "no foul is a steady boat's in the two seconds after her opponent's late turn" {
  var rng = random.new(8), spared = 0
  for (start, moves) in random_rounds() {
    boat = late_cause(start, steering(moves)) else continue
    end = last_of(sail_round(start, moves))
    if end.rights.zone?.mark_room == boat { continue }

    for _ in 0..10 {
      next = steadied(Pair.by(_ => random_move(edit rng)), boat.other())
      for scene in sail_round(end, next).first_items(2) {
        expect scene.foul?.boat != boat.other()
        if scene.foul is not none { spared += 1 }
      }
    }
  }

  expect spared > 10_000
}

test "nobody breaks rule 8 in a round that would have had a foul without her turns" {
  for (start, moves) in random_rounds() {
    for boat in Color.all {
      expect blames_no_turn_for_a_foul_that_was_coming(start, boat, moves)
    }
  }
}

// Whether this second's foul would be under rule 8, if the umpire looked no further.
fn looks_like_rule_8(scene: Scene, start: Scene) -> Bool {
  (rights, turned_in) = (scene.rights, clear_without_turn(scene.unturned))
  stand_on = rights.duty.boat.other()
  rights.since <= start.second
    and turned_in.of(stand_on)
    and rights.zone?.mark_room != stand_on
    and (turned_in.of(rights.duty.boat) or not scene.times().is_owed_at(scene.second))
}

test "a later foul in the round sailed again lifts rule 8, is cited, and changes no other ruling" {
  var lifted = 0, upheld = 0, at_the_finish = 0
  for (start, moves) in random_rounds() {
    round = sail_round(start, moves)
    for scene in round {
      foul = scene.foul else continue
      words = reasoning.for_penalty(round, scene.penalties()[0])
      if not looks_like_rule_8(scene, start) {
        expect foul.rule != :changing_course and not words.contains("anyway")
        continue
      }

      duty = scene.rights.duty
      steady = sail_round(start, steadied(moves, duty.boat.other()))
      if steady.first_where(it => it.second > scene.second and it.foul is not none) is some(later) {
        expect (foul.boat, foul.rule) == (duty.boat, duty.rule)
        expect words.contains("fouled anyway at second {later.second}.")
        lifted += 1
        if later.finish() is not none { at_the_finish += 1 }
      } else {
        expect (foul.boat, foul.rule) == (duty.boat.other(), :changing_course)
        upheld += 1
      }
    }
  }

  expect lifted > 500 and upheld > 500 and at_the_finish > 10
}

test "a round's record gives the protection that it ended with" (rounds: List<Pair<Move>>) {
  var scene = Scene.starting()
  for moves in rounds {
    seconds = sail_round(scene, moves)
    scene = last_of(seconds)
    if scene.finish() is not none { break }
    expect losses_after(seconds, moves) == scene.losses
  }
}

test "a boat can get clear in her time to respond, in each of 3,000 drawn encounters" {
  owed = random_encounters()
    .filter(scene => scene.second % 4 == 0 and scene.times().is_owed_at(scene.second + 1))
  expect owed.size > 1_000
  for scene in owed { expect can_keep_clear(scene, scene.rights.duty.boat) }
}

test "a boat that's too slow to use her time to respond keeps the foul" {
  red = "eeee LeL. .R.e rl.. LelR Lr.R eeee ...."
  blue = ".... eRL. .... .... reeR el.. LLLe ...."
  expect shown_at(28, Scene.starting(), red, blue) == (:red, 1, 30)
  expect fouls(Scene.starting(), red, blue) == [(31, :red, :tacking)]
  expect not can_keep_clear(sailed(Scene.starting(), red, blue)[27], :red)
}

test "hulls can't touch and part again between two of the umpire's looks" {
  // At worst, the boats pass head on, and are nearest halfway through the second.
  half_of_closing = each(Heading.all).top_speed
  expect hull_length.pow(2) + half_of_closing.pow(2) < foul_distance.pow(2)
}
