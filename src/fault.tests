import ./drawn_races { close_quarters, random_rounds }
import ./drills { Drill }
import ./fixtures { boat_at, opening, sailed }
import ./reasoning
import ./umpire { red_keeps_clear }

// The ruling on a foul that has no culprit, when neither boat is protected.
fn blame(rights: Rights, second: Int, clear_without: Pair<Bool>, anyway_at: Int?) -> Foul {
  scene = Scene { ..Scene.starting(), second, rights }
  unprotected = Times { ..scene.times(), running: Pair { red: [], blue: [] } }
  scene.fault(unprotected, Turns { clear_without, anyway_at })
}

// Whose turn it was that brought the boats together.
const no_turn = Pair { red: false, blue: false }

fn turn_by(color: Color) -> Pair<Bool> { Pair.by(it => it == color) }

// Whether this second's foul would be under rule 8, if the umpire looked no further.
fn looks_like_rule_8(scene: Scene, start: Scene) -> Bool {
  (rights, turned_in) = (scene.rights, clear_without_turn(scene.unturned))
  stand_on = rights.duty.boat.other()
  rights.since <= start.second
    and turned_in.of(stand_on)
    and rights.zone?.mark_room != stand_on
    and (turned_in.of(rights.duty.boat) or not scene.times().is_owed_at(scene.second))
}

test "a foul is the fault of the boat that had to keep clear" {
  expect blame(red_keeps_clear(0, false), 1, no_turn, none)
    == Foul { boat: :red, rule: :overlapped }
}

test "time to respond lasts for the rest of the round, and two seconds of the next" {
  since = each(5..=8)
  rights = red_keeps_clear(since, true)
  for second in since..=10 {
    expect blame(rights, second, no_turn, none) == Foul { boat: :blue, rule: :time_to_respond }
  }

  expect blame(rights, 11, no_turn, none) == Foul { boat: :red, rule: :overlapped }
}

test "a boat can't use her time to respond to ram, once she has seen the change" {
  rights = red_keeps_clear(6, true)
  expect blame(rights, 8, turn_by(:red), none).boat == :blue
  expect blame(rights, 9, turn_by(:red), none).boat == :red
}

test "a right-of-way boat may not turn into the other, unless she has mark-room" {
  rights = red_keeps_clear(0, false)
  expect blame(rights, 2, turn_by(:blue), none) == Foul { boat: :blue, rule: :changing_course }

  rounding = Rights { ..rights, zone: Zone { first: :blue, mark_room: :blue } }
  expect blame(rounding, 2, turn_by(:blue), none).boat == :red
}

test "a later foul lifts rule 8, and is only cited where that rule would have applied" {
  rights = red_keeps_clear(0, false)
  expect blame(rights, 2, turn_by(:blue), 4) == Foul { boat: :red, rule: :overlapped, anyway_at: 4 }
  expect blame(rights, 2, no_turn, 4) == Foul { boat: :red, rule: :overlapped }

  // Red's time to respond comes first, unless she turned in too.
  owed = red_keeps_clear(6, true)
  expect blame(owed, 9, turn_by(:blue), 11) == Foul { boat: :blue, rule: :time_to_respond }
  expect blame(owed, 9, Pair.by(_ => true), 11)
    == Foul { boat: :red, rule: :overlapped, anyway_at: 11 }
}

test "a turn that was chosen while keeping clear isn't held against a boat that's handed right of way" {
  expect blame(red_keeps_clear(6, false), 7, turn_by(:blue), none).boat == :red
}

test "starboard bears away into a boat that's ducking her" {
  expect fouls(Scene.starting(), "..R. ....", ".... L...") == [(5, :blue, :changing_course)]
}

test "starboard luffs to avoid port, which only puts off the foul" {
  // Without her turn in round 1, the foul would have been a second beyond the umpire's look ahead.
  expect fouls(Scene.starting(), ".... ....", "l..e ....") == [(6, :blue, :time_to_respond)]
  expect fouls(Scene.starting(), ".... ....", "l..e R...") == [(7, :red, :opposite_tacks)]
}

test "starboard's turn brings forward a foul that port would have committed a second later" {
  expect fouls(Scene.starting(), ".... ....", "...e ....") == [(7, :red, :opposite_tacks)]
  expect fouls(Scene.starting(), ".... ....", "...e .L..") == [(6, :red, :opposite_tacks)]
}

test "a foul that was coming in the round's last second is port's, with starboard's easing kept" {
  expect fouls(Scene.starting(), ".... ....", "...r ..e.") == [(8, :red, :opposite_tacks)]
  expect fouls(Scene.starting(), ".... ....", "...r L.e.") == [(6, :red, :opposite_tacks)]
}

test "a foul that was coming anyway keeps its rule, whichever the later one would have had" {
  expect fouls(Scene.starting(), ".... .... .L..", ".r.. ..e. ....") == [(12, :red, :tacking)]
  expect fouls(Scene.starting(), ".... .... .L..", ".r.. ..e. L...") == [(9, :red, :opposite_tacks)]
}

test "a foul that would only have come in the next round doesn't excuse a turn" {
  expect fouls(Scene.starting(), ".... .... ....", ".r.. .... ....") == [(9, :red, :opposite_tacks)]
  expect fouls(Scene.starting(), ".... ....", ".r.. .L..") == [(7, :blue, :changing_course)]
}

test "a boat can't steer a coming foul into her own time to respond" {
  expect fouls(Scene.starting(), ".... ....", "..RL ....") == [(7, :red, :opposite_tacks)]
  expect fouls(Scene.starting(), ".... .R..", "..RL ....") == [(6, :red, :opposite_tacks)]
}

test "a foul that would only have come after the finish doesn't excuse a ram at the line" {
  red = ".... .... .... .... .e.. .... LrLl .... .... .... ...R LLL. ..L. RL.. .... .... .... .... R.L. ...r l... l.L."
  blue = "...R L... .... .... .... .... ...R R..e erl. .rl. .... .elr ..L. L..L .L.L .... .... .... .... .... .... "
  end = last_of(sailed(Scene.starting(), red, blue + "R.l."))
  expect end.second == 85 and end.finish() == :won(:red)
  expect end.penalties().map(penalty => (penalty.boat, penalty.rule)) == [(:blue, :changing_course)]

  held = last_of(sailed(Scene.starting(), red, blue + "...."))
  expect held.second == 85 and held.finish() == :won(:red) and held.foul is none
}

test "a foul that would have come after the finish, and before the real one, doesn't excuse a turn" {
  (red, blue) = (boat_at(0, 240, :ese), boat_at(420, 130, :se))
  expect fouls(opening(red, blue, 1), "....", "llRL") == [(3, :blue, :changing_course)]
  end = last_of(sailed(opening(red, blue, 1), "....", "llRL"))
  expect end.second == 3 and end.finish() == :won(:red)

  // Without their roundings, the race would have gone on to that foul.
  expect fouls(opening(red, blue), "....", "llRL") == [(3, :red, :clear_astern)]

  expect fouls(opening(boat_at(0, 100, :e), boat_at(660, 220, :se), 1), "....", "leLr")
    == [(4, :blue, :changing_course)]
}

test "a boat that could have finished clear can't stay in the race to ram" {
  start = opening(boat_at(0, 140, :sw), boat_at(-500, 590, :sse), 1)
  expect fouls(start, "r.Lr", "....") == [(2, :red, :changing_course)]
  end = last_of(sailed(start, "r.Lr", "...."))
  expect end.second == 4 and end.finish() == :won(:blue)
}

test "starboard luffs out of the wind shadow that would have kept her clear" {
  expect fouls(Scene.starting(), ".... ....", "rL.e ....") == []
  expect fouls(Scene.starting(), ".... ....", "rL.e r...") == [(7, :blue, :changing_course)]
}

test "a boat that couldn't have got clear by holding her heading keeps her time to respond" {
  expect fouls(Scene.starting(), ".R.. ....", ".RL. le.R") == [(6, :blue, :time_to_respond)]
  expect fouls(Scene.starting(), ".R.. l..r", ".RL. le.R") == [(6, :blue, :time_to_respond)]
}

test "a later foul in the round sailed again lifts rule 8, is cited, and changes no other ruling" {
  var lifted = 0, upheld = 0, at_the_finish = 0
  for (start, moves) in random_rounds() {
    round = sail_round(start, moves)
    for scene in round {
      foul = scene.foul else continue
      words = reasoning.for_penalty(round, scene.penalties()[0])
      if not looks_like_rule_8(scene, start) {
        expect foul.rule != :changing_course and not words.contains("anyway")
        continue
      }

      duty = scene.rights.duty
      steady = sail_round(start, steadied(moves, duty.boat.other()))
      if steady.first_where(it => it.second > scene.second and it.foul is not none) is some(later) {
        expect (foul.boat, foul.rule) == (duty.boat, duty.rule)
        expect words.contains("fouled anyway at second {later.second}.")
        lifted += 1
        if later.finish() is not none { at_the_finish += 1 }
      } else {
        expect (foul.boat, foul.rule) == (duty.boat.other(), :changing_course)
        upheld += 1
      }
    }
  }

  expect lifted > 500 and upheld > 500 and at_the_finish > 10
}

test "a boat that turns into a steady one isn't excused by losing right of way" {
  expect fouls(opening(boat_at(0, 2_000, :sw), boat_at(-600, 2_450, :sw)), "R...", "....")
    == [(3, :red, :clear_astern)]
  expect fouls(Drill.luffing.setup().scene(), ".... ..R.", "..r. ....")
    == [(8, :red, :clear_astern)]
  expect fouls(Scene.starting(), ".Ll. .... ..LL ....", ".... ..Ll .... .R..")
    == [(16, :blue, :clear_astern)]
}

test "a boat that turns into a steady one isn't excused, though she'd have lost right of way anyway" {
  expect fouls(opening(boat_at(0, 2_000, :nw), boat_at(-400, 2_000, :s)), "LLLL", "....")
    == [(1, :red, :clear_astern)]
}

test "a boat can't win by turning into a steady one" {
  start = opening(boat_at(0, 1_200, :ese), boat_at(-500, 1_350, :se), 1)
  (red, blue) = (".R.. .... ....", ".... .... ....")
  expect fouls(start, red, blue) == [(4, :red, :overlapped)]
  end = last_of(sailed(start, red, blue))
  expect end.second == 9 and end.finish() == :won(:blue)
}

test "when both boats turn, one that alone caused the foul isn't excused" {
  expect fouls(opening(boat_at(0, 2_000, :w), boat_at(300, 1_500, :wsw)), "L...", "r...")
    == [(2, :red, :overlapped)]
}

test "protection doesn't excuse a boat that alone caused the foul" {
  expect fouls(opening(boat_at(700, 4_500, :wsw), boat_at(1_400, 3_600, :wnw)), ".L..", "....")
    == [(4, :red, :time_to_respond)]
}

test "a boat that turns into a protected one, the round after losing right of way, keeps her own rule" {
  start = opening(boat_at(0, 2_000, :wsw), boat_at(-500, 2_200, :sw))
  (red, blue) = ("le.. ....", "..e. .L..")
  scene = sailed(start, red, blue)[5]
  expect scene.times().is_owed_at(6) and scene.times().protects(:red)
  expect fouls(start, red, blue) == [(6, :blue, :overlapped)]
  for second in 3..=6 {
    (boat, _, until) = shown_at(second, start, red, blue)
    expect boat == :blue and until is none
  }
}

test "time to respond still excuses a boat if both caused the foul, or neither did" {
  expect fouls(opening(boat_at(0, 2_000, :ssw), boat_at(700, 1_700, :sse)), "L...", "R...")
    == [(3, :blue, :time_to_respond)]
  expect fouls(opening(boat_at(700, 4_500, :ese), boat_at(500, 4_000, :e)), "R...", "....")
    == [(1, :blue, :time_to_respond)]
}

test "protection moves a foul, neither it nor time excuses the culprit, and no other ruling changes" {
  var moved = 0, unprotected = 0, untimed = 0
  for judged in close_quarters() {
    scene = judged.scene
    foul = Foul { ..(scene.foul else continue), follows_late_turn: false }
    rights = scene.as_judged(judged.before).rights
    usual = blame(rights, scene.second, clear_without_turn(scene.unturned), foul.anyway_at)
    (duty, is_protected) = (rights.duty, judged.ruled.protected?.0 == usual.boat)
    if is_protected and judged.culprit == usual.boat {
      expect foul == usual
      unprotected += 1
    } else if is_protected {
      expect foul == Foul { boat: usual.boat.other(), rule: :time_to_respond }
      moved += 1
    } else if usual.rule is :time_to_respond and judged.culprit == duty.boat {
      expect foul == Foul { boat: duty.boat, rule: duty.rule }
      untimed += 1
    } else {
      expect foul == usual
    }
  }

  expect moved > 50 and unprotected > 0 and untimed > 20
}
