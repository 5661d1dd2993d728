import ./drawn_races { close_quarters }
import ./umpire { red_keeps_clear }

// The ruling on a foul that has no culprit, when neither boat is protected.
fn blame(rights: Rights, second: Int, clear_without: Pair<Bool>, anyway_at: Int?) -> Foul {
  scene = Scene { ..Scene.starting(), second, rights }
  unprotected = Times { ..scene.times(), running: Pair { red: [], blue: [] } }
  scene.fault(unprotected, Turns { clear_without, anyway_at })
}

// Whose turn it was that brought the boats together.
const no_turn = Pair { red: false, blue: false }

fn turn_by(color: Color) -> Pair<Bool> { Pair.by(it => it == color) }

test "a foul is the fault of the boat that had to keep clear" {
  expect blame(red_keeps_clear(0, false), 1, no_turn, none)
    == Foul { boat: :red, rule: :overlapped }
}

test "time to respond lasts for the rest of the round, and two seconds of the next" {
  since = each(5..=8)
  rights = red_keeps_clear(since, true)
  for second in since..=10 {
    expect blame(rights, second, no_turn, none) == Foul { boat: :blue, rule: :time_to_respond }
  }

  expect blame(rights, 11, no_turn, none) == Foul { boat: :red, rule: :overlapped }
}

test "a boat can't use her time to respond to ram, once she has seen the change" {
  rights = red_keeps_clear(6, true)
  expect blame(rights, 8, turn_by(:red), none).boat == :blue
  expect blame(rights, 9, turn_by(:red), none).boat == :red
}

test "a right-of-way boat may not turn into the other, unless she has mark-room" {
  rights = red_keeps_clear(0, false)
  expect blame(rights, 2, turn_by(:blue), none) == Foul { boat: :blue, rule: :changing_course }

  rounding = Rights { ..rights, zone: Zone { first: :blue, mark_room: :blue } }
  expect blame(rounding, 2, turn_by(:blue), none).boat == :red
}

test "a later foul lifts rule 8, and is only cited where that rule would have applied" {
  rights = red_keeps_clear(0, false)
  expect blame(rights, 2, turn_by(:blue), 4) == Foul { boat: :red, rule: :overlapped, anyway_at: 4 }
  expect blame(rights, 2, no_turn, 4) == Foul { boat: :red, rule: :overlapped }

  // Red's time to respond comes first, unless she turned in too.
  owed = red_keeps_clear(6, true)
  expect blame(owed, 9, turn_by(:blue), 11) == Foul { boat: :blue, rule: :time_to_respond }
  expect blame(owed, 9, Pair.by(_ => true), 11)
    == Foul { boat: :red, rule: :overlapped, anyway_at: 11 }
}

test "a turn that was chosen while keeping clear isn't held against a boat that's handed right of way" {
  expect blame(red_keeps_clear(6, false), 7, turn_by(:blue), none).boat == :red
}

test "protection moves a foul, neither it nor time excuses the culprit, and no other ruling changes" {
  var moved = 0, unprotected = 0, untimed = 0
  for judged in close_quarters() {
    scene = judged.scene
    foul = Foul { ..(scene.foul else continue), follows_late_turn: false }
    rights = scene.as_judged(judged.before).rights
    usual = blame(rights, scene.second, clear_without_turn(scene.unturned), foul.anyway_at)
    (duty, is_protected) = (rights.duty, judged.ruled.protected?.0 == usual.boat)
    if is_protected and judged.culprit == usual.boat {
      expect foul == usual
      unprotected += 1
    } else if is_protected {
      expect foul == Foul { boat: usual.boat.other(), rule: :time_to_respond }
      moved += 1
    } else if usual.rule is :time_to_respond and judged.culprit == duty.boat {
      expect foul == Foul { boat: duty.boat, rule: duty.rule }
      untimed += 1
    } else {
      expect foul == usual
    }
  }

  expect moved > 50 and unprotected > 0 and untimed > 20
}
