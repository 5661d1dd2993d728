import ./boat { Helm }
import ./fixtures { boat_at }

fn red_keeps_clear(since: Int, was_gained: Bool) -> Rights {
  Rights { duty: Duty { boat: :red, rule: :overlapped }, zone: none, since, was_gained }
}

// Whose turn it was that brought the boats together.
const no_turn = Pair { red: false, blue: false }

fn turn_by(color: Color) -> Pair<Bool> { Pair.by(it => it == color) }

fn after_one_second(rights: Rights, before: Pair<Boat>, helms: Pair<Helm>) -> Rights {
  boats = Pair.by(color => before.of(color).sailed(helms.of(color), 100))
  rights.after(7, before, boats, Pair.by(color => before.of(color).sailed(:straight, 100)))
}

expect [0, 1, 4, 5].map(round_of) == [0, 1, 1, 2]

test "a foul is the fault of the boat that had to keep clear" {
  expect red_keeps_clear(0, false).blame(1, no_turn, none) == Foul { boat: :red, rule: :overlapped }
}

test "time to respond lasts for the rest of the round, and two seconds of the next" {
  since = each(5..=8)
  rights = red_keeps_clear(since, true)
  for second in since..=10 {
    expect rights.blame(second, no_turn, none) == Foul { boat: :blue, rule: :time_to_respond }
  }

  expect rights.blame(11, no_turn, none) == Foul { boat: :red, rule: :overlapped }
}

test "a boat can't use her time to respond to ram, once she has seen the change" {
  rights = red_keeps_clear(6, true)
  expect rights.blame(8, turn_by(:red), none).boat == :blue
  expect rights.blame(9, turn_by(:red), none).boat == :red
}

test "a right-of-way boat may not turn into the other, unless she has mark-room" {
  rights = red_keeps_clear(0, false)
  expect rights.blame(2, turn_by(:blue), none) == Foul { boat: :blue, rule: :changing_course }

  rounding = Rights { ..rights, zone: Zone { first: :blue, mark_room: :blue } }
  expect rounding.blame(2, turn_by(:blue), none).boat == :red
}

test "a later foul lifts rule 8, and is only cited where that rule would have applied" {
  rights = red_keeps_clear(0, false)
  expect rights.blame(2, turn_by(:blue), 4) == Foul { boat: :red, rule: :overlapped, anyway_at: 4 }
  expect rights.blame(2, no_turn, 4) == Foul { boat: :red, rule: :overlapped }

  // Red's time to respond comes first, unless she turned in too.
  owed = red_keeps_clear(6, true)
  expect owed.blame(9, turn_by(:blue), 11) == Foul { boat: :blue, rule: :time_to_respond }
  expect owed.blame(9, Pair.by(_ => true), 11)
    == Foul { boat: :red, rule: :overlapped, anyway_at: 11 }
}

test "a turn that was chosen while keeping clear isn't held against a boat that's handed right of way" {
  expect red_keeps_clear(6, false).blame(7, turn_by(:blue), none).boat == :red
}

test "a boat that completes a tack onto starboard gains right of way" {
  before = Pair { red: boat_at(0, 0, :ne), blue: boat_at(900, 0, :n) }
  tacking = Rights { ..red_keeps_clear(3, false), duty: Duty { boat: :blue, rule: :tacking } }
  rights = after_one_second(tacking, before, Pair {
    red: each(Helm.straight, Helm.right),
    blue: :hard_left,
  })

  expect rights.duty == Duty { boat: :red, rule: :opposite_tacks }
  expect rights.since == 7 and rights.response_ends() == 10
}

test "a boat that starts a tack gives right of way away, and is owed no time" {
  before = Pair { red: boat_at(0, 0, :ne), blue: boat_at(900, 0, :nw) }
  rights =
    after_one_second(Rights.at_start(before), before, Pair { red: :straight, blue: :hard_right })
  expect rights.duty == Duty { boat: :blue, rule: :tacking }
  expect rights.since == 7 and rights.response_ends() is none
}

test "a change of rule that leaves the same boat keeping clear starts no new time" {
  before = Pair { red: boat_at(0, 0, :ne), blue: boat_at(900, 0, :nw) }
  rights =
    after_one_second(red_keeps_clear(5, true), before, Pair { red: :hard_left, blue: :straight })
  expect rights.duty.rule == :tacking and rights.since == 5 and rights.was_gained
}
