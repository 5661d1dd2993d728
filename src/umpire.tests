import ./boat { Helm }
import ./fixtures { boat_at }
import ./race { LatestTime, Scene }

pub fn red_keeps_clear(since: Int, was_gained: Bool) -> Rights {
  Rights { duty: Duty { boat: :red, rule: :overlapped }, zone: none, since, was_gained }
}

fn after_one_second(rights: Rights, before: Pair<Boat>, helms: Pair<Helm>) -> Rights {
  boats = Pair.by(color => before.of(color).sailed(helms.of(color), 100))
  rights.after(7, before, boats, Pair.by(color => before.of(color).sailed(:straight, 100)))
}

fn latest_time(rights: Rights) -> LatestTime { Scene { ..Scene.starting(), rights }.times().latest }

expect [0, 1, 4, 5].map(round_of) == [0, 1, 1, 2]

test "a boat that completes a tack onto starboard gains right of way" {
  before = Pair { red: boat_at(0, 0, :ne), blue: boat_at(900, 0, :n) }
  tacking = Rights { ..red_keeps_clear(3, false), duty: Duty { boat: :blue, rule: :tacking } }
  rights = after_one_second(tacking, before, Pair {
    red: each(Helm.straight, Helm.right),
    blue: :hard_left,
  })

  expect rights.duty == Duty { boat: :red, rule: :opposite_tacks }
  expect rights.since == 7 and latest_time(rights) == :until(10)
}

test "a boat that starts a tack gives right of way away, and is owed no time" {
  before = Pair { red: boat_at(0, 0, :ne), blue: boat_at(900, 0, :nw) }
  rights =
    after_one_second(Rights.at_start(before), before, Pair { red: :straight, blue: :hard_right })
  expect rights.duty == Duty { boat: :blue, rule: :tacking }
  expect rights.since == 7 and latest_time(rights) is :never_given
}

test "a change of rule that leaves the same boat keeping clear starts no new time" {
  before = Pair { red: boat_at(0, 0, :ne), blue: boat_at(900, 0, :nw) }
  rights =
    after_one_second(red_keeps_clear(5, true), before, Pair { red: :hard_left, blue: :straight })
  expect rights.duty.rule == :tacking and rights.since == 5 and rights.was_gained
}
