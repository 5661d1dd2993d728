// These tests break each rule in `State.rules` on purpose. The routes never do, so nothing else
// would notice if a rule were weakened or removed.
import ./duel { Player }
import ./race { Move }

// Returns whether the rules let `user_id` make this edit, starting from a State in which Ann has
// created race "0", and has drawn race "over" with Di.
fn is_allowed(user_id: Str, make_edit: fn(edit State)) -> Bool {
  var before = State {}
  add_race(edit before, "ann", 0)
  add_drawn_race(edit before)
  var after = copy before, tx = saved_state.fake_tx(user_id, Moment.epoch())
  make_edit(edit after)
  saved_state.run_rules(before, after, edit tx)
  tx.broken_rule is none
}

fn add_race(edit state: State, host: Str, number: Int) {
  state.races.put("{number}", Duel(Player { id: host, name: host }, :red, Moment.epoch()))
}

fn add_drawn_race(edit state: State) {
  var race = Duel(Player { id: "ann", name: "ann" }, :red, Moment.epoch())
  _ = race.join(Player { id: "di", name: "di" })
  drift: Move = [:ease; 4]
  for number in 1..=40 {
    _ = race.submit(:red, number, drift, Moment.epoch())
    state.rounds.put(
      ("over", number),
      race.submit(:blue, number, drift, Moment.epoch()) else panic("both moved"),
    )
  }

  state.races.put("over", race)
}

test "a round is never rewritten, and is kept as long as its race" {
  expect not is_allowed(
    "ann",
    state => _ = state.rounds.update(("over", 1), round => round.seconds.clear()),
  )
  expect not is_allowed("ann", state => state.rounds.remove(("over", 1)))
  expect is_allowed(
    "ann",
    state => for member in ["di", "ann"] { state.leave_race("over", member) },
  )
}

test "a result is never rewritten" {
  expect not is_allowed(
    "ann",
    state => state.races.put("over", state.races.get("0") else panic("it's there")),
  )
}

test "only its players can change a race" {
  expect is_allowed("ann", state => state.races.remove("0"))
  expect not is_allowed("bo", state => state.races.remove("0"))
  expect not is_allowed("bo", state => add_race(edit state, "ann", 1))
}

test "a member is in at most 500 races" {
  expect is_allowed("ann", state => for i in 1..499 { add_race(edit state, "ann", i) })
  expect not is_allowed("ann", state => for i in 1..500 { add_race(edit state, "ann", i) })
}

test "a removed member's races are deleted, and nobody else's are" {
  var state = State {}, tx = saved_state.fake_tx("ann", Moment.epoch())
  add_race(edit state, "ann", 0)
  add_race(edit state, "bo", 1)
  state.remove_member(edit tx, "ann")
  expect state.races.all().keys() == ["1"]
}
