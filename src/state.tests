// These tests break each rule in `State.rules` on purpose. The routes never do, so nothing else
// would notice if a rule were weakened or removed.
import ./duel { Player }
import ./fixtures { boat_at }
import ./pair { Pair }
import ./race { Move, Scene }

// Returns the rule that stops `user_id` from making this edit at `now`, or "" if none does. It
// starts from a State in which Ann has created race "0", has drawn race "over" with Di, and has
// sealed a move as Red against Di in race "on".
fn broken_by(user_id: Str, make_edit: fn(edit State), now: Moment = Moment.epoch()) -> Text {
  var before = State {}
  add_race(edit before, "ann", 0)
  add_drawn_race(edit before)
  before.races.put("on", with_move(:red, drift))
  broken_between(before, user_id, make_edit, now)
}

fn broken_between(
  before: State,
  user_id: Str,
  make_edit: fn(edit State),
  now: Moment = Moment.epoch(),
) -> Text {
  var after = copy before, tx = saved_state.fake_tx(user_id, now)
  make_edit(edit after)
  saved_state.run_rules(before, after, edit tx)
  tx.broken_rule.map(rule => "{rule.text()}") else ""
}

fn is_allowed(user_id: Str, make_edit: fn(edit State)) -> Bool {
  broken_by(user_id, make_edit) == ""
}

const drift: Move = [:ease; 4]
const steady: Move = [:straight; 4]

fn ann_against(guest: Str) -> Duel {
  var race = Duel(Player { id: "ann", name: "ann" }, :red, Moment.epoch())
  _ = race.join(Player { id: guest, name: guest })
  race
}

fn with_move(boat: Color, move: Move, at: Moment = Moment.epoch()) -> Duel {
  var race = ann_against("di")
  _ = race.submit(boat, 1, move, at)
  race
}

fn add_race(edit state: State, host: Str, number: Int) {
  state.races.put("{number}", Duel(Player { id: host, name: host }, :red, Moment.epoch()))
}

fn add_drawn_race(edit state: State) {
  var race = ann_against("di")
  for number in 1..=40 {
    _ = race.submit(:red, number, drift, Moment.epoch())
    state.rounds.put(
      ("over", number),
      race.submit(:blue, number, drift, Moment.epoch()) else panic("both moved"),
    )
  }

  state.races.put("over", race)
}

test "a round is never rewritten, and is kept as long as its race" {
  rule = "a round is never rewritten, and is kept as long as its race"
  expect broken_by(
    "ann",
    state => _ = state.rounds.update(("over", 1), round => round.seconds.clear()),
  ) == rule
  expect broken_by("ann", state => state.rounds.remove(("over", 1))) == rule

  var deserted = State {}
  add_drawn_race(edit deserted)
  deserted.leave_race("over", "di")
  expect broken_between(deserted, "ann", state => state.leave_race("over", "ann")) == ""
}

test "a result is never rewritten" {
  expect broken_by("ann", state => state.races.put("over", ann_against("di")))
    == "a result is never rewritten"
}

test "only its players can change a race" {
  rule = "only its players can change a race"
  expect is_allowed("ann", state => state.races.remove("0"))
  expect broken_by("bo", state => state.races.remove("0")) == rule
  expect broken_by("bo", state => add_race(edit state, "ann", 1)) == rule
}

test "only its players can add a round to a race" {
  round = Round { moves: Pair { red: drift, blue: drift }, seconds: [] }
  expect broken_by("bo", state => state.rounds.put((each("on", "none"), 1), round))
    == "only its players can add a round to a race"
}

test "nobody loses their boat, or their race, but by leaving it" {
  rule = "nobody loses their boat, or their race, but by leaving it"
  expect is_allowed("bo", state => state.races.put("0", ann_against("bo")))
  expect is_allowed("di", state => state.leave_race("over", "di"))

  expect broken_by("bo", state => add_race(edit state, "bo", 0)) == rule
  expect broken_by("ann", state => state.races.put("0", ann_against("bo"))) == rule
  expect broken_by("ann", state => state.leave_race("over", "di")) == rule
  expect broken_by("ann", state => state.races.remove("on")) == rule
}

// Sails the first round of race "on", as if Red's move were this one.
fn sail_with(edit state: State, red: Move) {
  var race = with_move(:red, red)
  state.rounds.put(
    ("on", 1),
    race.submit(:blue, 1, steady, Moment.epoch()) else panic("both moved"),
  )
  state.races.put("on", race)
}

test "a sealed move is its player's own, and is never changed" {
  rule = "a sealed move is its player's own, and is never changed"
  expect is_allowed("di", state => sail_with(edit state, drift))
  expect broken_by("di", state => sail_with(edit state, steady)) == rule
  expect broken_by("ann", state => sail_with(edit state, drift)) == rule

  backdated = with_move(:red, drift, Moment.epoch() - 1s)
  for changed in [with_move(:red, steady), backdated, ann_against("di")] {
    expect broken_by(each("ann", "di"), state => state.races.put("on", changed)) == rule
  }

  var unmoved = State {}
  unmoved.races.put("on", ann_against("di"))
  expect broken_between(unmoved, "ann", state => state.races.put("on", with_move(:red, drift)))
    == ""
  expect broken_between(unmoved, "di", state => state.races.put("on", with_move(:red, drift)))
    == rule
  expect broken_between(unmoved, "ann", state => state.races.put("on", backdated)) == rule
}

test "a race ends only on the water, by retiring, or by a claim that's due" {
  rule = "a race ends only on the water, by retiring, or by a claim that's due"
  var retired = with_move(:red, drift)
  retired.retire(:blue)
  expect is_allowed("di", state => state.races.put("on", retired))
  expect broken_by("ann", state => state.races.put("on", retired)) == rule

  due = Moment.epoch() + 168h
  var claimed = with_move(:red, drift), stolen = with_move(:blue, drift)
  claimed.claim_win(:red, due)
  stolen.claim_win(:blue, due)
  expect broken_by("ann", state => state.races.put("on", claimed), due) == ""
  expect broken_by("ann", state => state.races.put("on", claimed), due - 1us) == rule
  expect broken_by("di", state => state.races.put("on", claimed), due) == rule
  expect broken_by("di", state => state.races.put("on", stolen), due) == rule
}

test "a new race has only its host, at the start" {
  expect is_allowed("ann", state => add_race(edit state, "ann", 1))

  var won = ann_against("di")
  won.retire(:blue)
  for race in [ann_against("di"), with_move(:blue, drift), won] {
    expect broken_by("ann", state => state.races.put("new", race))
      == "a new race has only its host, at the start"
  }
}

fn hosted_from(host: Str, start: Scene) -> Duel {
  Duel(Player { id: host, name: host }, :red, Moment.epoch(), start)
}

fn crossing(gap: Int) -> Scene {
  Scene.starting(Pair { red: boat_at(0, 1_000, :ne), blue: boat_at(gap, 1_000, :nw) })
}

test "a race's start is fair or its host's own, and is never rewritten" {
  rule = "a race's start is fair or its host's own, and is never rewritten"
  expect is_allowed("ann", state => state.races.put("new", hosted_from("ann", crossing(575))))

  handicapped = Scene { ..crossing(575), penalty_seconds: Pair { red: 0, blue: 12 } }
  bound_for_the_mark =
    Scene.starting(Pair { red: boat_at(110, 4_890, :nw), blue: boat_at(0, 0, :ne) })
  for start in [crossing(550), handicapped, bound_for_the_mark] {
    expect broken_by("ann", state => state.races.put("new", hosted_from("ann", start))) == rule
  }

  // Race "over" is Ann's and Di's.
  var drawn = State {}
  add_drawn_race(edit drawn)
  position = drawn.start_of_round("over", 40) else panic("it had 40 rounds")
  expect is_allowed("di", state => state.races.put("new", hosted_from("di", position)))
  expect broken_by("bo", state => state.races.put("new", hosted_from("bo", position))) == rule
  rounded = Scene { ..position, roundings: Pair { red: 1, blue: 0 } }
  expect broken_by("di", state => state.races.put("new", hosted_from("di", rounded))) == rule

  expect broken_by("ann", state => state.races.put("0", hosted_from("ann", Scene.starting())))
    == rule
}

test "boats move only by sailing a round that's kept" {
  rule = "boats move only by sailing a round that's kept"
  var sailed = State {}
  sail_with(edit sailed, drift)
  expect broken_between(sailed, "ann", state => state.races.put("on", ann_against("di"))) == rule

  // The report has Red's sealed move, but the boats sailed another.
  expect broken_by("di", state => {
    sail_with(edit state, steady)
    _ = state.rounds.update(("on", 1), round => round.moves.red = drift)
  }) == rule
}

test "a member is in at most 500 races" {
  expect is_allowed("ann", state => for i in 1..498 { add_race(edit state, "ann", i) })
  expect broken_by("ann", state => for i in 1..499 { add_race(edit state, "ann", i) })
    .starts_with("You have too many races.")
}

test "a removed member's races are deleted, and nobody else's are" {
  var state = State {}, tx = saved_state.fake_tx("ann", Moment.epoch())
  add_race(edit state, "ann", 0)
  add_race(edit state, "bo", 1)
  state.remove_member(edit tx, "ann")
  expect state.races.all().keys() == ["1"]
}
