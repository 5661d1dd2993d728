// No method ends a race in these ways, so state.tests can't make one.
test "a result on the water has to be what the scene shows" {
  was = Duel(Player { id: "ann", name: "ann" }, :red, Moment.epoch())
  outcome = Outcome {
    winner: each(none, some(Color.red)),
    by: each(Ending.finished, Ending.dead_heat, Ending.out_of_time),
  }

  expect not Duel { ..was, outcome }.has_earned_result(was, "ann", Moment.epoch())
}
