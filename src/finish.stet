part of race

// When a race ends on the water, and with what result. This is rule 11.

pub type Finish = won(Color) | dead_heat | out_of_time

pub fn Scene.has_rounded(self, color: Color) -> Bool { @roundings.of(color) >= 1 }

// The rulebook's test for finishing, for claims.
pub spec fn Scene.is_home(self, boat: Color) -> Bool {
  @roundings.of(boat) >= 1 and @boats.of(boat).at.y <= @line_y and @penalty_seconds.of(boat) == 0
}

// Returns none while the race goes on.
pub fn Scene.finish(self) -> Finish? {
  claim if result is some(:won(boat)) {
    @roundings.of(boat) >= 1 and @boats.of(boat).at.y <= @line_y and @penalty_seconds.of(boat) == 0
  }

  claim (result is none) == (@second < 160 and not @is_home(:red) and not @is_home(:blue))
  claim (result == :out_of_time) == (@second >= 160 and not @is_home(:red) and not @is_home(:blue))

  // If both finish in the same second, the one further past the line wins.
  claim every boat: Color {
    is_further = @boats.of(boat).at.y < @boats.of(boat.other()).at.y
    (result == :won(boat)) == (@is_home(boat) and (is_further or not @is_home(boat.other())))
  }

  finished = finishers(@boats, @roundings, @penalty_seconds, @line_y)
  if finished.only(has => has) is some(winner) { return :won(winner) }
  if finished.red and finished.blue {
    furthest = min(@boats.red.at.y, @boats.blue.at.y)
    return :won(@boats.only(boat => boat.at.y == furthest) else return :dead_heat)
  }

  if @second >= max_rounds * round_seconds { :out_of_time } else { none }
}
