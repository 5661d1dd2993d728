import ./drawn_races { close_quarters, random_encounters }
import ./fixtures { boat_at, sailed, under_way }
import ./slow_models { can_keep_clear }

test "a boat that tacks onto starboard too close has left no time to respond" {
  start = under_way(boat_at(0, 0, :ne), boat_at(900, 0, :ne))
  expect fouls(start, ".... ....", ".LL. ....") == [(4, :blue, :time_to_respond)]
}

test "from further off, the same tack leaves time, and port has to use it" {
  start = under_way(boat_at(0, 0, :ne), boat_at(1_650, 0, :ne))
  expect fouls(start, ".... ....", ".LL. ....") == [(7, :red, :opposite_tacks)]
  expect fouls(start, ".... LL..", ".LL. ....") == []
}

test "a boat that tacks under the other's bow can't claim time to respond" {
  start = under_way(boat_at(-700, 0, :nw), boat_at(0, 0, :nw))
  expect fouls(start, ".RR.", "....") == [(3, :red, :opposite_tacks)]
}

test "a boat that tacks in the other's face and then eases has still left no time" {
  expect fouls(Scene.starting(), ".... LLle", "L.r. ....") == [(8, :red, :time_to_respond)]
}

test "time to respond runs into the next round, whenever right of way comes back" {
  (red, blue) = each((".... LL.e e...", "L.r. .... ...."), (".L.. LLle ....", "L... .... ...."))
  expect fouls(Scene.starting(), red, blue) == [(9, :red, :time_to_respond)]
}

test "a boat whose own time has ended has to leave time" {
  expect fouls(Scene.starting(), ".... LLl. .e.e", "L.r. .... ....")
    == [(12, :blue, :time_to_respond)]
}

test "a boat that turned as she lost right of way isn't protected" {
  expect fouls(Scene.starting(), "...e LL.e", ".L.. .r..") == [(8, :blue, :time_to_respond)]
}

test "a foul against a protected boat keeps its rule, if it was the other's anyway" {
  expect fouls(Scene.starting(), ".... ....", "..R. L..R") == [(8, :blue, :tacking)]
}

test "losing right of way again doesn't put a boat's time behind the other's" {
  expect fouls(Scene.starting(), ".... LLLe ....", "L.r. ..e. ....")
    == [(9, :red, :time_to_respond)]
}

test "a boat can get clear in her time to respond, in each of 3,000 drawn encounters" {
  owed = random_encounters()
    .filter(scene => scene.second % 4 == 0 and scene.times().is_owed_at(scene.second + 1))
  expect owed.size > 1_000
  for scene in owed { expect can_keep_clear(scene, scene.rights.duty.boat) }
}

test "a boat that's too slow to use her time to respond keeps the foul" {
  red = "eeee LeL. .R.e rl.. LelR Lr.R eeee ...."
  blue = ".... eRL. .... .... reeR el.. LLLe ...."
  expect shown_at(28, Scene.starting(), red, blue) == (:red, 1, 30)
  expect fouls(Scene.starting(), red, blue) == [(31, :red, :tacking)]
  expect not can_keep_clear(sailed(Scene.starting(), red, blue)[27], :red)
}

test "a boat is shown no time against a protected boat, and none beyond her own protection" {
  var cut_short = 0
  for judged in close_quarters() {
    (rights, second) = (judged.scene.rights, judged.scene.second)
    ends = judged.shown.ends else 0
    is_against_protected = judged.shown.protected is some((boat, _)) and boat != rights.duty.boat
    is_owed = second <= ends and not is_against_protected
    last = judged.shown.protected_until else ends
    expect judged.scene.time_to_respond_until() == if is_owed { some(last) } else { none }
    if is_owed and last < ends { cut_short += 1 }
  }

  expect cut_short > 10
}

test "a boat isn't shown a second time in which she can be penalized" {
  (red, blue) = (".... RL.. eeee", "L.R. R..R ..e.")
  seconds = sailed(Scene.starting(), red, blue)
  expect seconds[7..].map(scene => scene.rights.duty.boat) == [:red, :blue, :red, :red, :red]
  expect seconds[7..].map(scene => scene.time_to_respond_until()) == [10, none, 10, none, none]
  expect fouls(Scene.starting(), red, blue) == [(5, :blue, :tacking), (12, :red, :time_to_respond)]
}

test "a boat's second time isn't shown, if the other's earlier one will come first" {
  var scene = Scene.starting(), seen = List<(Color?, Int?)>()
  for second in 6..=15 {
    (boat, since) = if second < 9 {
      (Color.blue, 6)
    } else if second == 9 {
      (Color.red, 9)
    } else {
      (Color.blue, 10)
    }

    rights = Rights { duty: Duty { boat, rule: :overlapped }, zone: none, since, was_gained: true }
    losses = scene.losses.after(second, rights, Pair.by(_ => Helm.straight))
    scene = Scene { ..scene, second, rights, losses }
    seen.push(
      (
        Pair.by(color => scene.times().protects(color)).only(it => it),
        scene.time_to_respond_until(),
      )
    )
  }

  expect seen[2] == (:blue, 10) and seen[3] == (:blue, none) and seen[4] == (:blue, 10)
  expect seen[5] == (:red, none) and seen[8] == (:red, none) and seen[9] == (none, none)
}

test "a round's record gives the protection that it ended with" (rounds: List<Pair<Move>>) {
  var scene = Scene.starting()
  for moves in rounds {
    seconds = sail_round(scene, moves)
    scene = last_of(seconds)
    if scene.finish() is not none { break }
    expect losses_after(seconds, moves) == scene.losses
  }
}
