// Races that are drawn at random, from fixed seeds, for tests that need many.
import random
import ./boat { Boat, Helm }
import ./course { mark }
import ./fixtures { boat_at, steered, under_way }
import ./geometry { Heading }
import ./pair { Pair }
import ./race { Move, Scene, sail_round }
import ./slow_models { Judged, judge }

// Every second of 3,000 short encounters near the mark, with random starts and random steering.
pub fn random_encounters() -> List<Scene> {
  var rng = random.new(1), seconds = List<Scene>()
  for _ in 0..3_000 {
    start = under_way(random_boat(edit rng), random_boat(edit rng))
    seconds.append(steered(start, List.filled_by(12, _ => Pair.by(_ => Helm.all[rng.below(6)]))))
  }

  seconds
}

// The start and the moves of over 100,000 rounds. They're the first three of encounters that begin
// at the start, near the mark, or on the way to a finishing line, which may have been moved.
pub fn random_rounds() -> List<(Scene, Pair<Move>)> {
  var rng = random.new(4), rounds = List<(Scene, Pair<Move>)>()
  for n in 0..60_000 {
    var scene = match n % 3 {
      0 => Scene.starting()
      1 => under_way(random_boat(edit rng), random_boat(edit rng))
      else => near_the_line(edit rng, line_y: if n % 2 == 0 { 0 } else { 3_000 })
    }

    while scene.second < 12 and scene.finish() is none {
      steering = Pair { red: random_move(edit rng), blue: random_move(edit rng) }
      rounds.push((scene, steering))
      scene = sail_round(scene, steering).last() else panic("no second was sailed")
    }
  }

  rounds
}

// Every second of 6,000 encounters in which the boats start near each other and seldom turn, and
// right of way changes hands at least twice.
pub fn close_quarters() -> List<Judged> {
  var rng = random.new(2), judged = List<Judged>()
  while judged.size < 6_000 * 16 {
    start = side_by_side(edit rng)
    steering = List.filled_by(16, _ => Pair.by(_ => mostly_steady(edit rng)))
    changes = steered(start, steering).count(scene => scene.rights.since == scene.second)
    if changes >= 2 { judged.append(judge(start, steering)) }
  }

  judged
}

// Every second of encounters in which round 1 ends with a late turn, and there's a foul in the next
// two. It's rare for a boat to make one after losing right of way and getting it back, so those are
// sailed on in many more ways.
pub fn after_late_turns() -> List<Judged> {
  var rng = random.new(10), judged = List<Judged>()
  for _ in 0..300_000 {
    start = side_by_side(edit rng)
    first =
      random_steering(edit rng, 1) + List.filled_by(3, _ => Pair.by(_ => mostly_steady(edit rng)))
    end = steered(start, first)[3]
    late = end.rights.late_turn else continue
    has_it_back =
      end.rights.duty.boat != late.boat and not end.losses.lost_at.of(late.boat).is_empty()
    for _ in 0..if has_it_back { 1_000 } else { 2 } {
      steering = first + random_steering(edit rng, 8)
      if steered(start, steering)[4..].any(scene => scene.foul is not none) {
        judged.append(judge(start, steering))
      }
    }
  }

  judged
}

pub fn random_move(edit rng: random.Rng) -> Move {
  var move = [Helm.straight; 4]
  for edit it in move {
    if rng.below(3) > 0 { it = Helm.all[rng.below(6)] }
  }

  move
}

fn random_steering(edit rng: random.Rng, seconds: Size) -> List<Pair<Helm>> {
  List.filled_by(seconds, _ => Pair.by(_ => random_move(edit rng)[0]))
}

fn mostly_steady(edit rng: random.Rng) -> Helm {
  if rng.below(6) == 0 { Helm.all[rng.below(6)] } else { [Helm.straight, :ease][rng.below(2)] }
}

fn random_boat(edit rng: random.Rng) -> Boat {
  boat_at(rng.below(2_000) - 1_000, mark.y + rng.below(2_000) - 1_500, Heading.all[rng.below(16)])
}

fn side_by_side(edit rng: random.Rng) -> Scene {
  red = random_boat(edit rng)
  (east, north) = (rng.below(1_400) - 700, rng.below(1_400) - 700)
  under_way(red, boat_at(red.at.x + east, red.at.y + north, red.heading.turned(rng.below(5) - 2)))
}

// Both boats have rounded and are heading home, and either may have a penalty to serve.
fn near_the_line(edit rng: random.Rng, line_y: Int) -> Scene {
  boats = Pair.by(
    _ => boat_at(rng.below(1_000), line_y + 1 + rng.below(700), Heading.s.turned(rng.below(9) - 4))
  )
  Scene {
    ..under_way(boats.red, boats.blue),
    roundings: Pair.by(_ => 1),
    penalty_seconds: Pair.by(_ => max(rng.below(10) - 5, 0)),
    line_y,
  }
}
