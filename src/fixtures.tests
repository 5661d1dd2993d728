// Helpers that several modules' tests share.
import random
import ./boat { Boat, Helm }
import ./course { mark }
import ./geometry { Heading, Point }
import ./pair { Color, Pair }
import ./race { Move, Scene, sail_round }
import ./umpire { LateTurn, Rights }

// A boat at top speed. Head to wind or dead downwind, she's on starboard tack.
pub fn boat_at(x: Int, y: Int, heading: Heading) -> Boat {
  Boat {
    at: Point { x, y },
    heading,
    speed: heading.top_speed,
    tack: if heading.east > 0 { :port } else { :starboard },
    is_tacking: heading is :n,
  }
}

// Reads moves such as "..Ll e..R". A capital is a hard turn, `e` is ease, and a dot is straight.
pub fn moves(script: Str) -> List<Move> {
  script.words().map(word => [helm(word[0]), helm(word[1]), helm(word[2]), helm(word[3])])
}

fn helm(letter: u8) -> Helm {
  Helm.all["Ll.rRe".find(letter) else panic("that's not a helm")]
}

// Sails two scripts of the same length, and returns every second.
pub fn sailed(start: Scene, red: Str, blue: Str) -> List<Scene> {
  (red_moves, blue_moves) = (moves(red), moves(blue))
  var seconds = List<Scene>()
  for at, red_move in red_moves {
    seconds.append(sail_round(seconds.last() else start, Pair {
      red: red_move,
      blue: blue_moves[at],
    }))
  }

  seconds
}

// A set-up, with the default speeds and line. `roundings` is each boat's.
pub fn opening(red: Boat, blue: Boat, roundings: Int = 0) -> Scene {
  Scene.starting(Pair { red, blue }, Pair.by(_ => roundings))
}

// A race in which the boats have been in these places for a while.
pub fn under_way(red: Boat, blue: Boat) -> Scene {
  boats = Pair { red, blue }
  rights = Scene.starting().rights.after(0, boats, boats, boats)
  Scene { ..Scene.starting(), boats, rights: Rights { ..rights, was_gained: false } }
}

// Every second of 3,000 short encounters near the mark, with random starts and random steering.
pub fn random_encounters() -> List<Scene> {
  var rng = random.new(1), seconds = List<Scene>()
  for _ in 0..3_000 {
    var scene = under_way(random_boat(edit rng), random_boat(edit rng))
    steering = List.filled_by(12, _ => Pair.by(_ => Helm.all[rng.below(6)]))
    for at, helms in steering {
      scene = scene.next(helms, steering[at + 1..])
      seconds.push(scene)
    }
  }

  seconds
}

fn random_boat(edit rng: random.Rng) -> Boat {
  boat_at(rng.below(2_000) - 1_000, mark.y + rng.below(2_000) - 1_500, Heading.all[rng.below(16)])
}

// The start and the moves of over 100,000 rounds. They're the first three of encounters that begin
// at the start, near the mark, or on the way to a finishing line, which may have been moved.
pub fn random_rounds() -> List<(Scene, Pair<Move>)> {
  var rng = random.new(4), rounds = List<(Scene, Pair<Move>)>()
  for n in 0..60_000 {
    var scene = match n % 3 {
      0 => Scene.starting()
      1 => under_way(random_boat(edit rng), random_boat(edit rng))
      else => near_the_line(edit rng, line_y: if n % 2 == 0 { 0 } else { 3_000 })
    }

    while scene.second < 12 and scene.finish() is none {
      steering = Pair { red: random_move(edit rng), blue: random_move(edit rng) }
      rounds.push((scene, steering))
      scene = sail_round(scene, steering).last() else panic("no second was sailed")
    }
  }

  rounds
}

pub fn random_move(edit rng: random.Rng) -> Move {
  var move = [Helm.straight; 4]
  for edit it in move {
    if rng.below(3) > 0 { it = Helm.all[rng.below(6)] }
  }

  move
}

// Both boats have rounded and are heading home, and either may have a penalty to serve.
fn near_the_line(edit rng: random.Rng, line_y: Int) -> Scene {
  boats = Pair.by(
    _ => boat_at(rng.below(1_000), line_y + 1 + rng.below(700), Heading.s.turned(rng.below(9) - 4))
  )
  Scene {
    ..under_way(boats.red, boats.blue),
    roundings: Pair.by(_ => 1),
    penalty_seconds: Pair.by(_ => max(rng.below(10) - 5, 0)),
    line_y,
  }
}

// The seconds that these helms lead to, until they run out or the race ends.
fn sailed_on(start: Scene, steering: [Pair<Helm>]) -> List<Scene> {
  var seconds = List<Scene>(), scene = start
  for at, helms in steering {
    if scene.finish() is not none { break }
    scene = scene.next(helms, steering[at + 1..])
    seconds.push(scene)
  }

  seconds
}

// A slow model of who alone causes the foul at index `at` of a round, which sails the game itself
// again from each boat's first turn.
pub fn only_cause(start: Scene, round: [Pair<Helm>], at: Int) -> Color? {
  Pair
    .by(boat => {
      turn = round[..at + 1].find_where(helms => helms.of(boat) is not :straight | :ease)
        else return false
      held = round[turn..].map(helms => Pair.by(it => if it == boat and helms.of(it) is not :ease {
        :straight
      } else {
        helms.of(it)
      }))

      steady = sailed_on(if turn == 0 { start } else { sailed_on(start, round)[turn - 1] }, held)
      is_close =
        steady.get(at - turn) is some(then) and then.boats.red.at.is_within(400, then.boats.blue.at)
      not is_close and steady.all(scene => scene.foul is none)
    })
    .only(causes => causes)
}

// The boat that alone would cause a foul, if this round were two seconds longer.
pub fn late_cause(start: Scene, round: [Pair<Helm>]) -> Color? {
  longer = round + [Pair.by(_ => Helm.straight); 2]
  at = try sailed_on(start, longer).find_last_where(scene => scene.foul is not none)
  if at < 4 { none } else { only_cause(start, longer, at) }
}

// What a slow model says of the times to respond. `ends` is the last second of the one that the
// boat keeping clear has had. `protected` is who is protected, and since which second.
// `protected_until` is the last second through which she'd stay so, if neither boat turned.
pub data Times { ends: Int?, protected: (Color, Int)?, protected_until: Int? }

// One second of an encounter, with the times that it's `ruled` by, and those that it's `shown` with
// after any late turn. `culprit` alone caused its foul.
pub data Judged { scene: Scene, ruled: Times, shown: Times, culprit: Color? }

// Every second of 6,000 encounters in which the boats start near each other and seldom turn, and
// right of way changes hands at least twice.
pub fn close_quarters() -> List<Judged> {
  var rng = random.new(2), judged = List<Judged>()
  while judged.size < 6_000 * 16 {
    start = side_by_side(edit rng)
    steering = List.filled_by(16, _ => Pair.by(_ => mostly_steady(edit rng)))
    seconds = sailed_from(start, steering)
    if seconds[1..].count(scene => scene.rights.since == scene.second) < 2 { continue }
    judged.append(judge(seconds, steering))
  }

  judged
}

// Every second of encounters in which round 1 ends with a late turn, and there's a foul in the next
// two. It's rare for a boat to make one after losing right of way and getting it back, so those are
// sailed on in many more ways.
pub fn after_late_turns() -> List<Judged> {
  var rng = random.new(10), judged = List<Judged>()
  for _ in 0..300_000 {
    start = side_by_side(edit rng)
    first =
      random_steering(edit rng, 1) + List.filled_by(3, _ => Pair.by(_ => mostly_steady(edit rng)))
    end = sailed_from(start, first)[4]
    late = end.rights.late_turn else continue
    has_it_back = end.rights.duty.boat != late.boat and end.protection.since(late.boat) is not none
    for _ in 0..if has_it_back { 1_000 } else { 2 } {
      steering = first + random_steering(edit rng, 8)
      seconds = sailed_from(start, steering)
      if seconds[5..].any(scene => scene.foul is not none) {
        judged.append(judge(seconds, steering))
      }
    }
  }

  judged
}

fn side_by_side(edit rng: random.Rng) -> Scene {
  red = random_boat(edit rng)
  (east, north) = (rng.below(1_400) - 700, rng.below(1_400) - 700)
  under_way(red, boat_at(red.at.x + east, red.at.y + north, red.heading.turned(rng.below(5) - 2)))
}

fn random_steering(edit rng: random.Rng, seconds: Size) -> List<Pair<Helm>> {
  List.filled_by(seconds, _ => Pair.by(_ => random_move(edit rng)[0]))
}

// Returns `start`, and then each second that these helms lead to.
fn sailed_from(start: Scene, steering: [Pair<Helm>]) -> List<Scene> {
  var seconds: List<Scene> = [start]
  for at, helms in steering { seconds.push(seconds[at].next(helms, steering[at + 1..])) }
  seconds
}

// Applies the slow models to each of an encounter's `seconds` after the start.
fn judge(seconds: [Scene], steering: [Pair<Helm>]) -> List<Judged> {
  var judged = List<Judged>(), late_turns = List<LateTurn>()
  for now in 1..=steering.size {
    began = (now - 1) / 4 * 4
    culprit = if seconds[now].foul is none {
      none
    } else {
      only_cause(seconds[began], steering[began..began + 4], now - 1 - began)
    }

    ruled = times_by(seconds, steering[..now], late_turns)
    if now % 4 == 0 and late_cause(seconds[began], steering[began..now]) is some(boat) {
      rights = seconds[now].rights
      owes_time = rights.duty.boat != boat and rights.zone?.mark_room != boat
      late_turns.push(LateTurn { boat, second: now, owes_time })
    }

    shown = times_by(seconds, steering[..now], late_turns)
    judged.push(Judged { scene: seconds[now], ruled, shown, culprit })
  }

  judged
}

fn mostly_steady(edit rng: random.Rng) -> Helm {
  if rng.below(6) == 0 { Helm.all[rng.below(6)] } else { [Helm.straight, :ease][rng.below(2)] }
}

// This looks back over the whole race. `seconds` begins with second 0, and `steering` runs from
// second 1 to the one that's judged.
fn times_by(seconds: [Scene], steering: [Pair<Helm>], late_turns: [LateTurn]) -> Times {
  (now, rights) = (steering.size, seconds[steering.size].rights)
  var ends: Int? = if rights.was_gained { rights.since.ceil_div(4) * 4 + 2 } else { none }
  for late in late_turns.filter(it => it.second >= rights.since) {
    if late.boat == rights.duty.boat { ends = none }
    if late.owes_time { ends = late.second + 2 }
  }

  protected = protected_by(seconds, steering, late_turns, now)
  protected_until = protected.map(((boat, _)) => {
    var last = now
    while protected_by(seconds, steering, late_turns, last + 1)?.0 == boat { last += 1 }
    last
  })

  Times { ends, protected, protected_until }
}

// If `steering` ends before `now`, nothing has changed since.
fn protected_by(
  seconds: [Scene],
  steering: [Pair<Helm>],
  late_turns: [LateTurn],
  now: Int,
) -> (Color, Int)? {
  for began in 1..=steering.size {
    boat = seconds[began].rights.duty.boat
    has_lost = seconds[began - 1].rights.duty.boat != boat
      and steering[began - 1].of(boat) is :straight | :ease
    is_given = late_turns.any(late => late.second == began and late.owes_time)
    is_ended = late_turns.any(late => late.second >= began and late.boat == boat)
    is_running = now <= began.ceil_div(4) * 4 + 2 and not is_ended
    is_steady = steering[began..].all(helms => helms.of(boat) is :straight | :ease)
    if (has_lost or is_given) and is_running and is_steady { return (boat, began) }
  }

  none
}
