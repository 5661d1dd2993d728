// Slow, plain answers to what the umpire and the set-up searches work out. They go by sailing the
// game itself, so keep them apart from the replays, times and searches that they check.
import ./boat { Helm }
import ./fixtures { steered }
import ./pair { Color, Pair }
import ./race { Move, Scene, sail_round }
import ./umpire { LateTurn }

// Says who alone causes the foul at index `at` of a round, by sailing it again from
// each boat's first turn.
fn only_cause(start: Scene, round: [Pair<Helm>], at: Int) -> Color? {
  Pair
    .by(boat => {
      turn = round[..at + 1].find_where(helms => helms.of(boat) is not :straight | :ease)
        else return false
      held = round[turn..].map(helms => Pair.by(it => if it == boat and helms.of(it) is not :ease {
        :straight
      } else {
        helms.of(it)
      }))

      steady = steered(if turn == 0 { start } else { steered(start, round)[turn - 1] }, held)
      is_close =
        steady.get(at - turn) is some(then) and then.boats.red.at.is_within(400, then.boats.blue.at)
      not is_close and steady.all(scene => scene.foul is none)
    })
    .only(causes => causes)
}

// The boat that alone would cause a foul, if this round were two seconds longer.
pub fn late_cause(start: Scene, round: [Pair<Helm>]) -> Color? {
  longer = round + [Pair.by(_ => Helm.straight); 2]
  at = try steered(start, longer).find_last_where(scene => scene.foul is not none)
  if at < 4 { none } else { only_cause(start, longer, at) }
}

// What the model says of the times to respond. `ends` is the last second of the one that the
// boat keeping clear has had. `protected` is who is protected, and since which second.
// `protected_until` is the last second through which she'd stay so, if neither boat turned.
pub data ModeledTimes { ends: Int?, protected: (Color, Int)?, protected_until: Int? }

// One second of an encounter, with the times that it's `ruled` by, and those that it's `shown` with
// after any late turn. `before` is the second before, and `culprit` alone caused its foul.
pub data Judged {
  scene: Scene,
  before: Scene,
  ruled: ModeledTimes,
  shown: ModeledTimes,
  culprit: Color?,
}

// Sails an encounter, and applies the models to each of its seconds.
pub fn judge(start: Scene, steering: [Pair<Helm>]) -> List<Judged> {
  var seconds: List<Scene> = [start]
  seconds.append(steered(start, steering))

  var judged = List<Judged>(), late_turns = List<LateTurn>()
  for now in 1..=steering.size {
    began = (now - 1) / 4 * 4
    culprit = if seconds[now].foul is none {
      none
    } else {
      only_cause(seconds[began], steering[began..began + 4], now - 1 - began)
    }

    ruled = times_by(seconds, steering[..now], late_turns)
    if now % 4 == 0 and late_cause(seconds[began], steering[began..now]) is some(boat) {
      rights = seconds[now].rights
      owes_time = rights.duty.boat != boat and rights.zone?.mark_room != boat
      late_turns.push(LateTurn { boat, second: now, owes_time })
    }

    shown = times_by(seconds, steering[..now], late_turns)
    judged.push(Judged { scene: seconds[now], before: seconds[now - 1], ruled, shown, culprit })
  }

  judged
}

// This looks back over the whole race. `seconds` begins with second 0, and `steering` runs from
// second 1 to the one that's judged.
fn times_by(seconds: [Scene], steering: [Pair<Helm>], late_turns: [LateTurn]) -> ModeledTimes {
  (now, rights) = (steering.size, seconds[steering.size].rights)
  var ends: Int? = if rights.was_gained { rights.since.ceil_div(4) * 4 + 2 } else { none }
  for late in late_turns.filter(it => it.second >= rights.since) {
    if late.boat == rights.duty.boat { ends = none }
    if late.owes_time { ends = late.second + 2 }
  }

  protected = protected_by(seconds, steering, late_turns, now)
  protected_until = protected.map(((boat, _)) => {
    var last = now
    while protected_by(seconds, steering, late_turns, last + 1)?.0 == boat { last += 1 }
    last
  })

  ModeledTimes { ends, protected, protected_until }
}

// If `steering` ends before `now`, nothing has changed since.
fn protected_by(
  seconds: [Scene],
  steering: [Pair<Helm>],
  late_turns: [LateTurn],
  now: Int,
) -> (Color, Int)? {
  for began in 1..=steering.size {
    boat = seconds[began].rights.duty.boat
    has_lost = seconds[began - 1].rights.duty.boat != boat
      and steering[began - 1].of(boat) is :straight | :ease
    is_given = late_turns.any(late => late.second == began and late.owes_time)
    is_ended = late_turns.any(late => late.second >= began and late.boat == boat)
    is_running = now <= began.ceil_div(4) * 4 + 2 and not is_ended
    is_steady = steering[began..].all(helms => helms.of(boat) is :straight | :ease)
    if (has_lost or is_given) and is_running and is_steady { return (boat, began) }
  }

  none
}

// Whether any of `boat`'s 1,296 moves gives a round with no bad second, if the other
// boat sails straight.
fn has_a_move(start: Scene, boat: Color, is_bad: fn(Scene) -> Bool) -> Bool {
  helms = [Helm.ease, :straight, :left, :hard_left, :right, :hard_right]
  for n in 0..6.pow(4) {
    move: Move = [helms[n % 6], helms[n / 6 % 6], helms[n / 36 % 6], helms[n / 216]]
    moves = Pair.by(color => if color == boat { move } else { [Helm.straight; 4] })
    if not sail_round(start, moves).any(is_bad) { return true }
  }

  false
}

pub fn can_keep_clear(start: Scene, boat: Color) -> Bool {
  has_a_move(start, boat, scene => scene.foul?.boat == boat)
}

// This goes by the penalties that a report would cite.
pub fn can_avoid_a_penalty(start: Scene, boat: Color) -> Bool {
  has_a_move(start, boat, scene => scene.penalties().any(penalty => penalty.boat == boat))
}

// Whether some helms get both boats to the end of round 1, or of the race, with no penalty cited.
pub fn can_both_get_through(scene: Scene) -> Bool {
  if not scene.penalties().is_empty() { return false }
  if scene.second == 4 or scene.finish() is not none { return true }
  Helm.all.any(
    red => Helm.all.any(blue => can_both_get_through(scene.next(Pair { red, blue }, [])))
  )
}
