part of race

// What times to respond the boats have, under rule 7. Rulings, reports and the reasoning all ask
// `Scene.times`, and `Scene.as_judged` gives the times that a second's foul was ruled by.
//
// A scene doesn't hold its times, but the three records that they follow from:
// - `rights.since` and `rights.was_gained`, for the last change of right of way
// - `losses`, for the changes whose times are still running
// - `rights.late_turn`, which can end one boat's times and give the other one
// Saved scenes need that shape, since earlier servers wrote only the first, or the first two. None
// of them is the answer by itself, so read times from them only in `Scene.times`.

// The latest time that the boat keeping clear has had, since she began to keep clear.
pub type LatestTime =
  | never_given
  | until(Int)           // It runs through this second, which may have passed.
  | cut_short(LateTurn)  // Her own late turn left her none.

// `running` has the second at which each of a boat's running times began. A time runs to its end,
// even if right of way comes back to her, so she can have several. It stops running if she turns,
// which costs her its protection, though the boat keeping clear is still owed her `latest`.
pub data Times { latest: LatestTime, running: Pair<List<Int>> }

// The last second of a time to respond that began at `since`. A move is sealed for a whole round,
// so the first chance to respond is in the next one.
pub fn response_end(since: Int) -> Int { round_of(since) * round_seconds + response_seconds }

// The times as this second leaves them, which is after any late turn that was found in it.
pub fn Scene.times(self) -> Times {
  claim result.running.red == @running_times(:red) and result.running.blue == @running_times(:blue)

  Times { latest: @latest_time(), running: Pair.by(boat => @running(boat)) }
}

fn Scene.latest_time(self) -> LatestTime {
  if @rights.late_turn is some(late) and late.second >= @rights.since {
    if late.boat == @rights.duty.boat { return :cut_short(late) }
    if late.owes_time { return :until(response_end(late.second)) }
  }

  if @rights.was_gained { :until(response_end(@rights.since)) } else { :never_given }
}

fn Scene.running(self, boat: Color) -> List<Int> {
  lost_at = @losses.lost_at.of(boat)
  late = @rights.late_turn else return lost_at
  if late.boat == boat { return lost_at.filter(since => since > late.second) }

  has_turned_since = @second > late.second and @unturned.of(boat) is not none
  is_given = late.owes_time and @second <= response_end(late.second) and not has_turned_since
  if is_given { lost_at + [late.second] } else { lost_at }
}

// This scene as it was when the umpire ruled on it, given the second `before`. A late turn is found
// after a round's last ruling and takes the place of any earlier one, which `before` still has.
pub fn Scene.as_judged(self, before: Scene) -> Scene {
  Scene { ..self, rights: Rights { ..@rights, late_turn: before.rights.late_turn } }
}

// This scene as it would be had no late turn ever been found, to tell whether one has mattered.
pub fn Scene.without_late_turn(self) -> Scene {
  Scene { ..self, rights: Rights { ..@rights, late_turn: none } }
}

// Whether the boat keeping clear is owed time at this second.
pub fn Times.is_owed_at(self, second: Int) -> Bool { @latest is :until(last) and second <= last }

// When the earliest of this boat's running times began.
pub fn Times.earliest(self, boat: Color) -> Int? { @running.of(boat).min() }

// A running time protects a boat. If both have one, it's only the boat whose time began first.
pub fn Times.protects(self, boat: Color) -> Bool {
  claim result == terms.is_protected(@running.of(boat), @running.of(boat.other()))

  hers = @earliest(boat) else return false
  not (@earliest(boat.other()) is some(others) and others <= hers)
}

// Leaves out the times that have ended before `second`.
fn unended(began: [Int], second: Int) -> List<Int> {
  began.filter(since => second <= response_end(since))
}

// For a boat that's protected at `second`, the last second through which she stays so if neither
// turns. When her earliest time ends, one of the other boat's may come before her next.
fn Times.protects_until(self, boat: Color, second: Int) -> Int {
  spec hers = @running.of(boat)
  spec others = @running.of(boat.other())
  claim terminates
  claim result >= second and not terms.is_protected_at(result + 1, hers, others)
  claim every at in second + 1..=result { terms.is_protected_at(at, hers, others) }

  var last = second
  while Times { ..self, running: Pair.by(it => unended(@running.of(it), last + 1)) }.protects(
    boat
  ) {
    decreases terms.time_end(hers.max() else second) - last
    invariant every at in second + 1..=last { terms.is_protected_at(at, hers, others) }

    last += 1
  }

  last
}

// The last second of the time to respond that the boat keeping clear can claim, if she has any.
pub fn Scene.time_to_respond_until(self) -> Int? {
  (boat, times) = (@rights.duty.boat, @times())
  :until(last) = times.latest else return none
  if @second > last or times.protects(boat.other()) { return none }

  is_contested = times.protects(boat) and times.earliest(boat.other()) is not none
  if is_contested { times.protects_until(boat, @second) } else { last }
}

// For each boat, the seconds at which she lost right of way, if that time hasn't ended and she
// hasn't turned in that second or since. It takes no account of late turns.
pub data Losses { lost_at: Pair<List<Int>> = Pair { red: [], blue: [] } }

// Returns the losses at `second`, given that second's `rights` and `helms`.
fn Losses.after(self, second: Int, rights: Rights, helms: Pair<Helm>) -> Losses {
  lost_at = Pair.by(color => {
    if helms.of(color).points != 0 { return List<Int>() }

    var running = unended(@lost_at.of(color), second)
    has_lost = rights.duty.boat == color and rights.was_gained and rights.since == second
    if has_lost { running.push(second) }
    running
  })

  Losses { lost_at }
}

// Works out the losses at the end of a round from its record, since one that was saved before the
// umpire tracked protection has none. Any time that began before the round has ended by then.
pub fn losses_after(seconds: [Scene], moves: Pair<Move>) -> Losses {
  claim result.lost_at.red == recalled(seconds, moves, :red, seconds.size)
  claim result.lost_at.blue == recalled(seconds, moves, :blue, seconds.size)

  var losses = Losses {}
  for at, scene in seconds {
    spec before = losses
    losses = losses.after(scene.second, scene.rights, helms_at(moves, at))
    proof times_run_on(before, scene, helms_at(moves, at), :red)
    proof times_run_on(before, scene, helms_at(moves, at), :blue)
  }

  losses
}
