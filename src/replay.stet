// The sailing that the umpire only imagines, and what it shows about who caused a foul.
import ./boat { Boat, Helm }
import ./movement { finishers, have_met, mark_hits, owed_after, roundings_after, sail }
import ./pair { Color, Pair }
import ./umpire { are_too_close, round_seconds }

// The boats as they'd have sailed with other helms, slowed by wind shadows and the mark as in a
// race. Nobody is blamed in a replay, so once it `has_foul`, the rest no longer matters. It has
// three uses:
// - A scene keeps one for each boat that has turned, which is the round without her turns.
// - late_turns.stet sails one past the end of a round.
// - way_through.stet tries a set-up's first round in every way.
pub data Replay {
  boats: Pair<Boat>,
  penalty_seconds: Pair<Int>,
  roundings: Pair<Int> = Pair { red: 0, blue: 0 },
  line_y: Int = 0,
  has_foul: Bool,

  // These two hold one fact, so the code reads it from `ended_ago`. Saved replays need both: with
  // one field in their place, a store of old rounds takes twice as long to open, each time that
  // it's opened.
  has_ended: Bool = false,
  seconds_since_end: Int = 0,
}

// How many seconds ago the race would have ended. It's none until a boat finishes, and 0 in that
// second. Nothing is sailed after it.
pub fn Replay.ended_ago(self) -> Int? {
  if @has_ended { @seconds_since_end } else { none }
}

pub fn Replay.next(self, helms: Pair<Helm>) -> Replay {
  if @ended_ago() is some(seconds) { return Replay { ..self, seconds_since_end: seconds + 1 } }

  boats = sail(@boats, @penalty_seconds, helms)
  penalty_seconds = owed_after(@penalty_seconds, none, mark_hits(@boats, boats))
  roundings = roundings_after(@roundings, @boats, boats)
  finished = finishers(boats, roundings, penalty_seconds, @line_y)
  Replay {
    ..self,
    boats,
    penalty_seconds,
    roundings,
    has_foul: @has_foul or have_met(@boats, boats),
    has_ended: finished.red or finished.blue,
  }
}

// Once the race would have been over, it no longer matters where the boats were.
pub fn Replay.is_clear(self) -> Bool {
  not @has_foul and ((@ended_ago() else 0) > 0 or not are_too_close(@boats.red, @boats.blue))
}

pub fn without_turn_by(boat: Color, helms: Pair<Helm>) -> Pair<Helm> {
  Pair.by(color => if color == boat { helms.of(color).without_turn() } else { helms.of(color) })
}

// Sails `boat`'s replay on from `second`, and returns the first second by which it has a foul. It
// stops when the round ends, or the race would have.
pub fn Replay.later_foul(self, boat: Color, second: Int, later: [Pair<Helm>]) -> Int? {
  claim terminates

  if @ended_ago() is not none or second % round_seconds == 0 { return none }

  next = @next(without_turn_by(boat, try later.first()))

  // allow(deep-input): it stops at the end of the round, after at most three calls
  if next.has_foul { second + 1 } else { next.later_foul(boat, second + 1, later[1..]) }
}

// For each boat, whether she has turned in this round, and they'd have been clear if she hadn't.
pub fn clear_without_turn(unturned: Pair<Replay?>) -> Pair<Bool> {
  Pair.by(color => unturned.of(color) is some(replay) and replay.is_clear())
}

// A boat causes a foul if she has turned in this round, and without her turns they'd have been
// clear at `second` and had no later foul. Returns none if both cause it, or neither does.
pub fn culprit(unturned: Pair<Replay?>, second: Int, later: [Pair<Helm>]) -> Color? {
  causes = Pair.by(boat => {
    replay = unturned.of(boat) else return false
    replay.is_clear() and replay.later_foul(boat, second, later) is none
  })

  causes.only(does => does)
}
