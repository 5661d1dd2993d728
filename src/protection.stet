// A boat's time to respond runs to its end, even if right of way comes back to her meanwhile. She's
// protected while it runs, unless she has turned in the second in which she lost right of way, or
// since.
import ./boat { Helm }
import ./pair { Color, Pair }
import ./terms
import ./umpire { LateTurn, Rights, response_end }

// For each boat, the second at which each of her running times began. She can have several, since
// right of way may change hands again, and a later time may outlast an earlier one. A scene keeps
// the times that changes of right of way began, and a late turn amends them.
pub data Protection { lost_at: Pair<List<Int>> = Pair { red: [], blue: [] } }

// The times of this boat's that haven't ended before `second`.
fn Protection.running_at(self, second: Int, boat: Color) -> List<Int> {
  @lost_at.of(boat).filter(since => second <= response_end(since))
}

// Returns the protection at `second`, given that second's `rights` and `helms`.
pub fn Protection.after(self, second: Int, rights: Rights, helms: Pair<Helm>) -> Protection {
  lost_at = Pair.by(color => {
    if helms.of(color).points != 0 { return List<Int>() }

    var running = @running_at(second, color)
    has_lost = rights.duty.boat == color and rights.was_gained and rights.since == second
    if has_lost { running.push(second) }
    running
  })

  Protection { lost_at }
}

// The times at `second`, as a late turn leaves them. `has_turned` says whether the other boat has
// turned since, which ends the protection that it gave her.
pub fn Protection.amended(self, late: LateTurn, second: Int, has_turned: Bool) -> Protection {
  is_given = late.owes_time and second <= response_end(late.second) and not has_turned
  lost_at = Pair.by(color => {
    if color == late.boat {
      return @lost_at.of(color).filter(since => since > late.second)
    }

    if is_given { @lost_at.of(color) + [late.second] } else { @lost_at.of(color) }
  })

  Protection { lost_at }
}

// When the earliest of this boat's running times began.
pub fn Protection.since(self, boat: Color) -> Int? { @lost_at.of(boat).min() }

// If both boats have a running time, only the one whose time began first is protected.
pub fn Protection.covers(self, boat: Color) -> Bool {
  claim result == terms.is_protected(@lost_at.of(boat), @lost_at.of(boat.other()))

  hers = @since(boat) else return false
  not (@since(boat.other()) is some(others) and others <= hers)
}

// For a boat that's protected at `second`, the last second through which she stays so if neither
// turns. When her earliest time ends, one of the other boat's may come before her next.
pub fn Protection.covers_until(self, boat: Color, second: Int) -> Int {
  spec hers = @lost_at.of(boat)
  spec others = @lost_at.of(boat.other())
  claim terminates
  claim result >= second and not terms.is_protected_at(result + 1, hers, others)
  claim every at in second + 1..=result { terms.is_protected_at(at, hers, others) }

  var last = second
  while Protection { lost_at: Pair.by(color => @running_at(last + 1, color)) }.covers(boat) {
    decreases terms.time_end(hers.max() else second) - last
    invariant every at in second + 1..=last { terms.is_protected_at(at, hers, others) }

    last += 1
  }

  last
}
