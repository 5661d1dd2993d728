// A race as its two players take part in it.
import server/store
import ./pair { Color, Pair }

pub data Player { id: Text, name: Text }

// A boat is `open` until someone joins, and `vacated` once her player has left.
pub type Seat = open | taken(Player) | vacated

pub fn Seat.is_held_by(self, member_id: Str) -> Bool {
  self is :taken(player) and player.id == member_id
}

pub type Duel { pub readonly created: Moment, pub readonly seats: Pair<Seat> }
pub Duel is store.Row, Equal

pub fn Duel.new(host: Player, boat: Color, now: Moment) -> Duel {
  Duel {
    created: now,
    seats: Pair.by(color => if color == boat { Seat.taken(host) } else { :open }),
  }
}

// Returns the boat that this member sails, or none if they aren't in the race.
pub fn Duel.boat_of(self, member_id: Str) -> Color? {
  claim if result is some(boat) { @seats.of(boat).is_held_by(member_id) }

  @seats.only(seat => seat.is_held_by(member_id))
}

pub fn Duel.leave(edit self, boat: Color) { @seats.of(boat) = :vacated }

pub fn Duel.is_deserted(self) -> Bool {
  @seats.red is not :taken(_) and @seats.blue is not :taken(_)
}
