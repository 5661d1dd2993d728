// A race as its two players take part in it.
import json { Json }
import server/store
import ./pair { Color, Pair }
import ./race { Scene }

pub data Player { id: Text, name: Text }

// A boat is `open` until someone joins, and `vacated` once her player has left.
pub type Seat = open | taken(Player) | vacated

pub fn Seat.is_held_by(self, member_id: Str) -> Bool {
  self is :taken(player) and player.id == member_id
}

pub fn Seat.name(self) -> Text? {
  if self is :taken(player) { player.name } else { none }
}

pub type Duel {
  pub readonly created: Moment,
  pub readonly seats: Pair<Seat>,
  pub readonly scene: Scene,
}

pub Duel is store.Row, Equal

pub fn Duel.new(host: Player, boat: Color, now: Moment) -> Duel {
  seats = Pair.by(color => if color == boat { Seat.taken(host) } else { :open })
  Duel { created: now, seats, scene: Scene.starting() }
}

pub fn Duel.open_boat(self) -> Color? { @seats.only(seat => seat is :open) }

pub type Status = waiting | racing
pub Status is Json

pub fn Duel.status(self) -> Status {
  if @open_boat() is none { :racing } else { :waiting }
}

// Gives `guest` the boat that's open, and returns it.
pub fn Duel.join(edit self, guest: Player) -> Color {
  require @boat_of(guest.id) is none

  boat = @open_boat() else panic("the caller has found an open boat")
  @seats.of(boat) = :taken(guest)
  boat
}

// Returns the boat that this member sails, or none if they aren't in the race.
pub fn Duel.boat_of(self, member_id: Str) -> Color? {
  claim if result is some(boat) { @seats.of(boat).is_held_by(member_id) }

  @seats.only(seat => seat.is_held_by(member_id))
}

pub fn Duel.leave(edit self, boat: Color) { @seats.of(boat) = :vacated }

pub fn Duel.is_deserted(self) -> Bool {
  @seats.red is not :taken(_) and @seats.blue is not :taken(_)
}
