// Which boat has to keep clear, under rules 1 to 6.
import ./boat { Boat }
import ./course { is_in_zone }
import ./pair { Color, Pair }
import ./rulebook { Rule }
import ./terms

// `boat` has to keep clear, because of `rule`.
pub data Duty { boat: Color, rule: Rule }

// What was settled when the mark's zone stopped being empty. `first` is none if the boats reached
// it in the same second. `was_first_inside` says that she was overlapped inside on the same tack
// too.
pub data Zone { first: Color?, mark_room: Color?, was_first_inside: Bool = false }

pub fn are_overlapped(boats: Pair<Boat>) -> Bool {
  claim result == terms.overlap(boats.red, boats.blue)

  not boats.red.is_clear_astern_of(boats.blue) and not boats.blue.is_clear_astern_of(boats.red)
}

fn are_on_same_tack(boats: Pair<Boat>) -> Bool { boats.red.tack == boats.blue.tack }

// Returns the boat that stands in this relation to the other, unless both do or neither does.
fn which_boat(boats: Pair<Boat>, relation: fn(Boat, Boat) -> Bool) -> Color? {
  Pair.by(color => relation(boats.of(color), boats.of(color.other()))).only(holds => holds)
}

fn zone_on_entry(boats: Pair<Boat>) -> Zone {
  first = boats.only(is_in_zone)
  if not are_on_same_tack(boats) { return Zone { first, mark_room: first } }

  // The mark is left to port, so the inside boat is the one on the left.
  if are_overlapped(boats) {
    inside = which_boat(boats, Boat.is_left_of) else return Zone { first, mark_room: first }
    return Zone { first, mark_room: inside, was_first_inside: first == inside }
  }

  Zone { first, mark_room: first else which_boat(boats, Boat.is_clear_astern_of)?.other() }
}

// Returns the zone once the boats have moved from `before` to `boats`, or none if it's empty.
pub fn zone_after(previous: Zone?, before: Pair<Boat>, boats: Pair<Boat>) -> Zone? {
  claim (result is not none) == (terms.is_in_zone(boats.red) or terms.is_in_zone(boats.blue))
  claim result?.mark_room == terms.mark_room(previous, before, boats)

  // Who was first is settled when the zone stops being empty.
  claim if result is some(now) {
    every boat: Color {
      (now.first == boat)
        == if previous is some(was) {
          was.first == boat
        } else {
          not terms.is_in_zone(boats.of(boat.other()))
        }
    }
  }

  if not is_in_zone(boats.red) and not is_in_zone(boats.blue) { return none }

  zone = previous else zone_on_entry(boats)
  holder = zone.mark_room else return zone
  has_left = is_in_zone(before.of(holder)) and not is_in_zone(boats.of(holder))
  if has_left or boats.of(holder).is_tacking { Zone { ..zone, mark_room: none } } else { zone }
}

// The first rule that separates the boats decides. A tie goes by who `was_keeping_clear`, and never
// by color.
pub fn duty_for(boats: Pair<Boat>, zone: Zone?, was_keeping_clear: Color) -> Duty {
  claim if terms.fits_heading(boats.red) and terms.fits_heading(boats.blue) {
    result.rule.number == terms.deciding_rule(boats, zone?.mark_room)
      and result.boat == terms.give_way_boat(boats, zone?.mark_room, was_keeping_clear)
  }

  level = Duty { boat: was_keeping_clear, rule: :level }
  if boats.red.is_tacking and boats.blue.is_tacking { return level }

  if boats.only(each_boat => each_boat.is_tacking) is some(boat) {
    return Duty { boat, rule: :tacking }
  }

  if boats.only(each_boat => each_boat.tack is :port) is some(boat) {
    return Duty { boat, rule: :opposite_tacks }
  }

  if zone?.mark_room is some(holder) { return Duty { boat: holder.other(), rule: :mark_room } }
  if are_overlapped(boats) {
    return Duty {
      boat: which_boat(boats, Boat.is_windward_of) else return level,
      rule: :overlapped,
    }
  }

  Duty { boat: which_boat(boats, Boat.is_clear_astern_of) else return level, rule: :clear_astern }
}
