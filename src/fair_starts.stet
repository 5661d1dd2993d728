part of setup

// The proof that a set-up is refused just when the rulebook says, and that one which is accepted
// traps neither boat.

spec fn Placing.is_where(self, boat: Boat) -> Bool {
  (boat.at.x, boat.at.y, boat.heading) == (@x, @y, @heading)
    and boat.speed == (@speed else @heading.top_speed)
    and boat.tack == (terms.wind_side(@heading) else @tack)
    and terms.fits_heading(boat)
    and not boat.is_tacking
}

pub proof fn a_set_up_is_as_it_was_given(setup: Setup) {
  claim setup.red.is_where(setup.scene().boats.red)
    and setup.blue.is_where(setup.scene().boats.blue)
  claim {
    start = setup.scene()
    start.is_opening()
      and start.line_y == setup.line_y
      and start.roundings.red == (if setup.red.has_rounded { 1 } else { 0 })
      and start.roundings.blue == (if setup.blue.has_rounded { 1 } else { 0 })
      and start.second == 0
      and start.penalty_seconds == Pair { red: 0, blue: 0 }
      and start.time_to_respond_until() is none
  }
}

// A set-up that's outside the zone has no mark-room, and neither of the flaws about the mark.
pub proof fn the_mark_plays_no_part_outside_the_zone(setup: Setup) {
  claim {
    (start, flaw) = (setup.scene(), flaw_in(setup.scene()))
    if not terms.is_in_zone(start.boats.red) and not terms.is_in_zone(start.boats.blue) {
      start.rights.zone is none and flaw != :on_mark and flaw != :no_escape_from_mark
    }
  }
}

// Whether `boat` gets no penalty in these seconds.
spec fn is_unpenalized(seconds: [Scene], boat: Color) -> Bool {
  every scene in seconds { scene.foul?.boat != boat and not scene.hit_mark.of(boat) }
}

fn against_straight(boat: Color, move: Move) -> Pair<Move> {
  if boat is :red {
    Pair { red: move, blue: [:straight; 4] }
  } else {
    Pair { red: [:straight; 4], blue: move }
  }
}

// The first four flaws are found in the rulebook's order, and in its terms.
pub proof fn the_first_flaw_is_found(setup: Setup) {
  claim {
    (start, flaw) = (setup.scene(), flaw_in(setup.scene()))
    (red, blue) = (start.boats.red, start.boats.blue)
    holder = terms.mark_room(none, start.boats, start.boats)
    if terms.is_nearer_than(400, red.at, blue.at) {
      flaw == :too_close
    } else if terms.is_near_mark(150, red) or terms.is_near_mark(150, blue) {
      flaw == :on_mark
    } else if start.is_home(:red) or start.is_home(:blue) {
      flaw == :already_finished
    } else if terms.deciding_rule(start.boats, holder) == 6 {
      flaw == :no_right_of_way
    } else {
      (flaw is none or flaw is some(:no_escape | :no_escape_from_mark | :no_escape_for_both))
        and start.rights.duty.rule.number == terms.deciding_rule(start.boats, holder)
        and every was: Color {
          start.rights.duty.boat == terms.give_way_boat(start.boats, holder, was)
        }
    }
  }
}

// A set-up isn't refused for trapping a boat if she has any escape.
pub proof fn no_escape_is_overlooked(start: Scene, move: Move) {
  claim if flaw_in(start) == :no_escape {
    boat = start.rights.duty.boat
    not is_unpenalized(sail_round(start, against_straight(boat, move)), boat)
  }

  claim if flaw_in(start) == :no_escape_from_mark {
    boat = start.rights.duty.boat.other()
    terms.is_in_zone(start.boats.of(boat))
      and not is_unpenalized(sail_round(start, against_straight(boat, move)), boat)
  }

  number = Int(move[0]) * 216 + Int(move[1]) * 36 + Int(move[2]) * 6 + Int(move[3])
  prove 0 <= number < move_count and numbered_move(number) == move
}

// A set-up is refused for trapping one boat or the other only if every pair of moves earns a
// penalty, and is accepted only if the search finds a way, which `sails_the_way_that_is_found`
// holds to the game.
pub proof fn someone_must_be_penalized_just_if_it_is_refused(setup: Setup, moves: Pair<Move>) {
  claim if flaw_in(setup.scene()) == :no_escape_for_both {
    sail_round(setup.scene(), moves).any(scene => not scene.penalties().is_empty())
  }

  claim if flaw_in(setup.scene()) is none { setup.scene().has_way_through() }

  if flaw_in(setup.scene()) == :no_escape_for_both and sail_round(setup.scene(), moves) returns _ {
    no_way_through_is_overlooked(setup.scene(), moves)
  }
}

// In a set-up that's accepted, each boat has a move that earns her no penalty in round 1 if the
// other sails straight. For a boat with right of way outside the zone, that's to ease.
pub fn traps_neither_boat(setup: Setup, boat: Color) -> Bool {
  claim result

  start = setup.scene()
  if flaw_in(start) is not none { return true }

  is_searched = boat == start.rights.duty.boat or is_in_zone(start.boats.of(boat))
  move = if is_searched { escape(start, boat) else return false } else { [Helm.ease; 4] }
  moves = against_straight(boat, move)
  seconds = sail_round(start, moves)
  prove is_searched or is_unpenalized(seconds, boat) by {
    prove every at in 0..seconds.size {
      is_searched or (seconds[at].foul?.boat != boat and not seconds[at].hit_mark.of(boat))
    } by {
      if not is_searched { an_easing_boat_is_spared(start, boat, moves, at) }
    }
  }

  seconds.all(scene => scene.penalties().all(penalty => penalty.boat != boat))
}
