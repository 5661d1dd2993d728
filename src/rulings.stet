part of race

// Each second's ruling is exactly the rulebook's, in the terms of terms.stet. These claims restate
// the rules, and those in fairness.stet say what must never happen to a sailor.

// At the start Red keeps clear under rule 2, and nobody is owed time.
pub proof fn port_starts_by_keeping_clear() {
  claim {
    start = Scene.starting()
    terms.fits_heading(start.boats.red)
      and terms.fits_heading(start.boats.blue)
      and terms.deciding_rule(start.boats, none) == 2
      and start.rights.duty.rule.number == 2
      and start.rights.duty.boat == terms.give_way_boat(start.boats, none, :blue)
      and start.rights.zone is none
      and start.rights.since == 0
      and not start.rights.was_gained
  }
}

pub proof fn the_first_rule_that_applies_says_who_keeps_clear(before: Scene, helms: Pair<Helm>) {
  claim {
    scene = before.next(helms)
    holder = terms.mark_room(before.rights.zone, before.boats, scene.boats)
    (scene.rights.zone is not none)
        == (terms.is_in_zone(scene.boats.red) or terms.is_in_zone(scene.boats.blue))
      and scene.rights.zone?.mark_room == holder
      and scene.rights.duty.rule.number == terms.deciding_rule(scene.boats, holder)
      and scene.rights.duty.boat
        == terms.give_way_boat(scene.boats, holder, before.rights.duty.boat)
  }
}
