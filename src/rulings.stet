part of race

// Each second's ruling is exactly the rulebook's, in the terms of terms.stet. These claims restate
// the rules, and those in fairness.stet say what must never happen to a sailor.

// At the start Red keeps clear under rule 2, and nobody is owed time.
pub proof fn port_starts_by_keeping_clear() {
  claim {
    start = Scene.starting()
    start.is_opening()
      and terms.fits_heading(start.boats.red)
      and terms.fits_heading(start.boats.blue)
      and terms.deciding_rule(start.boats, none) == 2
      and start.rights.duty.rule.number == 2
      and start.rights.duty.boat == terms.give_way_boat(start.boats, none, :blue)
      and start.rights.zone is none
      and start.rights.since == 0
      and not start.rights.was_gained
  }
}

// At any opening, rule 3 is applied as if the zone had been empty. A boat is first if she's alone
// in it.
pub proof fn an_opening_gives_mark_room(start: Scene, boat: Color) {
  claim if start.is_opening() {
    (zone, boats) = (start.rights.zone, start.boats)
    (is_she_in, is_other_in) =
      (terms.is_in_zone(boats.of(boat)), terms.is_in_zone(boats.of(boat.other())))
    (zone is not none) == (is_she_in or is_other_in)
      and (zone?.first == boat) == (is_she_in and not is_other_in)
      and zone?.mark_room == terms.mark_room(none, boats, boats)
  }
}

pub proof fn the_first_rule_that_applies_says_who_keeps_clear(
  before: Scene,
  helms: Pair<Helm>,
  later: [Pair<Helm>],
) {
  claim {
    scene = before.next(helms, later)
    holder = terms.mark_room(before.rights.zone, before.boats, scene.boats)
    (scene.rights.zone is not none)
        == (terms.is_in_zone(scene.boats.red) or terms.is_in_zone(scene.boats.blue))
      and scene.rights.zone?.mark_room == holder
      and scene.rights.duty.rule.number == terms.deciding_rule(scene.boats, holder)
      and scene.rights.duty.boat
        == terms.give_way_boat(scene.boats, holder, before.rights.duty.boat)
  }
}

// The percentage of her top speed that `boat` can reach in the next second.
spec fn Scene.power_by_the_book(self, boat: Color) -> Int {
  (her, other) = (@boats.of(boat).at, @boats.of(boat.other()).at)
  is_shadowed = other.y - 1_200 < her.y < other.y and other.x - 300 < her.x < other.x + 300
  if @penalty_seconds.of(boat) > 0 { 50 } else if is_shadowed { 75 } else { 100 }
}

spec fn held(helm: Helm) -> Helm {
  if terms.is_turn(helm) { :straight } else { helm }
}

// A boat sails her own helm.
pub proof fn each_boat_sails_her_helm(
  before: Scene,
  helms: Pair<Helm>,
  later: [Pair<Helm>],
  boat: Color,
) {
  claim (helms.of(boat).points != 0) == terms.is_turn(helms.of(boat))
  claim {
    (scene, helm, power) =
      (before.next(helms, later), helms.of(boat), before.power_by_the_book(boat))
    scene.second == before.second + 1
      and scene.boats.of(boat) == before.boats.of(boat).sailed(helm, power)
  }
}

// A time to respond begins just when a boat loses right of way, and would have lost it had she not
// turned in that second.
pub proof fn a_time_begins_when_right_of_way_is_gained(
  before: Scene,
  helms: Pair<Helm>,
  later: [Pair<Helm>],
) {
  claim {
    (scene, was) = (before.next(helms, later), before.rights)
    boat = scene.rights.duty.boat
    steady = before.boats.of(boat).sailed(held(helms.of(boat)), before.power_by_the_book(boat))
    otherwise = if boat is :red {
      Pair { ..scene.boats, red: steady }
    } else {
      Pair { ..scene.boats, blue: steady }
    }

    holder = terms.mark_room(was.zone, before.boats, otherwise)
    if boat == was.duty.boat {
      scene.rights.since == was.since and scene.rights.was_gained == was.was_gained
    } else {
      scene.rights.since == scene.second
        and scene.rights.was_gained
          == (terms.give_way_boat(otherwise, holder, was.duty.boat) == boat)
    }
  }
}

// Whether the boat that's keeping clear lost right of way recently enough to be owed time.
spec fn Scene.is_in_her_time(self) -> Bool {
  @rights.was_gained and @second <= terms.time_end(@rights.since)
}

// `boat` has turned in this round, and would be clear if she hadn't.
// `blames_a_turn_only_for_a_foul_that_it_caused` holds `unturned` to the round that she'd have
// sailed.
spec fn Scene.would_be_clear(self, boat: Color) -> Bool {
  @unturned.of(boat) is some(replay)
    and not replay.has_foul
    and (replay.seconds_since_end > 0
      or not is_nearer_than(400, replay.boats.red.at, replay.boats.blue.at))
}

// That's so, and right of way hasn't changed hands in this round.
spec fn Scene.has_turned_in(self, boat: Color) -> Bool {
  terms.round_end(@rights.since) < @second and @would_be_clear(boat)
}

// Who is at fault under rules 1 to 8, the rule's number and the later foul that's cited, leaving
// aside protection and who caused it. `coming` is when they'd have fouled had the right-of-way boat
// not turned.
spec fn Scene.usual_fault(self, coming: Int?) -> (Color, Int, Int?) {
  (give_way, stand_on) = (@rights.duty.boat, @rights.duty.boat.other())
  has_mark_room = @rights.zone?.mark_room == stand_on
  if @is_in_her_time() and not @has_turned_in(give_way) { return (stand_on, 7, none) }
  if not @has_turned_in(stand_on) or has_mark_room {
    return (give_way, @rights.duty.rule.number, none)
  }

  if coming is none { (stand_on, 8, none) } else { (give_way, @rights.duty.rule.number, coming) }
}

spec fn Scene.is_protected(self, boat: Color) -> Bool {
  terms.is_protected(@protection.lost_at.of(boat), @protection.lost_at.of(boat.other()))
}

// Whether `boat` has turned in this round, and they'd have been clear without that, by rule 8's
// test.
spec fn Scene.is_caused_by(self, boat: Color, later: [Pair<Helm>]) -> Bool {
  @would_be_clear(boat) and @unturned.of(boat)?.later_foul(boat, @second, later) is none
}

spec fn Scene.is_caused_only_by(self, boat: Color, later: [Pair<Helm>]) -> Bool {
  @is_caused_by(boat, later) and not @is_caused_by(boat.other(), later)
}

// Protection moves a protected boat's foul to the other, under rule 7. Neither that nor time to
// respond excuses a boat that alone causes the foul. No other ruling changes.
// `a_replay_foresees_the_first_foul` holds `later_foul` to the round that would have been sailed.
pub proof fn a_foul_goes_by_the_book(before: Scene, helms: Pair<Helm>, later: [Pair<Helm>]) {
  claim every penalty in before.next(helms, later).penalties() {
    scene = before.next(helms, later)
    stand_on = scene.rights.duty.boat.other()
    coming = scene.unturned.of(stand_on)?.later_foul(stand_on, scene.second, later)
    (boat, rule, cited) = scene.usual_fault(coming)
    penalty.rule.number == 9
      or if scene.is_protected(boat) and not scene.is_caused_only_by(boat, later) {
        penalty.boat == boat.other() and penalty.rule.number == 7 and scene.foul?.anyway_at is none
      } else if rule == 7 and scene.is_caused_only_by(boat.other(), later) {
        penalty.boat == boat.other()
          and penalty.rule == scene.rights.duty.rule
          and scene.foul?.anyway_at is none
      } else {
        penalty.boat == boat and penalty.rule.number == rule and scene.foul?.anyway_at == cited
      }
  }
}

// Sail any race from its opening. `boat` has a time running from second `since` exactly when she
// lost right of way in that second, that time hasn't ended, and she hasn't turned in that second or
// later.
pub fn runs_each_time_to_its_end(
  start: Scene,
  race: [Pair<Helm>],
  boat: Color,
  since: Int,
) -> Bool {
  claim result

  if not start.is_opening() { return true }

  var scene = start, is_running = false
  for at, helms in race {
    invariant scene.rights.since <= scene.second
    invariant scene.protection.lost_at.of(boat).has(since) == is_running

    had_right_of_way = scene.rights.duty.boat != boat
    scene = scene.next(helms, race[at + 1..])
    if scene.second == since and had_right_of_way and scene.rights.duty.boat == boat {
      is_running = true
    }

    if scene.second > since.ceil_div(4) * 4 + 2 or helms.of(boat) is not :straight | :ease {
      is_running = false
    }

    if scene.protection.lost_at.of(boat).has(since) != is_running { return false }
  }

  true
}

// The boat that's keeping clear is shown the end of her time while it runs, unless the other is
// protected. If she's protected and the other has a time too, she's shown the end of her
// protection.
pub proof fn the_time_shown_is_the_time_owed(scene: Scene) {
  claim {
    (boat, shown) = (scene.rights.duty.boat, scene.time_to_respond_until())
    (hers, others) = (scene.protection.lost_at.of(boat), scene.protection.lost_at.of(boat.other()))
    if not scene.is_in_her_time() or scene.is_protected(boat.other()) {
      shown is none
    } else if scene.is_protected(boat) and not others.is_empty() {
      shown is some(last)
        and last >= scene.second
        and not terms.is_protected_at(last + 1, hers, others)
        and every second in scene.second + 1..=last { terms.is_protected_at(second, hers, others) }
    } else {
      shown is some(last) and last == terms.time_end(scene.rights.since)
    }
  }
}

// A boat gets one penalty under rule 9 in each second that brings her within 1.5 m of the mark,
// whatever else happens in it, and none in any other second.
pub proof fn each_touch_of_the_mark_is_one_penalty(
  before: Scene,
  helms: Pair<Helm>,
  later: [Pair<Helm>],
  boat: Color,
) {
  claim {
    scene = before.next(helms, later)
    has_touched = terms.is_near_mark(150, scene.boats.of(boat))
      and not terms.is_near_mark(150, before.boats.of(boat))
    scene.penalties().count(penalty => penalty.boat == boat and penalty.rule.number == 9)
      == if has_touched { 1 } else { 0 }
  }
}

pub proof fn the_line_stays_put(before: Scene, helms: Pair<Helm>, later: [Pair<Helm>]) {
  claim Scene.starting().line_y == 0 and before.next(helms, later).line_y == before.line_y
}

// Passing north of the mark going west is a rounding, and going back east undoes one.
pub proof fn roundings_follow_the_track(
  before: Scene,
  helms: Pair<Helm>,
  later: [Pair<Helm>],
  boat: Color,
) {
  claim Scene.starting().roundings.of(boat) == 0
  claim {
    scene = before.next(helms, later)
    (from, to) = (before.boats.of(boat).at, scene.boats.of(boat).at)
    change = if terms.passes_north_of_mark(east: from, west: to) {
      1
    } else if terms.passes_north_of_mark(east: to, west: from) {
      -1
    } else {
      0
    }

    scene.roundings.of(boat) == before.roundings.of(boat) + change
  }
}
