part of race

// Each second's ruling is exactly the rulebook's, in the terms of terms.stet. These claims restate
// the rules, and those in fairness.stet say what must never happen to a sailor.

// At the start Red keeps clear under rule 2, and nobody is owed time.
pub proof fn port_starts_by_keeping_clear() {
  claim {
    start = Scene.starting()
    start.is_opening()
      and terms.fits_heading(start.boats.red)
      and terms.fits_heading(start.boats.blue)
      and terms.deciding_rule(start.boats, none) == 2
      and start.rights.duty.rule.number == 2
      and start.rights.duty.boat == terms.give_way_boat(start.boats, none, :blue)
      and start.rights.zone is none
      and start.rights.since == 0
      and not start.rights.was_gained
  }
}

// At any opening, rule 3 is applied as if the zone had been empty. A boat is first if she's alone
// in it.
pub proof fn an_opening_gives_mark_room(start: Scene, boat: Color) {
  claim if start.is_opening() {
    (zone, boats) = (start.rights.zone, start.boats)
    (is_she_in, is_other_in) =
      (terms.is_in_zone(boats.of(boat)), terms.is_in_zone(boats.of(boat.other())))
    (zone is not none) == (is_she_in or is_other_in)
      and (zone?.first == boat) == (is_she_in and not is_other_in)
      and zone?.mark_room == terms.mark_room(none, boats, boats)
  }
}

pub proof fn the_first_rule_that_applies_says_who_keeps_clear(
  before: Scene,
  helms: Pair<Helm>,
  later: [Pair<Helm>],
) {
  claim {
    scene = before.next(helms, later)
    holder = terms.mark_room(before.rights.zone, before.boats, scene.boats)
    (scene.rights.zone is not none)
        == (terms.is_in_zone(scene.boats.red) or terms.is_in_zone(scene.boats.blue))
      and scene.rights.zone?.mark_room == holder
      and scene.rights.duty.rule.number == terms.deciding_rule(scene.boats, holder)
      and scene.rights.duty.boat
        == terms.give_way_boat(scene.boats, holder, before.rights.duty.boat)
  }
}

// The percentage of her top speed that `boat` can reach in the next second.
spec fn Scene.power_by_the_book(self, boat: Color) -> Int {
  (her, other) = (@boats.of(boat).at, @boats.of(boat.other()).at)
  is_shadowed = other.y - 1_200 < her.y < other.y and other.x - 300 < her.x < other.x + 300
  if @penalty_seconds.of(boat) > 0 { 50 } else if is_shadowed { 75 } else { 100 }
}

// A boat sails her own helm.
pub proof fn each_boat_sails_her_helm(
  before: Scene,
  helms: Pair<Helm>,
  later: [Pair<Helm>],
  boat: Color,
) {
  claim (helms.of(boat).points != 0) == terms.is_turn(helms.of(boat))
  claim {
    (scene, helm, power) =
      (before.next(helms, later), helms.of(boat), before.power_by_the_book(boat))
    scene.second == before.second + 1
      and scene.boats.of(boat) == before.boats.of(boat).sailed(helm, power)
  }
}

// A time to respond begins just when a boat loses right of way, and would have lost it had she not
// turned in that second.
pub proof fn a_time_begins_when_right_of_way_is_gained(
  before: Scene,
  helms: Pair<Helm>,
  later: [Pair<Helm>],
) {
  claim {
    (scene, was) = (before.next(helms, later), before.rights)
    boat = scene.rights.duty.boat
    steady =
      before.boats.of(boat).sailed(steadied_helm(helms.of(boat)), before.power_by_the_book(boat))
    otherwise = if boat is :red {
      Pair { ..scene.boats, red: steady }
    } else {
      Pair { ..scene.boats, blue: steady }
    }

    holder = terms.mark_room(was.zone, before.boats, otherwise)
    if boat == was.duty.boat {
      scene.rights.since == was.since and scene.rights.was_gained == was.was_gained
    } else {
      scene.rights.since == scene.second
        and scene.rights.was_gained
          == (terms.give_way_boat(otherwise, holder, was.duty.boat) == boat)
    }
  }
}

// When the time to respond of the boat keeping clear began. A late turn of her own leaves her none.
spec fn Scene.her_time_began(self) -> Int? {
  if @rights.late_turn is some(late) and late.second >= @rights.since {
    if late.boat == @rights.duty.boat { return none }
    if late.owes_time { return late.second }
  }

  if @rights.was_gained { @rights.since } else { none }
}

spec fn Scene.has_time_until(self, last: Int) -> Bool {
  @her_time_began() is some(since) and last <= terms.time_end(since)
}

spec fn Scene.is_in_her_time(self) -> Bool { @has_time_until(@second) }

// When each of `boat`'s running times began. `runs_each_time_to_its_end` says what that comes to.
spec fn Scene.running_times(self, boat: Color) -> [Int] {
  lost_at = @losses.lost_at.of(boat)
  late = @rights.late_turn else return lost_at
  if late.boat == boat { return lost_at.filter(since => since > late.second) }

  is_steady = @second <= late.second or @unturned.of(boat) is none
  is_given = late.owes_time and @second <= terms.time_end(late.second) and is_steady
  if is_given { lost_at + [late.second] } else { lost_at }
}

// `boat` has turned in this round, and would be clear if she hadn't.
// `blames_a_turn_only_for_a_foul_that_it_caused` holds `unturned` to the round that she'd have
// sailed.
spec fn Scene.would_be_clear(self, boat: Color) -> Bool {
  @unturned.of(boat) is some(replay)
    and not replay.has_foul
    and ((replay.has_ended and replay.seconds_since_end > 0)
      or not is_nearer_than(400, replay.boats.red.at, replay.boats.blue.at))
}

// That's so, and right of way hasn't changed hands in this round.
spec fn Scene.has_turned_in(self, boat: Color) -> Bool {
  terms.round_end(@rights.since) < @second and @would_be_clear(boat)
}

// Who is at fault under rules 1 to 8, the rule's number and the later foul that's cited, leaving
// aside protection and who caused it. `coming` is when they'd have fouled had the right-of-way boat
// not turned.
spec fn Scene.usual_fault(self, coming: Int?) -> (Color, Int, Int?) {
  (give_way, stand_on) = (@rights.duty.boat, @rights.duty.boat.other())
  has_mark_room = @rights.zone?.mark_room == stand_on
  if @is_in_her_time() and not @has_turned_in(give_way) { return (stand_on, 7, none) }
  if not @has_turned_in(stand_on) or has_mark_room {
    return (give_way, @rights.duty.rule.number, none)
  }

  if coming is none { (stand_on, 8, none) } else { (give_way, @rights.duty.rule.number, coming) }
}

spec fn Scene.is_protected(self, boat: Color) -> Bool {
  terms.is_protected(@running_times(boat), @running_times(boat.other()))
}

// Whether `boat` has turned in this round, and they'd have been clear without that, by rule 8's
// test.
spec fn Scene.is_caused_by(self, boat: Color, later: [Pair<Helm>]) -> Bool {
  @would_be_clear(boat) and @unturned.of(boat)?.later_foul(boat, @second, later) is none
}

spec fn Scene.is_caused_only_by(self, boat: Color, later: [Pair<Helm>]) -> Bool {
  @is_caused_by(boat, later) and not @is_caused_by(boat.other(), later)
}

// Protection moves a protected boat's foul to the other, under rule 7. Neither that nor time to
// respond excuses a boat that alone causes the foul. No other ruling changes.
// `a_replay_foresees_the_first_foul` holds `later_foul` to the round that would have been sailed.
spec fn Scene.is_rightly_ruled(self, foul: Foul, later: [Pair<Helm>]) -> Bool {
  stand_on = @rights.duty.boat.other()
  coming = @unturned.of(stand_on)?.later_foul(stand_on, @second, later)
  (boat, rule, cited) = @usual_fault(coming)
  if @is_protected(boat) and not @is_caused_only_by(boat, later) {
    foul.boat == boat.other() and foul.rule.number == 7 and foul.anyway_at is none
  } else if boat == stand_on and @is_caused_only_by(boat.other(), later) {
    foul.boat == boat.other() and foul.rule == @rights.duty.rule and foul.anyway_at is none
  } else {
    foul.boat == boat and foul.rule.number == rule and foul.anyway_at == cited
  }
}

proof fn each_foul_is_ruled_on(before: Scene, helms: Pair<Helm>, later: [Pair<Helm>]) {
  claim {
    scene = before.next(helms, later).as_judged(before)
    if scene.foul is some(foul) { scene.is_rightly_ruled(foul, later) }
  }
}

pub proof fn a_foul_goes_by_the_book(before: Scene, helms: Pair<Helm>, later: [Pair<Helm>]) {
  claim every penalty in before.next(helms, later).penalties() {
    scene = before.next(helms, later).as_judged(before)
    penalty.rule.number == 9
      or (scene.foul is some(foul)
        and (penalty.boat, penalty.rule) == (foul.boat, foul.rule)
        and scene.is_rightly_ruled(foul, later))
  }

  each_foul_is_ruled_on(before, helms, later)
}

// Sail any race from its opening. `boat` has a time running from second `since` exactly when she
// lost right of way in that second without turning, or the other's late turn gave her one then, and
// that time hasn't ended, and she hasn't turned since or made a late turn herself.
pub fn runs_each_time_to_its_end(
  start: Scene,
  race: [Pair<Helm>],
  boat: Color,
  since: Int,
) -> Bool {
  claim result

  if not start.is_opening() { return true }

  var scene = start, is_running = false
  for at, helms in race {
    invariant scene.running_times(boat).has(since) == is_running

    had_right_of_way = scene.rights.duty.boat != boat
    spec before = scene
    scene = scene.next(helms, race[at + 1..])
    proof times_stay_orderly(before, helms, race[at + 1..])
    proof each_second_follows(before, helms, race[at + 1..])
    proof times_run_by_the_book(before, scene, helms, boat)
    proof a_late_turn_goes_by_the_book(before, helms, race[at + 1..])
    keeps_clear = scene.rights.duty.boat == boat
    if scene.second == since and had_right_of_way and keeps_clear { is_running = true }
    if scene.second > since.ceil_div(4) * 4 + 2 or helms.of(boat) is not :straight | :ease {
      is_running = false
    }

    late = scene.late_culprit()
    is_given = late == boat.other() and keeps_clear and scene.rights.zone?.mark_room != late
    if scene.second == since and is_given { is_running = true }
    if late == boat { is_running = false }

    if scene.times().running.of(boat).has(since) != is_running { return false }
  }

  true
}

// A late turn is found only as a round ends, in a race that goes on, and only in a boat that turned
// in that round. She's left with no time to respond and no protection. The other is given time just
// if the first has right of way and no mark-room. Without a late turn, no time changes.
pub proof fn a_late_turn_goes_by_the_book(before: Scene, helms: Pair<Helm>, later: [Pair<Helm>]) {
  require before.has_orderly_times()
  claim {
    scene = before.next(helms, later)
    if scene.late_culprit() is some(boat) {
      keeps_clear = scene.rights.duty.boat == boat
      owes_time = not keeps_clear and scene.rights.zone?.mark_room != boat
      scene.second % 4 == 0
        and scene.finish() is none
        and scene.unturned.of(boat) is not none
        and scene.running_times(boat).is_empty()
        and not (keeps_clear and scene.is_in_her_time())
        and not scene.has_late_turn_by(boat.other())
        and scene.gives_time_to(boat.other()) == owes_time
    } else {
      scene.rights.late_turn == before.rights.late_turn
    }
  }

  scene = before.next(helms, later)
  boat = scene.late_culprit() else return
  times_stay_orderly(before, helms, later)
  each_second_follows(before, helms, later)
  prove scene.has_late_turn_by(boat) or scene.as_judged(before).running_times(boat).is_empty()
  filter_none(scene.losses.lost_at.of(boat), since => since > scene.second)
}

// The boat that's keeping clear is shown the end of her time while it runs, unless the other is
// protected. If she's protected and the other has a time too, she's shown the end of her
// protection.
pub proof fn the_time_shown_is_the_time_owed(scene: Scene) {
  claim {
    (boat, shown) = (scene.rights.duty.boat, scene.time_to_respond_until())
    (hers, others) = (scene.running_times(boat), scene.running_times(boat.other()))
    if not scene.is_in_her_time() or scene.is_protected(boat.other()) {
      shown is none
    } else if scene.is_protected(boat) and not others.is_empty() {
      shown is some(last)
        and last >= scene.second
        and not terms.is_protected_at(last + 1, hers, others)
        and every second in scene.second + 1..=last { terms.is_protected_at(second, hers, others) }
    } else {
      shown is some(last)
        and scene.her_time_began() is some(since)
        and last == terms.time_end(since)
    }
  }
}

// A boat gets one penalty under rule 9 in each second that brings her within 1.5 m of the mark,
// whatever else happens in it, and none in any other second.
pub proof fn each_touch_of_the_mark_is_one_penalty(
  before: Scene,
  helms: Pair<Helm>,
  later: [Pair<Helm>],
  boat: Color,
) {
  claim {
    scene = before.next(helms, later)
    has_touched = terms.is_near_mark(150, scene.boats.of(boat))
      and not terms.is_near_mark(150, before.boats.of(boat))
    scene.penalties().count(penalty => penalty.boat == boat and penalty.rule.number == 9)
      == if has_touched { 1 } else { 0 }
  }
}

pub proof fn the_line_stays_put(before: Scene, helms: Pair<Helm>, later: [Pair<Helm>]) {
  claim Scene.starting().line_y == 0 and before.next(helms, later).line_y == before.line_y
}

// Passing north of the mark going west is a rounding, and going back east undoes one.
pub proof fn roundings_follow_the_track(
  before: Scene,
  helms: Pair<Helm>,
  later: [Pair<Helm>],
  boat: Color,
) {
  claim Scene.starting().roundings.of(boat) == 0
  claim {
    scene = before.next(helms, later)
    (from, to) = (before.boats.of(boat).at, scene.boats.of(boat).at)
    change = if terms.passes_north_of_mark(east: from, west: to) {
      1
    } else if terms.passes_north_of_mark(east: to, west: from) {
      -1
    } else {
      0
    }

    scene.roundings.of(boat) == before.roundings.of(boat) + change
  }
}
