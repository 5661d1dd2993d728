part of race

// What a sailor can rely on from the umpire. The figures here are the rulebook's, and are written
// out so that a slip in one of the code's constants breaks a proof.

// Whether the scene shows what the cited rule is about.
spec fn Scene.bears_out(self, penalty: Penalty) -> Bool {
  (her, other) = (penalty.boats.of(penalty.boat), penalty.boats.of(penalty.boat.other()))
  had_right_of_way = @rights.duty.boat != penalty.boat
  if penalty.rule is :touching_mark { return is_nearer_than(150, her.at, mark) }

  is_nearer_than(400, her.at, other.at) and match penalty.rule {
    :tacking => her.is_tacking and not other.is_tacking
    :opposite_tacks => her.tack is :port and other.tack is :starboard and not other.is_tacking
    :mark_room => her.tack == other.tack and @rights.zone?.mark_room == penalty.boat.other()
    :overlapped =>
      her.tack == other.tack and terms.overlap(her, other) and terms.is_to_windward(her, other)
    :clear_astern => her.tack == other.tack and terms.is_clear_astern(her, other)
    :level => not had_right_of_way
      and her.is_tacking == other.is_tacking
      and (her.is_tacking or her.tack == other.tack)
    :time_to_respond => (had_right_of_way and @is_in_her_time())
      or (@is_protected(penalty.boat.other())
        and every since in @running_times(penalty.boat.other()) {
          @second <= terms.time_end(since)
        })
    :changing_course =>
      had_right_of_way and @has_turned_in(penalty.boat) and @rights.zone?.mark_room != penalty.boat
    :touching_mark | :penalties | :finishing => false
  }
}

pub proof fn every_penalty_cites_a_rule_and_positions(
  before: Scene,
  helms: Pair<Helm>,
  later: [Pair<Helm>],
) {
  claim every penalty in before.next(helms, later).penalties() {
    scene = before.next(helms, later).as_judged(before)
    penalty.second == scene.second and penalty.boats == scene.boats and scene.bears_out(penalty)
  }

  // The scene bears out the duty to keep clear, and so the foul that follows from it.
  next = before.next(helms, later).as_judged(before)
  foul = next.foul else return
  each_foul_is_ruled_on(before, helms, later)
  prove next.bears_out(next.penalty(next.rights.duty.boat, next.rights.duty.rule))
  prove next.bears_out(next.penalty(foul.boat, foul.rule))
}

pub proof fn a_boat_serves_just_the_cited_penalties(
  before: Scene,
  helms: Pair<Helm>,
  later: [Pair<Helm>],
  boat: Color,
) {
  claim before.next(helms, later).penalty_seconds.of(boat)
    == max(before.penalty_seconds.of(boat) - 1, 0)
      + 12 * before.next(helms, later).penalties().count(penalty => penalty.boat == boat)
}

pub proof fn each_meeting_is_one_foul(before: Scene, helms: Pair<Helm>, later: [Pair<Helm>]) {
  claim before.next(helms, later).penalties().count(penalty => penalty.rule is not :touching_mark)
    == if before.next(helms, later).is_close() and not before.is_close() { 1 } else { 0 }
}

// Suppose that the boats sail from outside the zone to anywhere. A race that's set up in those
// places has the same boat first, and the same one with mark-room.
pub proof fn starting_in_the_zone_is_like_sailing_in(
  before: Scene,
  helms: Pair<Helm>,
  later: [Pair<Helm>],
  start: Scene,
) {
  claim {
    scene = before.next(helms, later)
    was_empty = before.rights.zone is none
      and not terms.is_in_zone(before.boats.red)
      and not terms.is_in_zone(before.boats.blue)
    if was_empty and start.is_opening() and start.boats == scene.boats {
      start.rights.zone == scene.rights.zone
    }
  }
}

// Whether this second's foul is `boat`'s, though she didn't cause it alone.
fn Scene.blames_without_cause(self, boat: Color, later: [Pair<Helm>]) -> Bool {
  @foul?.boat == boat and culprit(@unturned, @second, later) != boat
}

// Suppose that `boat` loses right of way in the first of these seconds, in which she doesn't turn.
// No foul is hers in the rest of that round, whatever she does, or in the first two seconds of the
// next, if she holds her heading in them. That's unless the other boat is protected, or her own
// turns alone cause the foul or are found to be a late turn.
pub fn leaves_time_to_respond(
  start: Scene,
  boat: Color,
  first: Pair<Helm>,
  later: [Pair<Helm>],
) -> Bool {
  claim result

  var scene = start.next(first, later)
  has_lost = start.rights.duty.boat != boat and scene.rights.duty.boat == boat
  if not start.has_sound_dates() or not has_lost or first.of(boat).points != 0 { return true }

  proof each_second_follows(start, first, later)
  proof only_a_culprit_goes_unexcused(start, first, later, boat)
  if scene.blames_without_cause(boat, later)
      and not scene.as_judged(start).times().protects(boat.other()) {
    return false
  }

  (lost_at, round_ends) = (scene.second, scene.second.ceil_div(4) * 4)
  for at, helms in later {
    invariant scene.rights.duty.boat == boat
      and scene.rights.was_gained
      and scene.rights.since == lost_at
    invariant scene.has_late_turn_by(boat) or scene.has_time_until(round_ends + 2)
    invariant lost_at <= scene.second <= round_ends + 2
    invariant scene.second <= round_ends or scene.unturned.of(boat) is none

    if scene.second == round_ends + 2 or scene.has_late_turn_by(boat) { break }
    if scene.second >= round_ends and helms.of(boat).points != 0 { break }

    before = scene
    scene = before.next(helms, later[at + 1..])
    proof each_second_follows(before, helms, later[at + 1..])
    proof only_a_culprit_goes_unexcused(before, helms, later[at + 1..], boat)
    if scene.rights.duty.boat != boat { break }  // She has right of way again.
    if scene.blames_without_cause(boat, later[at + 1..])
        and not scene.as_judged(before).times().protects(boat.other()) {
      return false
    }
  }

  true
}

// Whether a round begins after this second, with `boat` having right of way and owing no time.
fn Scene.begins_round_in_the_clear(self, boat: Color) -> Bool {
  owes_time = @times().is_owed_at(@second + 1) or not @times().running.of(boat.other()).is_empty()
  @has_sound_dates() and @second % 4 == 0 and @rights.duty.boat != boat and not owes_time
}

// Suppose that `boat` begins a round with right of way, and owes no time to respond. No foul is
// hers for as long as she keeps right of way and holds her heading.
pub fn spares_a_steady_boat(start: Scene, boat: Color, later: [Pair<Helm>]) -> Bool {
  claim result

  if not start.begins_round_in_the_clear(boat) { return true }

  var scene = start
  for at, helms in later {
    invariant scene.has_sound_dates()
      and scene.is_in_the_clear(boat)
      and scene.has_yet_to_turn(boat)

    if helms.of(boat).points != 0 { break }

    spec before = scene
    scene = scene.next(helms, later[at + 1..])
    proof a_steady_boat_stays_spared(before, helms, later[at + 1..], boat, scene.second)
    if scene.rights.duty.boat == boat { break }
    if scene.foul?.boat == boat { return false }
  }

  true
}

// Suppose that `boat` begins a round with right of way, owes no time to respond, and doesn't turn.
// No foul in that round is hers, whoever has right of way by then.
pub fn spares_a_steady_boat_all_round(start: Scene, boat: Color, later: [Pair<Helm>]) -> Bool {
  claim result

  if not start.begins_round_in_the_clear(boat) { return true }

  var scene = start
  for at, helms in later {
    invariant start.second <= scene.second <= start.second + 4
    invariant scene.spares_until(boat, start.second + 4)

    if scene.second == start.second + 4 or helms.of(boat).points != 0 { break }

    spec before = scene
    scene = scene.next(helms, later[at + 1..])
    proof a_steady_boat_stays_spared(before, helms, later[at + 1..], boat, start.second + 4)
    if scene.foul?.boat == boat { return false }
  }

  true
}

// Sail a round twice: as it was steered, and with the other boat's turns left out. If `boat` holds
// her heading, and the second sailing keeps them 4 m apart to its end, no foul in the first is
// hers, unless the other has mark-room.
pub fn spares_a_boat_that_is_turned_into(start: Scene, boat: Color, moves: Pair<Move>) -> Bool {
  claim result

  if not start.begins_round() { return true }
  if moves.of(boat).any(helm => helm is not :straight | :ease) { return true }

  steady = sail_round(start, steadied(moves, boat.other()))
  if steady.any(scene => scene.boats.red.at.is_within(400, scene.boats.blue.at)) { return true }

  for at, scene in sail_round(start, moves) {
    proof a_turn_into_a_steady_boat_is_blamed(start, boat, moves, at)
    if scene.foul?.boat == boat and scene.rights.zone?.mark_room != boat.other() { return false }
  }

  true
}

// Sail any race from its opening, and suppose that the umpire finds a late turn by the other boat,
// who has no mark-room. If `boat` holds her heading, no foul in the next two seconds is hers,
// whatever the other does.
pub fn spares_a_boat_after_a_late_turn(start: Scene, race: [Pair<Helm>], boat: Color) -> Bool {
  claim result

  if not start.is_opening() { return true }

  var scene = start, spared_until = 0
  for at, helms in race {
    invariant spared_until <= scene.second
      or (spared_until % 4 == 2
        and spared_until <= scene.second + 2
        and scene.spares_until(boat, spared_until))

    if helms.of(boat) is not :straight | :ease { spared_until = 0 }
    spec before = scene
    scene = scene.next(helms, race[at + 1..])
    proof times_stay_orderly(before, helms, race[at + 1..])
    if scene.second <= spared_until {
      proof a_steady_boat_stays_spared(before, helms, race[at + 1..], boat, spared_until)
      if scene.foul?.boat == boat { return false }
    }

    if scene.late_culprit() == boat.other() and scene.rights.zone?.mark_room != boat.other() {
      proof a_late_turn_goes_by_the_book(before, helms, race[at + 1..])
      spared_until = scene.second + 2
    }
  }

  true
}

// Sail any race from its opening, and suppose that `boat` loses right of way at second `lost_at`.
// Until her time ends, or she turns or is found to have made a late turn, no foul is hers, however
// often right of way changes hands. The exceptions are a foul that her own earlier turns alone
// cause, and while the other boat, who hasn't turned either, has an earlier time running.
pub fn spares_a_protected_boat(
  start: Scene,
  race: [Pair<Helm>],
  boat: Color,
  lost_at: Int,
) -> Bool {
  claim result

  if not start.is_opening() or lost_at < 1 { return true }

  var scene = start, earlier_time_ends = 0
  for at, helms in race {
    invariant scene.second < lost_at or scene.running_times(boat).has(lost_at)
    invariant every since in scene.running_times(boat.other()) {
      since > lost_at or since.ceil_div(4) * 4 + 2 <= earlier_time_ends
    }

    invariant earlier_time_ends <= scene.second.ceil_div(4) * 4 + 2

    before = scene
    scene = before.next(helms, race[at + 1..])
    proof times_stay_orderly(before, helms, race[at + 1..])
    proof each_second_follows(before, helms, race[at + 1..])
    proof times_run_by_the_book(before, scene, helms, boat)
    proof times_run_by_the_book(before, scene, helms, boat.other())
    has_lost =
      Pair.by(color => scene.rights.duty.boat == color and before.rights.duty.boat != color)

    if scene.second < lost_at and has_lost.of(boat.other()) {
      earlier_time_ends = scene.second.ceil_div(4) * 4 + 2
    }

    if helms.of(boat.other()).points != 0 { earlier_time_ends = 0 }
    if scene.second < lost_at {
      if scene.gives_time_to(boat.other()) { earlier_time_ends = scene.second + 2 }
      continue
    }

    if scene.second == lost_at and not has_lost.of(boat) { break }
    if scene.second > lost_at.ceil_div(4) * 4 + 2 or helms.of(boat).points != 0 { break }

    if scene.second > earlier_time_ends {
      // Her time is running, and any that the other boat has began later, so she's protected.
      prove scene.as_judged(before).running_times(boat).has(lost_at)
      prove every since in scene.as_judged(before).running_times(boat.other()) {
        (since == scene.second and has_lost.of(boat.other()))
          or (before.running_times(boat.other()).has(since)
            and scene.second <= terms.time_end(since)
            and helms.of(boat.other()).points == 0)
      }

      prove every since in scene.as_judged(before).running_times(boat.other()) { since > lost_at }
      proof only_a_culprit_goes_unexcused(before, helms, race[at + 1..], boat)
      if scene.blames_without_cause(boat, race[at + 1..]) { return false }
    }

    if scene.has_late_turn_by(boat) { break }
  }

  true
}

// Sail any race from its opening. `boat` has a running time, and so can be protected, only if she
// has lost right of way recently enough, and hasn't turned in that second or since, or has been
// given time by a late turn in the last two seconds, and hasn't turned since.
pub fn protects_only_a_steady_boat(start: Scene, race: [Pair<Helm>], boat: Color) -> Bool {
  claim result

  if not start.is_opening() { return true }

  var scene = start, time_ends = 0
  for at, helms in race {
    invariant every since in scene.running_times(boat) { since.ceil_div(4) * 4 + 2 <= time_ends }

    was_keeping_clear = scene.rights.duty.boat
    spec before = scene
    scene = scene.next(helms, race[at + 1..])
    proof times_stay_orderly(before, helms, race[at + 1..])
    proof each_second_follows(before, helms, race[at + 1..])
    proof times_run_by_the_book(before, scene, helms, boat)
    if scene.rights.duty.boat == boat and was_keeping_clear != boat {
      time_ends = scene.second.ceil_div(4) * 4 + 2
    }

    if helms.of(boat).points != 0 { time_ends = 0 }
    if scene.gives_time_to(boat) { time_ends = scene.second + 2 }

    has_time = scene.times().protects(boat) or not scene.times().running.of(boat).is_empty()
    if has_time and scene.second > time_ends { return false }
  }

  true
}

// Sail any whole rounds from an opening, and suppose that a player who is about to move is shown
// `time_to_respond_until`. If she holds her heading, no foul is hers through that second, for as
// long as she has to keep clear.
pub fn honors_the_time_shown(start: Scene, race: [Pair<Helm>], later: [Pair<Helm>]) -> Bool {
  claim result

  if not start.is_opening() { return true }

  var scene = start
  for at, helms in race { scene = scene.next(helms, race[at + 1..]) }

  if scene.second % 4 != 0 { return true }
  shown = scene.time_to_respond_until() else return true
  boat = scene.rights.duty.boat
  proof the_time_shown_is_backed(scene, boat, shown)
  for at, helms in later {
    invariant scene.has_orderly_times()
      and scene.second <= shown
      and scene.backs_time_until(boat, shown)
    invariant scene.second % 4 == 0 or scene.unturned.of(boat) is none

    if scene.second == shown or helms.of(boat) is not :straight | :ease { break }

    spec before = scene
    scene = scene.next(helms, later[at + 1..])
    proof times_stay_orderly(before, helms, later[at + 1..])
    proof a_time_stays_backed(before, helms, later[at + 1..], boat, shown)
    if scene.rights.duty.boat != boat { break }
    if scene.foul?.boat == boat { return false }
  }

  true
}

// Sail any race from its opening, and suppose that any second shows `boat` a
// `time_to_respond_until`. If she doesn't turn from the start of that round, no foul is hers from
// that second through the one shown, for as long as she has to keep clear. A time that a late turn
// gives her comes after that second's ruling.
pub fn honors_the_time_in_any_report(start: Scene, race: [Pair<Helm>], boat: Color) -> Bool {
  claim result

  if not start.is_opening() { return true }

  var scene = start, has_turned = false, promised = 0
  for at, helms in race {
    // Orderly times are what back each time that's shown.
    invariant scene.has_orderly_times()
    invariant has_turned or scene.second % 4 == 0 or scene.unturned.of(boat) is none
    invariant promised <= scene.second
      or (not has_turned and scene.backs_time_until(boat, promised))

    if scene.second % 4 == 0 { has_turned = false }
    has_turned = has_turned or helms.of(boat) is not :straight | :ease
    before = scene
    scene = before.next(helms, race[at + 1..])
    proof times_stay_orderly(before, helms, race[at + 1..])
    proof each_second_follows(before, helms, race[at + 1..])
    if has_turned or scene.rights.duty.boat != boat {
      promised = 0
      continue
    }

    if scene.second <= promised {
      proof a_time_stays_backed(before, helms, race[at + 1..], boat, promised)
      if scene.foul?.boat == boat { return false }
    }

    judged = scene.as_judged(before)
    if judged.time_to_respond_until() is not none {
      proof only_a_culprit_goes_unexcused(before, helms, race[at + 1..], boat)
      if scene.foul?.boat == boat { return false }
    }

    if scene.time_to_respond_until() is some(shown) {
      proof the_time_shown_is_backed(scene, boat, shown)
      promised = max(promised, shown)
    }
  }

  true
}

// Whoever has right of way, a boat that hasn't turned in a round isn't penalized for changing
// course.
pub fn blames_no_turn_that_was_not_made(start: Scene, boat: Color, later: [Pair<Helm>]) -> Bool {
  claim result

  if start.second % 4 != 0 { return true }

  var scene = start
  for at, helms in later {
    invariant scene.second % 4 == 0 or scene.unturned.of(boat) is none

    if helms.of(boat) is not :straight | :ease { break }

    scene = scene.next(helms, later[at + 1..])
    if scene.breaks_rule_8(boat) { return false }
  }

  true
}

// Whether `boat` is penalized for a turn: under rule 8, or by losing the time that she was owed.
fn Scene.blames_turn_by(self, boat: Color) -> Bool {
  foul = @foul else return false
  was_owed_time = @rights.duty.boat == boat and @times().is_owed_at(@second)
  foul.boat == boat
    and (foul.rule is :changing_course or (was_owed_time and foul.rule is not :time_to_respond))
}

// Sail a round twice: as it was steered, and with `boat`'s turns left out. The second sailing stops
// when a boat finishes. She would have been clear if it has had no foul since she first turned, and
// has the boats apart or has already stopped. The umpire finds exactly that, penalizes her for a
// turn only then, and has the last places that the boats would have reached. If she has also had
// right of way all round, without mark-room, the foul is always hers, unless the umpire finds that
// a later one was coming.
pub fn blames_a_turn_only_for_a_foul_that_it_caused(
  start: Scene,
  boat: Color,
  round: [Pair<Helm>],
) -> Bool {
  claim result

  if start.second % 4 != 0 or start.second < 0 or not start.has_sound_dates() { return true }

  var scene = start, steady = start, has_turned = false, would_have_fouled = false
  for at, helms in round {
    invariant start.second <= scene.second <= start.second + 4
    invariant scene.second > start.second or not has_turned
    invariant scene.second == start.second + 4 or scene.rights.late_turn == start.rights.late_turn
    invariant if has_turned {
      scene.unturned.of(boat) is some(replay)
        and replay.has_foul == would_have_fouled
        and (would_have_fouled
          or (shows(replay, steady)
            and replay.seconds_since_end >= 0
            and (replay.has_ended or replay.seconds_since_end == 0)))
    } else {
      scene == steady
        and not would_have_fouled
        and (scene.second == start.second or scene.unturned.of(boat) is none)
    }

    invariant not has_turned or would_have_fouled or steady.foul is none
    invariant not has_turned
      or scene.rights.since > start.second
      or scene.losses.lost_at.of(boat).is_empty()

    if scene.second == start.second + 4 { break }

    is_turn = helms.of(boat) is not :straight | :ease
    before = scene
    scene = before.next(helms, round[at + 1..])
    proof each_second_follows(before, helms, round[at + 1..])
    held = Pair.by(it => if it == boat { steadied_helm(helms.of(it)) } else { helms.of(it) })
    was_over = has_turned and steady.finish() is some(:won(_) | :dead_heat)
    if not was_over { steady = steady.next(held, round[at + 1..]) }
    has_turned = has_turned or is_turn
    would_have_fouled = would_have_fouled or (has_turned and steady.foul is not none)

    are_apart = not steady.boats.red.at.is_within(400, steady.boats.blue.at)
    would_be_clear = not would_have_fouled and (was_over or are_apart)
    prove scene.would_be_clear(boat) == (has_turned and would_be_clear)
    if clear_without_turn(scene.unturned).of(boat) != (has_turned and would_be_clear) {
      return false
    }

    prove not scene.as_judged(before).blames_turn_by(boat) or scene.would_be_clear(boat)
    is_shown_truly = scene.unturned.of(boat)?.boats == steady.boats
    if scene.as_judged(before).blames_turn_by(boat) and not (would_be_clear and is_shown_truly) {
      return false
    }

    had_to_hold_course = scene.rights.duty.boat != boat
      and 0 <= scene.rights.since <= start.second
      and scene.rights.zone?.mark_room != boat
    is_let_off = scene.foul?.boat == boat.other() and scene.foul?.anyway_at is none
    prove not (had_to_hold_course and has_turned and scene.as_judged(before).is_protected(boat))
    prove not (had_to_hold_course and has_turned and would_be_clear and is_let_off)
    if had_to_hold_course and would_be_clear and is_let_off { return false }
  }

  true
}

// Sail a whole round twice: as it was steered, and with `boat`'s turns left out. If she breaks rule
// 8 in the first, the second has no foul from her first turn on.
pub fn blames_no_turn_for_a_foul_that_was_coming(
  start: Scene,
  boat: Color,
  moves: Pair<Move>,
) -> Bool {
  claim result

  if not start.begins_round() { return true }

  (steered, steady) = (sail_round(start, moves), sail_round(start, steadied(moves, boat)))
  var has_turned = false, is_blamed = false, would_have_fouled = false
  for at in 0..4 {
    invariant has_turned == (first_turn(moves.of(boat)) < at)
    invariant not would_have_fouled or first_foul(steady, first_turn(moves.of(boat))) is not none
    invariant not is_blamed or first_foul(steady, first_turn(moves.of(boat))) is none

    proof rule_8_needs_a_clear_round(start, boat, moves, at)
    has_turned = has_turned or moves.of(boat)[at] is not :straight | :ease
    is_blamed = is_blamed or steered.get(at)?.breaks_rule_8(boat) == true
    would_have_fouled = would_have_fouled or (has_turned and steady.get(at)?.foul is not none)
  }

  not (is_blamed and would_have_fouled)
}

proof fn a_rounding_reaches_north_of_the_mark(east: Point, west: Point) {
  claim if terms.passes_north_of_mark(east, west) { max(east.y, west.y) > 5_000 }
}

// Sail any race from any scene. A boat that wins began with a rounding, or has been further north
// than the mark and on both sides of it. She has served what she owed then, and has spent 12
// seconds at half power for each penalty that she was given.
pub fn lets_no_winner_cut_a_corner(start: Scene, race: [Pair<Helm>], boat: Color) -> Bool {
  claim result

  (had_rounded, owed) = (start.roundings.of(boat) >= 1, start.penalty_seconds.of(boat))
  if owed < 0 { return true }

  var scene = start, penalties = 0, served = 0
  var was_north = false, was_east = false, was_west = false
  for at, helms in race {
    invariant scene.roundings.of(boat) < 1 or had_rounded or (was_north and was_east and was_west)
    invariant scene.penalty_seconds.of(boat) >= 0
    invariant served + scene.penalty_seconds.of(boat) == owed + 12 * penalties

    from = scene.boats.of(boat).at
    if power(scene.boats, scene.penalty_seconds, boat) == 50 { served += 1 }
    scene = scene.next(helms, race[at + 1..])
    penalties += scene.penalties().count(penalty => penalty.boat == boat)

    to = scene.boats.of(boat).at
    proof a_rounding_reaches_north_of_the_mark(from, to)
    was_north = was_north or max(from.y, to.y) > 5_000
    was_east = was_east or from.x >= 0
    was_west = was_west or to.x < 0
    is_earned =
      (had_rounded or (was_north and was_east and was_west)) and served == owed + 12 * penalties
    if scene.finish() == :won(boat) and not is_earned { return false }
  }

  true
}
