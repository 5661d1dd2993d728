part of race

// How times to respond run from one second to the next, and whom they spare. The claims about whole
// races and rounds are built from these steps.

// Nothing in the scene is dated later than it, and a late turn is dated at a round's end.
fn Scene.has_sound_dates(self) -> Bool {
  @rights.since <= @second
    and not (@rights.late_turn is some(late) and (late.second > @second or late.second % 4 != 0))
}

// Each loss of right of way whose time is running came by the last change of it, and no two came
// together.
spec fn Scene.has_orderly_times(self) -> Bool {
  0 <= @rights.since and @has_sound_dates() and every color: Color {
    every since in @losses.lost_at.of(color) {
      since <= @rights.since
        and @second <= terms.time_end(since)
        and not @losses.lost_at.of(color.other()).has(since)
    }
  }
}

pub proof fn an_opening_is_orderly(start: Scene) {
  claim if start.is_opening() { start.second == 0 and start.has_orderly_times() }
}

proof fn times_stay_orderly(scene: Scene, helms: Pair<Helm>, later: [Pair<Helm>]) {
  require scene.has_orderly_times()
  claim scene.next(helms, later).has_orderly_times()

  each_second_follows(scene, helms, later)
}

// Whether the umpire has just found a late turn by `boat`.
fn Scene.has_late_turn_by(self, boat: Color) -> Bool {
  @rights.late_turn is some(late) and late.boat == boat and late.second == @second
}

// Whether the other boat's late turn has just given `boat` time to respond.
fn Scene.gives_time_to(self, boat: Color) -> Bool {
  @has_late_turn_by(boat.other()) and @rights.late_turn?.owes_time == true
}

spec fn still_running(second: Int, lost_at: [Int]) -> [Int] {
  lost_at.filter(since => second <= terms.time_end(since))
}

// `boat`'s losses in `scene`, given those of the second before.
spec fn times_in(scene: Scene, has_turned: Bool, boat: Color, lost_at: [Int]) -> [Int] {
  if has_turned { return [] }

  (rights, running) = (scene.rights, still_running(scene.second, lost_at))
  has_lost = rights.duty.boat == boat and rights.was_gained and rights.since == scene.second
  if has_lost { running + [scene.second] } else { running }
}

proof fn times_run_on(was: Losses, scene: Scene, helms: Pair<Helm>, boat: Color) {
  claim was.after(scene.second, scene.rights, helms).lost_at.of(boat)
    == times_in(scene, terms.is_turn(helms.of(boat)), boat, was.lost_at.of(boat))
}

// All that the times depend on in the step from `before` to this scene. It leaves out the water.
spec fn Scene.follows(self, before: Scene, helms: Pair<Helm>) -> Bool {
  (rights, was) = (@rights, before.rights)
  is_dated = if rights.duty.boat == was.duty.boat {
    rights.since == was.since and rights.was_gained == was.was_gained
  } else {
    rights.since == @second and (rights.was_gained or terms.is_turn(helms.of(rights.duty.boat)))
  }

  has_new_late_turn = rights.late_turn is some(late)
    and late.second == @second
    and @second % 4 == 0
    and @unturned.of(late.boat) is not none
    and (late.boat != rights.duty.boat or not late.owes_time)
  @second == before.second + 1
    and is_dated
    and (rights.late_turn == was.late_turn or has_new_late_turn)
    and @follows_for(:red, before, helms)
    and @follows_for(:blue, before, helms)
}

spec fn Scene.follows_for(self, boat: Color, before: Scene, helms: Pair<Helm>) -> Bool {
  is_turn = terms.is_turn(helms.of(boat))
  (@unturned.of(boat) is none) == (not is_turn and before.has_yet_to_turn(boat))
    and @losses.lost_at.of(boat) == times_in(self, is_turn, boat, before.losses.lost_at.of(boat))
}

// Whether `boat` hasn't turned in the round that the next second is in.
spec fn Scene.has_yet_to_turn(self, boat: Color) -> Bool {
  @second % 4 == 0 or @unturned.of(boat) is none
}

proof fn each_second_follows(before: Scene, helms: Pair<Helm>, later: [Pair<Helm>]) {
  claim before.next(helms, later).follows(before, helms)

  scene = before.next(helms, later)
  times_run_on(before.losses, scene.as_judged(before), helms, :red)
  times_run_on(before.losses, scene.as_judged(before), helms, :blue)
  prove scene.follows_for(:red, before, helms)
  prove scene.follows_for(:blue, before, helms)
}

// How `boat`'s running times change in a second: up to its ruling, and then by any late turn.
proof fn times_run_by_the_book(before: Scene, scene: Scene, helms: Pair<Helm>, boat: Color) {
  require before.has_sound_dates(), scene.follows(before, helms)
  claim every since: Int {
    has_lost =
      since == scene.second and before.rights.duty.boat != boat and scene.rights.duty.boat == boat
    runs_on = before.running_times(boat).has(since) and scene.second <= terms.time_end(since)
    scene.as_judged(before).running_times(boat).has(since)
      == ((runs_on or has_lost) and not terms.is_turn(helms.of(boat)))
  }

  claim every since: Int {
    was_running = scene.as_judged(before).running_times(boat).has(since)
    is_ended = since <= scene.second and scene.has_late_turn_by(boat)
    is_given = since == scene.second and scene.gives_time_to(boat)
    scene.running_times(boat).has(since) == ((was_running and not is_ended) or is_given)
  }

  claim scene.has_sound_dates()

  prove every since: Int {
    has_lost =
      since == scene.second and before.rights.duty.boat != boat and scene.rights.duty.boat == boat
    runs_on = before.losses.lost_at.of(boat).has(since) and scene.second <= terms.time_end(since)
    scene.losses.lost_at.of(boat).has(since)
      == ((runs_on or has_lost) and not terms.is_turn(helms.of(boat)))
  }
}

// Whether `boat` is protected, or else neither is and the foul wouldn't be hers.
spec fn Scene.excuses(self, boat: Color) -> Bool {
  is_in_the_right = (@rights.duty.boat == boat) == @is_in_her_time() and not @has_turned_in(boat)
  @is_protected(boat) or (is_in_the_right and not @is_protected(boat.other()))
}

proof fn only_a_culprit_goes_unexcused(
  before: Scene,
  helms: Pair<Helm>,
  later: [Pair<Helm>],
  boat: Color,
) {
  claim {
    scene = before.next(helms, later).as_judged(before)
    if scene.excuses(boat) and scene.foul?.boat == boat { scene.is_caused_only_by(boat, later) }
  }

  each_foul_is_ruled_on(before, helms, later)
}

// `boat` has right of way, and owes no time in the next second.
spec fn Scene.is_in_the_clear(self, boat: Color) -> Bool {
  @rights.duty.boat != boat
    and not @has_time_until(@second + 1)
    and @running_times(boat.other()).is_empty()
}

// She has yet to turn, and is in the clear or is protected by a time that runs through `last`.
spec fn Scene.spares_until(self, boat: Color, last: Int) -> Bool {
  is_protected = any first in @running_times(boat) {
    first <= @second
      and last <= terms.time_end(first)
      and every since in @running_times(boat.other()) { since > first }
  }

  @has_sound_dates() and @has_yet_to_turn(boat) and (@is_in_the_clear(boat) or is_protected)
}

proof fn a_steady_boat_stays_excused(
  before: Scene,
  scene: Scene,
  helms: Pair<Helm>,
  boat: Color,
  last: Int,
) {
  require scene.follows(before, helms), not terms.is_turn(helms.of(boat))
  require before.spares_until(boat, last), scene.second <= last <= terms.time_end(scene.second)
  claim scene.unturned.of(boat) is none and scene.as_judged(before).excuses(boat)
  claim scene.spares_until(boat, last)
  claim if before.is_in_the_clear(boat) and scene.rights.duty.boat != boat {
    scene.is_in_the_clear(boat)
  }

  (judged, other) = (scene.as_judged(before), boat.other())
  times_run_by_the_book(before, scene, helms, boat)
  times_run_by_the_book(before, scene, helms, other)
  prove scene.unturned.of(boat) is none and not scene.has_late_turn_by(boat)
  if before.is_in_the_clear(boat) {
    prove every since in judged.running_times(other) { false }
    prove judged.running_times(other).is_empty() and scene.running_times(other).is_empty()
    return
  }

  // The time that protects her runs on, and any that the other boat gains begins later.
  first = before.running_times(boat).first_where(
    it => it <= before.second
      and last <= terms.time_end(it)
      and before.running_times(other).all(since => since > it)
  ) else return
  prove judged.running_times(boat).has(first) and scene.running_times(boat).has(first)
  prove every since in judged.running_times(other) { since > first }
}

proof fn a_steady_boat_stays_spared(
  before: Scene,
  helms: Pair<Helm>,
  later: [Pair<Helm>],
  boat: Color,
  last: Int,
) {
  require before.next(helms, later) returns _, not terms.is_turn(helms.of(boat))
  require before.spares_until(boat, last), before.second < last <= terms.time_end(before.second + 1)
  claim {
    scene = before.next(helms, later)
    scene.foul?.boat != boat
      and scene.spares_until(boat, last)
      and (not before.is_in_the_clear(boat)
        or scene.rights.duty.boat == boat
        or scene.is_in_the_clear(boat))
  }

  each_second_follows(before, helms, later)
  a_steady_boat_stays_excused(before, before.next(helms, later), helms, boat, last)
  only_a_culprit_goes_unexcused(before, helms, later, boat)
}

// Whether `boat` is owed time through second `last`, and the other won't be protected before then.
spec fn Scene.backs_time_until(self, boat: Color, last: Int) -> Bool {
  @rights.duty.boat == boat
    and @has_time_until(last)
    and every other in @running_times(boat.other()) {
      any hers in @running_times(boat) {
        hers < other and terms.time_end(hers) >= min(terms.time_end(other), last)
      }
    }
}

proof fn the_time_shown_is_backed(scene: Scene, boat: Color, shown: Int) {
  require scene.has_orderly_times(), scene.rights.duty.boat == boat
  require scene.time_to_respond_until() returns _, scene.time_to_respond_until() == shown
  claim scene.backs_time_until(boat, shown) and shown >= scene.second

  the_time_shown_is_the_time_owed(scene)
  (hers, others) = (scene.running_times(boat), scene.running_times(boat.other()))
  if others.is_empty() { return }

  // The other has a time and isn't protected, so she is, and is shown the end of that.
  prove every since in others { not hers.has(since) }
  prove terms.is_protected_at(shown, hers, others)
}

proof fn a_backed_time_excuses(
  before: Scene,
  scene: Scene,
  helms: Pair<Helm>,
  boat: Color,
  last: Int,
) {
  require before.has_sound_dates(),
    before.has_yet_to_turn(boat),
    before.backs_time_until(boat, last)
  require scene.follows(before, helms), not terms.is_turn(helms.of(boat))
  require scene.second <= last, scene.rights.duty.boat == boat
  claim scene.unturned.of(boat) is none and scene.as_judged(before).excuses(boat)
  claim scene.backs_time_until(boat, last)

  (judged, other) = (scene.as_judged(before), boat.other())
  times_run_by_the_book(before, scene, helms, boat)
  times_run_by_the_book(before, scene, helms, other)
  prove every since in judged.running_times(other) {
    before.running_times(other).has(since) and scene.second <= terms.time_end(since)
  }

  prove every since in before.running_times(boat) {
    judged.running_times(boat).has(since) or scene.second > terms.time_end(since)
  }

  prove judged.backs_time_until(boat, last)
  prove every since in scene.running_times(other) { judged.running_times(other).has(since) }
  prove every since in judged.running_times(boat) { scene.running_times(boat).has(since) }
  prove scene.has_time_until(last)
}

proof fn a_time_stays_backed(
  before: Scene,
  helms: Pair<Helm>,
  later: [Pair<Helm>],
  boat: Color,
  last: Int,
) {
  require before.has_sound_dates(),
    before.has_yet_to_turn(boat),
    before.backs_time_until(boat, last)
  require before.next(helms, later) returns _,
    before.second < last,
    not terms.is_turn(helms.of(boat))
  claim {
    scene = before.next(helms, later)
    scene.rights.duty.boat != boat
      or (scene.backs_time_until(boat, last) and scene.foul?.boat != boat)
  }

  scene = before.next(helms, later)
  if scene.rights.duty.boat != boat { return }
  each_second_follows(before, helms, later)
  a_backed_time_excuses(before, scene, helms, boat, last)
  only_a_culprit_goes_unexcused(before, helms, later, boat)
}
