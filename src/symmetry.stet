part of race

// The proof that the rules don't favor a color: swap the two boats and their moves, and everything
// that follows is swapped too.

fn swapped<T: Copy>(pair: Pair<T>) -> Pair<T> { Pair { red: pair.blue, blue: pair.red } }

fn swapped_zone(zone: Zone?) -> Zone? {
  was = try zone
  Zone { ..was, first: was.first?.other(), mark_room: was.mark_room?.other() }
}

fn swapped_duty(duty: Duty) -> Duty { Duty { ..duty, boat: duty.boat.other() } }

fn swapped_foul(foul: Foul) -> Foul { Foul { ..foul, boat: foul.boat.other() } }

fn swapped_turns(turns: Turns) -> Turns {
  Turns { ..turns, clear_without: swapped(turns.clear_without), culprit: turns.culprit?.other() }
}

fn swapped_late_turn(late: LateTurn?) -> LateTurn? {
  was = try late
  LateTurn { ..was, boat: was.boat.other() }
}

fn swapped_rights(rights: Rights) -> Rights {
  Rights {
    ..rights,
    duty: swapped_duty(rights.duty),
    zone: swapped_zone(rights.zone),
    late_turn: swapped_late_turn(rights.late_turn),
  }
}

fn swapped_finish(finish: Finish?) -> Finish? {
  if finish is some(:won(winner)) { :won(winner.other()) } else { finish }
}

fn swapped_replay(replay: Replay?) -> Replay? {
  was = try replay
  Replay {
    ..was,
    boats: swapped(was.boats),
    penalty_seconds: swapped(was.penalty_seconds),
    roundings: swapped(was.roundings),
  }
}

fn swapped_replays(replays: Pair<Replay?>) -> Pair<Replay?> {
  Pair { red: swapped_replay(replays.blue), blue: swapped_replay(replays.red) }
}

fn Scene.swapped(self) -> Scene {
  Scene {
    second: @second,
    boats: swapped(@boats),
    unturned: swapped_replays(@unturned),
    roundings: swapped(@roundings),
    penalty_seconds: swapped(@penalty_seconds),
    rights: swapped_rights(@rights),
    losses: Losses { lost_at: swapped(@losses.lost_at) },
    foul: if @foul is some(foul) { swapped_foul(foul) } else { none },
    hit_mark: swapped(@hit_mark),
    line_y: @line_y,
  }
}

proof fn the_zone_ignores_color(zone: Zone?, before: Pair<Boat>, boats: Pair<Boat>) {
  claim zone_after(swapped_zone(zone), swapped(before), swapped(boats))
    == swapped_zone(zone_after(zone, before, boats))
}

proof fn duty_ignores_color(boats: Pair<Boat>, zone: Zone?, was: Color) {
  claim duty_for(swapped(boats), swapped_zone(zone), was.other())
    == swapped_duty(duty_for(boats, zone, was))
}

// At an opening, color never decides mark-room, and decides who keeps clear only under rule 6.
pub proof fn an_opening_ignores_color(boats: Pair<Boat>, roundings: Pair<Int>, line_y: Int) {
  claim {
    start = Scene.starting(boats, roundings, line_y)
    mirror = Scene.starting(swapped(boats), swapped(roundings), line_y)
    mirror.rights.zone == swapped_zone(start.rights.zone)
      and (start.rights.duty.rule is :level or mirror == start.swapped())
  }

  the_zone_ignores_color(none, boats, boats)
  duty_ignores_color(boats, zone_after(none, boats, boats), :red)
}

proof fn rights_ignore_color(
  rights: Rights,
  second: Int,
  before: Pair<Boat>,
  boats: Pair<Boat>,
  if_straight: Pair<Boat>,
) {
  claim swapped_rights(rights).after(second, swapped(before), swapped(boats), swapped(if_straight))
    == swapped_rights(rights.after(second, before, boats, if_straight))

  loser = rights.duty.boat.other()
  otherwise = Pair.by(color => if color == loser { if_straight.of(color) } else { boats.of(color) })
  the_zone_ignores_color(rights.zone, before, boats)
  the_zone_ignores_color(rights.zone, before, otherwise)

  // With the zone alike, the same boat keeps clear.
  duty_ignores_color(boats, zone_after(rights.zone, before, boats), rights.duty.boat)

  // The umpire also asks who would keep clear had the loser not turned.
  duty_ignores_color(otherwise, zone_after(rights.zone, before, otherwise), rights.duty.boat)
}

proof fn fault_ignores_color(scene: Scene, turns: Turns) {
  claim scene.swapped().fault(scene.swapped().times(), swapped_turns(turns))
    == swapped_foul(scene.fault(scene.times(), turns))

  prove scene.swapped().times().running == swapped(scene.times().running)
}

proof fn closeness_ignores_color(boats: Pair<Boat>) {
  claim are_too_close(boats.red, boats.blue) == are_too_close(boats.blue, boats.red)
}

proof fn sailing_ignores_color(boats: Pair<Boat>, owed: Pair<Int>, helms: Pair<Helm>) {
  claim sail(swapped(boats), swapped(owed), swapped(helms)) == swapped(sail(boats, owed, helms))
}

proof fn a_replay_ignores_color(scene: Scene, boat: Color, helms: Pair<Helm>) {
  claim scene.swapped().next_unturned(boat.other(), swapped(helms))
    == swapped_replay(scene.next_unturned(boat, helms))
}

spec fn are_mirrored(one: [Pair<Helm>], other: [Pair<Helm>]) -> Bool {
  one.size == other.size and every at in 0..one.size { other[at] == swapped(one[at]) }
}

proof fn a_later_foul_ignores_color(
  replay: Replay,
  boat: Color,
  second: Int,
  later: [Pair<Helm>],
  mirrored: [Pair<Helm>],
) {
  require are_mirrored(later, mirrored), replay.later_foul(boat, second, later) returns _
  claim swapped_replay(replay)?.later_foul(boat.other(), second, mirrored)
    == replay.later_foul(boat, second, later)

  if replay.has_ended or second % 4 == 0 or later.is_empty() { return }
  next = replay.next(without_turn_by(boat, later[0]))
  prove swapped_replay(replay)?.next(without_turn_by(boat.other(), mirrored[0]))
    == swapped_replay(next)
  if next.has_foul or second == Int.max_value() { return }
  a_later_foul_ignores_color(next, boat, second + 1, later[1..], mirrored[1..])
}

proof fn the_culprit_ignores_color(
  unturned: Pair<Replay?>,
  second: Int,
  later: [Pair<Helm>],
  mirrored: [Pair<Helm>],
) {
  require are_mirrored(later, mirrored), culprit(unturned, second, later) returns _
  claim culprit(swapped_replays(unturned), second, mirrored)
    == culprit(unturned, second, later)?.other()

  // Each boat's replay has its later foul in the same second as its mirror.
  if unturned.red is some(reds) and reds.is_clear() {
    a_later_foul_ignores_color(reds, :red, second, later, mirrored)
  }

  // Blue's does too.
  if unturned.blue is some(blues) and blues.is_clear() {
    a_later_foul_ignores_color(blues, :blue, second, later, mirrored)
  }
}

proof fn turns_ignore_color(scene: Scene, later: [Pair<Helm>], mirrored: [Pair<Helm>]) {
  require are_mirrored(later, mirrored), scene.turns(later) returns _
  claim scene.swapped().turns(mirrored) == swapped_turns(scene.turns(later))

  // The right-of-way boat's replay has its next foul in the same second.
  stand_on = scene.rights.duty.boat.other()
  if scene.unturned.of(stand_on) is some(replay) {
    a_later_foul_ignores_color(replay, stand_on, scene.second, later, mirrored)
  }

  if culprit(scene.unturned, scene.second, later) returns _ {
    the_culprit_ignores_color(scene.unturned, scene.second, later, mirrored)
  }
}

proof fn a_ruling_ignores_color(scene: Scene, later: [Pair<Helm>], mirrored: [Pair<Helm>]) {
  require are_mirrored(later, mirrored), scene.ruling(later) returns _
  claim scene.swapped().ruling(mirrored) == swapped_foul(scene.ruling(later))

  if scene.turns(later) returns _ { turns_ignore_color(scene, later, mirrored) }
  fault_ignores_color(scene, scene.turns(later))
  fault_ignores_color(scene.without_late_turn(), scene.turns(later))
}

proof fn a_replay_sails_alike(replay: Replay, mirror: Replay, helms: Pair<Helm>) {
  require swapped_replay(replay) == mirror
  claim swapped_replay(replay.next(helms)) == mirror.next(swapped(helms))
}

proof fn a_coming_culprit_ignores_color(
  replay: Replay,
  mirror: Replay,
  unturned: Pair<Replay?>,
  second: Int,
  later: [Pair<Helm>],
) {
  require swapped_replay(replay) == mirror, are_mirrored(later, later)
  require coming_culprit(replay, unturned, second, later) returns _
  require coming_culprit(mirror, swapped_replays(unturned), second, later) returns _
  claim coming_culprit(mirror, swapped_replays(unturned), second, later)
    == coming_culprit(replay, unturned, second, later)?.other()

  if replay.has_ended or later.is_empty() or second == Int.max_value() { return }
  (helms, mirrors) = (later[0], swapped_replays(unturned))
  prove swapped(helms) == helms and later.first() == helms

  // The round and each boat's replay sail on as their mirrors do.
  a_replay_sails_alike(replay, mirror, helms)
  if unturned.red is some(reds) and mirrors.blue is some(blues) {
    a_replay_sails_alike(reds, blues, helms)
  }

  if unturned.blue is some(blues) and mirrors.red is some(reds) {
    a_replay_sails_alike(blues, reds, helms)
  }

  (next, replays) = (replay.next(helms), next_replays(unturned, helms))
  prove swapped_replay(next) == mirror.next(helms)
  prove next_replays(mirrors, helms) == swapped_replays(replays)
  if next.has_foul {
    if culprit(replays, second + 1, later[1..]) returns _ {
      the_culprit_ignores_color(replays, second + 1, later[1..], later[1..])
    }
  } else if coming_culprit(next, replays, second + 1, later[1..]) returns _
      and coming_culprit(
        mirror.next(helms),
        swapped_replays(replays),
        second + 1,
        later[1..],
      ) returns _ {
    a_coming_culprit_ignores_color(next, mirror.next(helms), replays, second + 1, later[1..])
  }
}

proof fn a_late_turn_ignores_color(scene: Scene) {
  require scene.find_late_turn() returns _, scene.swapped().find_late_turn() returns _
  claim scene.swapped().find_late_turn() == swapped_late_turn(scene.find_late_turn())

  if scene.second % 4 != 0 or scene.finish() is not none { return }
  a_coming_culprit_ignores_color(
    scene.as_replay(),
    scene.swapped().as_replay(),
    scene.unturned,
    scene.second,
    straight_on,
  )
}

// The second after this one, before the umpire rules on it.
fn Scene.unruled_next(self, helms: Pair<Helm>, later: [Pair<Helm>]) -> Scene {
  Scene { ..@next(helms, later).as_judged(self), foul: none, penalty_seconds: @penalty_seconds }
}

proof fn rights_follow_the_boats(before: Scene, helms: Pair<Helm>, later: [Pair<Helm>]) {
  claim {
    boats = sail(before.boats, before.penalty_seconds, helms)
    straight = Pair.by(color => helms.of(color).without_turn())
    if_straight = sail(before.boats, before.penalty_seconds, straight)
    scene = before.unruled_next(helms, later)
    scene.boats == boats
      and scene.rights == before.rights.after(before.second + 1, before.boats, boats, if_straight)
  }
}

// The boats move alike, so the rights follow alike.
proof fn the_water_ignores_color(
  scene: Scene,
  helms: Pair<Helm>,
  later: [Pair<Helm>],
  mirrored: [Pair<Helm>],
) {
  claim scene.swapped().unruled_next(swapped(helms), mirrored)
    == scene.unruled_next(helms, later).swapped()

  (next, mirror) =
    (scene.unruled_next(helms, later), scene.swapped().unruled_next(swapped(helms), mirrored))
  straight = Pair.by(color => helms.of(color).without_turn())
  rights_follow_the_boats(scene, helms, later)
  rights_follow_the_boats(scene.swapped(), swapped(helms), mirrored)
  sailing_ignores_color(scene.boats, scene.penalty_seconds, helms)
  sailing_ignores_color(scene.boats, scene.penalty_seconds, straight)
  prove Pair.by(color => swapped(helms).of(color).without_turn()) == swapped(straight)
  prove mirror.boats == swapped(next.boats)
  a_replay_ignores_color(scene, :red, helms)
  a_replay_ignores_color(scene, :blue, helms)
  prove mirror.unturned == next.swapped().unturned
  if_straight = sail(scene.boats, scene.penalty_seconds, straight)
  rights_ignore_color(scene.rights, next.second, scene.boats, next.boats, if_straight)
  prove mirror.rights == swapped_rights(scene.rights)
    .after(next.second, swapped(scene.boats), swapped(next.boats), swapped(if_straight))
  prove mirror.rights == swapped_rights(next.rights)
}

proof fn a_foul_is_the_ruling(before: Scene, helms: Pair<Helm>, later: [Pair<Helm>]) {
  claim {
    (scene, unruled) = (before.next(helms, later), before.unruled_next(helms, later))
    if have_met(before.boats, scene.boats) {
      scene.foul == unruled.ruling(later)
    } else {
      scene.foul is none
    }
  }
}

pub proof fn a_second_ignores_color(
  scene: Scene,
  helms: Pair<Helm>,
  later: [Pair<Helm>],
  mirrored: [Pair<Helm>],
) {
  require are_mirrored(later, mirrored)
  claim scene.swapped().next(swapped(helms), mirrored) == scene.next(helms, later).swapped()

  (next, mirror) = (scene.next(helms, later), scene.swapped().next(swapped(helms), mirrored))
  unruled = scene.unruled_next(helms, later)
  the_water_ignores_color(scene, helms, later, mirrored)

  // With the water alike, so is the ruling, and then any late turn.
  closeness_ignores_color(scene.boats)
  closeness_ignores_color(next.boats)
  if have_met(scene.boats, next.boats) { a_ruling_ignores_color(unruled, later, mirrored) }

  a_foul_is_the_ruling(scene, helms, later)
  a_foul_is_the_ruling(scene.swapped(), swapped(helms), mirrored)
  prove mirror.foul == next.swapped().foul
  prove mirror.as_judged(scene.swapped()) == next.as_judged(scene).swapped()
  a_late_turn_ignores_color(next.as_judged(scene))
}

pub proof fn the_finish_ignores_color(scene: Scene) {
  claim scene.swapped().finish() == swapped_finish(scene.finish())
}

pub proof fn a_round_ignores_color(start: Scene, moves: Pair<Move>) {
  claim sail_round(start.swapped(), swapped(moves))
    == sail_round(start, moves).map(scene => scene.swapped())

  (seconds, mirror) = (sail_round(start, moves), sail_round(start.swapped(), swapped(moves)))

  // Take the round's four seconds in turn. Both races end in the same one.
  a_second_ignores_color(
    start,
    helms_at(moves, 0),
    steering(moves)[1..],
    steering(swapped(moves))[1..],
  )
  the_finish_ignores_color(seconds[0])
  if seconds.size == 1 { return }
  a_second_ignores_color(
    seconds[0],
    helms_at(moves, 1),
    steering(moves)[2..],
    steering(swapped(moves))[2..],
  )
  if seconds.size == 2 { return }
  a_second_ignores_color(
    seconds[1],
    helms_at(moves, 2),
    steering(moves)[3..],
    steering(swapped(moves))[3..],
  )
  prove mirror.size > 2 and mirror[2] == seconds[2].swapped()
  if seconds.size == 3 { return }
  a_second_ignores_color(
    seconds[2],
    helms_at(moves, 3),
    steering(moves)[4..],
    steering(swapped(moves))[4..],
  )
}
