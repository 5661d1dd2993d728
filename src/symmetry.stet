part of race

// The proof that the rules don't favor a color: swap the two boats and their moves, and everything
// that follows is swapped too.

fn swapped<T: Copy>(pair: Pair<T>) -> Pair<T> { Pair { red: pair.blue, blue: pair.red } }

fn swapped_zone(zone: Zone?) -> Zone? {
  was = try zone
  Zone { ..was, first: was.first?.other(), mark_room: was.mark_room?.other() }
}

fn swapped_duty(duty: Duty) -> Duty { Duty { ..duty, boat: duty.boat.other() } }

fn swapped_foul(foul: Foul) -> Foul { Foul { ..foul, boat: foul.boat.other() } }

fn swapped_rights(rights: Rights) -> Rights {
  Rights { ..rights, duty: swapped_duty(rights.duty), zone: swapped_zone(rights.zone) }
}

fn swapped_finish(finish: Finish?) -> Finish? {
  if finish is some(:won(winner)) { :won(winner.other()) } else { finish }
}

fn swapped_replay(replay: Replay?) -> Replay? {
  was = try replay
  Replay {
    ..was,
    boats: swapped(was.boats),
    penalty_seconds: swapped(was.penalty_seconds),
    roundings: swapped(was.roundings),
  }
}

fn Scene.swapped(self) -> Scene {
  Scene {
    second: @second,
    boats: swapped(@boats),
    unturned: Pair { red: swapped_replay(@unturned.blue), blue: swapped_replay(@unturned.red) },
    roundings: swapped(@roundings),
    penalty_seconds: swapped(@penalty_seconds),
    rights: swapped_rights(@rights),
    protection: Protection { lost_at: swapped(@protection.lost_at) },
    foul: if @foul is some(foul) { swapped_foul(foul) } else { none },
    hit_mark: swapped(@hit_mark),
    line_y: @line_y,
  }
}

proof fn the_zone_ignores_color(zone: Zone?, before: Pair<Boat>, boats: Pair<Boat>) {
  claim zone_after(swapped_zone(zone), swapped(before), swapped(boats))
    == swapped_zone(zone_after(zone, before, boats))
}

proof fn duty_ignores_color(boats: Pair<Boat>, zone: Zone?, was: Color) {
  claim duty_for(swapped(boats), swapped_zone(zone), was.other())
    == swapped_duty(duty_for(boats, zone, was))
}

// At an opening, color never decides mark-room, and decides who keeps clear only under rule 6.
pub proof fn an_opening_ignores_color(boats: Pair<Boat>, roundings: Pair<Int>, line_y: Int) {
  claim {
    start = Scene.starting(boats, roundings, line_y)
    mirror = Scene.starting(swapped(boats), swapped(roundings), line_y)
    mirror.rights.zone == swapped_zone(start.rights.zone)
      and (start.rights.duty.rule is :level or mirror == start.swapped())
  }

  the_zone_ignores_color(none, boats, boats)
  duty_ignores_color(boats, zone_after(none, boats, boats), :red)
}

proof fn rights_ignore_color(
  rights: Rights,
  second: Int,
  before: Pair<Boat>,
  boats: Pair<Boat>,
  if_straight: Pair<Boat>,
) {
  claim swapped_rights(rights).after(second, swapped(before), swapped(boats), swapped(if_straight))
    == swapped_rights(rights.after(second, before, boats, if_straight))

  loser = rights.duty.boat.other()
  otherwise = Pair.by(color => if color == loser { if_straight.of(color) } else { boats.of(color) })
  the_zone_ignores_color(rights.zone, before, boats)
  the_zone_ignores_color(rights.zone, before, otherwise)

  // With the zone alike, the same boat keeps clear.
  duty_ignores_color(boats, zone_after(rights.zone, before, boats), rights.duty.boat)

  // The umpire also asks who would keep clear had the loser not turned.
  duty_ignores_color(otherwise, zone_after(rights.zone, before, otherwise), rights.duty.boat)
}

proof fn blame_ignores_color(rights: Rights, second: Int, are_clear: Pair<Bool>, anyway_at: Int?) {
  claim swapped_rights(rights).blame(second, swapped(are_clear), anyway_at)
    == swapped_foul(rights.blame(second, are_clear, anyway_at))
}

proof fn closeness_ignores_color(boats: Pair<Boat>) {
  claim are_too_close(boats.red, boats.blue) == are_too_close(boats.blue, boats.red)
}

proof fn sailing_ignores_color(boats: Pair<Boat>, owed: Pair<Int>, helms: Pair<Helm>) {
  claim sail(swapped(boats), swapped(owed), swapped(helms)) == swapped(sail(boats, owed, helms))
}

proof fn a_replay_ignores_color(scene: Scene, boat: Color, helms: Pair<Helm>) {
  claim scene.swapped().next_unturned(boat.other(), swapped(helms))
    == swapped_replay(scene.next_unturned(boat, helms))
}

spec fn are_mirrored(one: [Pair<Helm>], other: [Pair<Helm>]) -> Bool {
  one.size == other.size and every at in 0..one.size { other[at] == swapped(one[at]) }
}

proof fn a_later_foul_ignores_color(
  replay: Replay,
  boat: Color,
  second: Int,
  later: [Pair<Helm>],
  mirrored: [Pair<Helm>],
) {
  require are_mirrored(later, mirrored), replay.later_foul(boat, second, later) returns _
  claim swapped_replay(replay)?.later_foul(boat.other(), second, mirrored)
    == replay.later_foul(boat, second, later)

  if replay.has_ended or second % 4 == 0 or later.is_empty() { return }
  next = replay.next(without_turn_by(boat, later[0]))
  prove swapped_replay(replay)?.next(without_turn_by(boat.other(), mirrored[0]))
    == swapped_replay(next)
  if next.has_foul or second == Int.max_value() { return }
  a_later_foul_ignores_color(next, boat, second + 1, later[1..], mirrored[1..])
}

pub proof fn a_second_ignores_color(
  scene: Scene,
  helms: Pair<Helm>,
  later: [Pair<Helm>],
  mirrored: [Pair<Helm>],
) {
  require are_mirrored(later, mirrored)
  claim scene.swapped().next(swapped(helms), mirrored) == scene.next(helms, later).swapped()

  (next, mirror) = (scene.next(helms, later), scene.swapped().next(swapped(helms), mirrored))
  straight = Pair.by(color => helms.of(color).without_turn())

  // The boats move alike, so the rights follow alike, and then so does the blame.
  sailing_ignores_color(scene.boats, scene.penalty_seconds, helms)
  sailing_ignores_color(scene.boats, scene.penalty_seconds, straight)
  prove mirror.boats == swapped(next.boats)
  a_replay_ignores_color(scene, :red, helms)
  a_replay_ignores_color(scene, :blue, helms)
  prove mirror.unturned == next.swapped().unturned
  prove clear_without_turn(mirror.unturned) == swapped(clear_without_turn(next.unturned))
  rights_ignore_color(
    scene.rights,
    next.second,
    scene.boats,
    next.boats,
    sail(scene.boats, scene.penalty_seconds, straight),
  )
  prove mirror.rights == swapped_rights(scene.rights).after(
    next.second,
    swapped(scene.boats),
    swapped(next.boats),
    swapped(sail(scene.boats, scene.penalty_seconds, straight)),
  )
  prove mirror.rights == swapped_rights(next.rights)
  closeness_ignores_color(scene.boats)
  if not have_met(scene.boats, next.boats) { return }

  // The right-of-way boat's replay has its next foul in the same second.
  stand_on = next.rights.duty.boat.other()
  if next.unturned.of(stand_on) is some(replay) {
    a_later_foul_ignores_color(replay, stand_on, next.second, later, mirrored)
  }

  anyway_at = next.unturned.of(stand_on)?.later_foul(stand_on, next.second, later)
  blame_ignores_color(next.rights, next.second, clear_without_turn(next.unturned), anyway_at)
}

pub proof fn the_finish_ignores_color(scene: Scene) {
  claim scene.swapped().finish() == swapped_finish(scene.finish())
}

pub proof fn a_round_ignores_color(start: Scene, moves: Pair<Move>) {
  claim sail_round(start.swapped(), swapped(moves))
    == sail_round(start, moves).map(scene => scene.swapped())

  (seconds, mirror) = (sail_round(start, moves), sail_round(start.swapped(), swapped(moves)))

  // Take the round's four seconds in turn. Both races end in the same one.
  a_second_ignores_color(
    start,
    helms_at(moves, 0),
    steering(moves)[1..],
    steering(swapped(moves))[1..],
  )
  the_finish_ignores_color(seconds[0])
  if seconds.size == 1 { return }
  a_second_ignores_color(
    seconds[0],
    helms_at(moves, 1),
    steering(moves)[2..],
    steering(swapped(moves))[2..],
  )
  if seconds.size == 2 { return }
  a_second_ignores_color(
    seconds[1],
    helms_at(moves, 2),
    steering(moves)[3..],
    steering(swapped(moves))[3..],
  )
  prove mirror.size > 2 and mirror[2] == seconds[2].swapped()
  if seconds.size == 3 { return }
  a_second_ignores_color(
    seconds[2],
    helms_at(moves, 3),
    steering(moves)[4..],
    steering(swapped(moves))[4..],
  )
}
