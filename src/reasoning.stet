// The umpire's decisions, in words that a junior can check against the rulebook.
import ./course { mark }
import ./geometry { Point, meters }
import ./pair { Color }
import ./race { Penalty, Scene, response_end }
import ./rulebook { response_seconds }
import ./umpire { LateTurn, round_of }

fn place(point: Point) -> Text { "({meters(point.x)}, {meters(point.y)})" }

table name(color: Color) -> Str {
  :red  => "Red"
  :blue => "Blue"
}

// Says who has to keep clear, and why.
pub fn for_duty(scene: Scene) -> Text {
  duty = scene.rights.duty
  other = name(duty.boat.other())
  why: Text = match duty.rule {
    :tacking => "she is tacking and {other} isn't"
    :opposite_tacks => "she is on port tack and {other} is on starboard"
    :mark_room => "{other} has mark-room, since {why_mark_room(scene, duty.boat.other())}"
    :overlapped => "they are overlapped on the same tack and she is to windward"
    :clear_astern => "she is clear astern of {other} on the same tack"
    :level => "nothing separates the boats and she was already keeping clear"
    :time_to_respond | :changing_course | :touching_mark | :penalties | :finishing =>
      panic("only rules 1 to 6 give a duty")
  }

  "{name(duty.boat)} has to keep clear under rule {duty.rule.number}: {why}."
}

fn why_mark_room(scene: Scene, holder: Color) -> Text {
  if scene.rights.zone?.was_first_inside == true {
    return "she had an inside overlap when she reached the zone"
  }

  match scene.rights.zone?.first {
    none => "she was inside or ahead when they reached the zone together"
    some(first) if first == holder => "she reached the zone first"
    some(first) => "she had an inside overlap when {name(first)} reached the zone"
  }
}

// Says what happened, whose fault it was, and why. `round` has the seconds of the penalty's round.
pub fn for_penalty(round: [Scene], penalty: Penalty) -> Text {
  // No late turn is found in a round's first second, so that one needs no second before it.
  index = penalty.second - round[0].second
  scene = round[index].as_judged(round[max(index - 1, 0)])
  (offender, boats) = (name(penalty.boat), penalty.boats)
  verdict = "{offender} broke rule {penalty.rule.number}."
  if penalty.rule is :touching_mark {
    at = boats.of(penalty.boat).at
    return "At second {penalty.second} {offender} was at {place(at)}, {meters(at.distance_to(mark))} m from the mark. {verdict}"
  }

  gap = meters(boats.red.at.distance_to(boats.blue.at))
  facts = "At second {penalty.second} Red was at {place(boats.red.at)} and Blue at {place(boats.blue.at)}, {gap} m apart."
  var why = why_at_fault(scene, penalty)
  if scene.foul?.anyway_at is some(second) {
    why += " {name(penalty.boat.other())} turned, but had she held her heading this round, they would have fouled anyway at second {second}."
  }

  "{facts} {for_duty(scene)} {why} {verdict}"
}

// A late turn is named if it changed the ruling, or is why the offender had no time to respond.
fn why_at_fault(scene: Scene, penalty: Penalty) -> Text {
  rights = scene.rights
  late = rights.late_turn else return usual_reason(scene, penalty)
  is_hers = late.boat == penalty.boat
  if is_hers and late.boat == rights.duty.boat and late.second >= rights.since {
    return for_late_turn(late)
  }

  if scene.foul?.follows_late_turn != true { return usual_reason(scene, penalty) }
  if is_hers and late.owes_time { return for_late_turn(late) }
  "{for_late_turn(late)} {usual_reason(scene, penalty)}"
}

fn for_late_turn(late: LateTurn) -> Text {
  turn = "{name(late.boat)} turned in round {round_of(late.second)}, and that alone left them within {response_seconds} seconds of a foul as it ended."
  if not late.owes_time {
    return "{turn} So her time to respond ended with that round, and so did any protection."
  }

  "{turn} So she had to leave {name(late.boat.other())} until second {response_end(late.second)} to respond."
}

fn usual_reason(scene: Scene, penalty: Penalty) -> Text {
  (offender, other) = (name(penalty.boat), name(penalty.boat.other()))
  since = scene.rights.since
  if penalty.rule is :changing_course {
    return "But {offender} turned into her. {if_unturned(scene, penalty.boat)}"
  }

  if penalty.rule is :time_to_respond and penalty.boat == scene.rights.duty.boat {
    gained = scene.times().earliest(penalty.boat.other()) else panic("the other boat is protected")
    return "{offender} gained right of way at second {gained}, and had to leave {other} until second {response_end(gained)} to respond, even though {other} has it back."
  }

  if not scene.rights.was_gained and not scene.times().is_owed_at(penalty.second) {
    if since == 0 { return "She has had to since the start." }

    // The other boat's late turn may have given her time since.
    if scene.times().latest is not :until(_) {
      return "She gave right of way away by her own turn at second {since}, so she was owed no time."
    }
  }

  :until(ends) = scene.times().latest else panic("no late turn has ended her time")
  if penalty.rule is :time_to_respond {
    owed = "But {offender} only gained right of way at second {since}, and had to leave {other} until second {ends} to respond."
    if not scene.times().protects(penalty.boat) { return owed }
    return "{owed} Her own time doesn't protect her, since she turned into {other}. {if_unturned(scene, penalty.boat)}"
  }

  if penalty.second > ends {
    return "She has had to since second {since}, and her time to respond ended at second {ends}."
  }

  "She had until second {ends} to respond, but turned into {other}. {if_unturned(scene, penalty.boat)}"
}

fn if_unturned(scene: Scene, boat: Color) -> Text {
  replay = scene.unturned.of(boat) else panic("she has turned in this round")
  had_she_held = "Had {name(boat)} held her heading this round"
  if replay.seconds_since_end is some(seconds) and seconds > 0 {
    return "{had_she_held}, the race would have ended at second {scene.second - seconds}, with no foul."
  }

  at = replay.boats.of(boat).at
  gap = meters(at.distance_to(replay.boats.of(boat.other()).at))
  "{had_she_held}, she would have been at {place(at)}, {gap} m away."
}
