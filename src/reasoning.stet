// The umpire's decisions, in words that a junior can check against the rulebook.
import ./course { mark }
import ./geometry { Point, meters }
import ./pair { Color }
import ./race { Foul, Penalty, Scene, response_end }
import ./rulebook { response_seconds }
import ./umpire { LateTurn, round_of }

fn place(point: Point) -> Text { "({meters(point.x)}, {meters(point.y)})" }

table name(color: Color) -> Str {
  :red  => "Red"
  :blue => "Blue"
}

// Says who has to keep clear, and why.
pub fn for_duty(scene: Scene) -> Text {
  duty = scene.rights.duty
  other = name(duty.boat.other())
  why: Text = match duty.rule {
    :tacking => "she is tacking and {other} isn't"
    :opposite_tacks => "she is on port tack and {other} is on starboard"
    :mark_room => "{other} has mark-room, since {why_mark_room(scene, duty.boat.other())}"
    :overlapped => "they are overlapped on the same tack and she is to windward"
    :clear_astern => "she is clear astern of {other} on the same tack"
    :level => "nothing separates the boats and she was already keeping clear"
    :time_to_respond | :changing_course | :touching_mark | :penalties | :finishing =>
      panic("only rules 1 to 6 give a duty")
  }

  "{name(duty.boat)} has to keep clear under rule {duty.rule.number}: {why}."
}

fn why_mark_room(scene: Scene, holder: Color) -> Text {
  if scene.rights.zone?.was_first_inside == true {
    return "she had an inside overlap when she reached the zone"
  }

  match scene.rights.zone?.first {
    none => "she was inside or ahead when they reached the zone together"
    some(first) if first == holder => "she reached the zone first"
    some(first) => "she had an inside overlap when {name(first)} reached the zone"
  }
}

// Says what happened, whose fault it was, and why. `round` has the seconds of the penalty's round.
pub fn for_penalty(round: [Scene], penalty: Penalty) -> Text {
  // No late turn is found in a round's first second, so that one needs no second before it.
  index = penalty.second - round[0].second
  scene = round[index].as_judged(round[max(index - 1, 0)])
  (offender, boats) = (name(penalty.boat), penalty.boats)
  verdict = "{offender} broke rule {penalty.rule.number}."
  if penalty.rule is :touching_mark {
    at = boats.of(penalty.boat).at
    return "At second {penalty.second} {offender} was at {place(at)}, {meters(at.distance_to(mark))} m from the mark. {verdict}"
  }

  gap = meters(boats.red.at.distance_to(boats.blue.at))
  facts = "At second {penalty.second} Red was at {place(boats.red.at)} and Blue at {place(boats.blue.at)}, {gap} m apart."
  foul = scene.foul else panic("any other penalty is for that second's foul")
  "{facts} {for_duty(scene)} {why_at_fault(scene, foul)} {verdict}"
}

// Each kind of explanation for a foul. `reason_for` says when it's given.
type Reason =
  | late_turn(LateTurn)
  | changed_course
  | other_is_protected(gained: Int)
  | left_no_time(gained: Int, ends: Int)
  | left_no_time_and_turned_in(gained: Int, ends: Int)
  | turned_in_during_her_time(ends: Int)
  | kept_clear_from_the_start
  | time_ran_out(since: Int, ended: Int)
  | gave_right_of_way_away(at: Int)

// The first arm that fits gives the reason. A report is worded whenever it's read, and its foul may
// have been ruled on under earlier rules, so this goes by the saved ruling and never rules again.
fn reason_for(scene: Scene, foul: Foul) -> Reason {
  (times, since) = (scene.times(), scene.rights.since)
  keeps_clear = foul.boat == scene.rights.duty.boat
  match (foul.rule, times.latest) {
    // The foul is hers because of the time that her late turn gave the other boat.
    _ if deciding_turn(scene, foul) is some(late) and late.boat == foul.boat and late.owes_time =>
      :late_turn(late)

    // Rule 8.
    (:changing_course, _) => :changed_course

    // She has to keep clear, and her own late turn left her no time.
    (_, :cut_short(late)) => :late_turn(late)

    // Rule 7 falls on the boat keeping clear only if the other is protected. Otherwise it falls on
    // the one with right of way, and if she's protected, that's because she is the culprit.
    (:time_to_respond, _) if keeps_clear =>
      :other_is_protected(times.earliest(foul.boat.other()) else panic("the other is protected"))
    (:time_to_respond, :until(ends)) if times.protects(foul.boat) =>
      :left_no_time_and_turned_in(since, ends)
    (:time_to_respond, :until(ends)) => :left_no_time(since, ends)

    // Rules 1 to 6. She has to keep clear, so what's left to say is why she had no time to respond.
    (_, :until(ends)) if scene.second <= ends => :turned_in_during_her_time(ends)
    _ if since == 0 => :kept_clear_from_the_start
    (_, :until(ended)) => :time_ran_out(since, ended)
    (_, :never_given) => :gave_right_of_way_away(since)
  }
}

// The late turn without which the ruling would have been another.
fn deciding_turn(scene: Scene, foul: Foul) -> LateTurn? {
  if foul.follows_late_turn { scene.rights.late_turn } else { none }
}

// Gives the reason, after any late turn that changed the ruling, and before any later foul that
// lifted rule 8.
fn why_at_fault(scene: Scene, foul: Foul) -> Text {
  reason = reason_for(scene, foul)
  var why = for_reason(reason, scene, foul.boat)
  if deciding_turn(scene, foul) is some(late) and reason is not :late_turn(_) {
    why = "{for_late_turn(late)} {why}"
  }

  if foul.anyway_at is some(second) {
    why += " {name(foul.boat.other())} turned, but had she held her heading this round, they would have fouled anyway at second {second}."
  }

  why
}

fn for_reason(reason: Reason, scene: Scene, boat: Color) -> Text {
  (offender, other) = (name(boat), name(boat.other()))
  match reason {
    :late_turn(late) => for_late_turn(late)
    :changed_course => "But {offender} turned into her. {if_unturned(scene, boat)}"
    :other_is_protected(gained) => "{offender} gained right of way at second {gained}, and had to leave {other} until second {response_end(gained)} to respond, even though {other} has it back."
    :left_no_time(gained, ends) => for_time_owed(boat, gained, ends)
    :left_no_time_and_turned_in(gained, ends) => "{for_time_owed(boat, gained, ends)} Her own time doesn't protect her, since she turned into {other}. {if_unturned(scene, boat)}"
    :turned_in_during_her_time(ends) =>
      "She had until second {ends} to respond, but turned into {other}. {if_unturned(scene, boat)}"
    :kept_clear_from_the_start => "She has had to since the start."
    :time_ran_out(since, ended) =>
      "She has had to since second {since}, and her time to respond ended at second {ended}."
    :gave_right_of_way_away(at) =>
      "She gave right of way away by her own turn at second {at}, so she was owed no time."
  }
}

fn for_time_owed(boat: Color, gained: Int, ends: Int) -> Text {
  "But {name(boat)} only gained right of way at second {gained}, and had to leave {name(boat.other())} until second {ends} to respond."
}

fn for_late_turn(late: LateTurn) -> Text {
  turn = "{name(late.boat)} turned in round {round_of(late.second)}, and that alone left them within {response_seconds} seconds of a foul as it ended."
  if not late.owes_time {
    return "{turn} So her time to respond ended with that round, and so did any protection."
  }

  "{turn} So she had to leave {name(late.boat.other())} until second {response_end(late.second)} to respond."
}

fn if_unturned(scene: Scene, boat: Color) -> Text {
  replay = scene.unturned.of(boat) else panic("she has turned in this round")
  had_she_held = "Had {name(boat)} held her heading this round"
  if replay.ended_ago() is some(seconds) and seconds > 0 {
    return "{had_she_held}, the race would have ended at second {scene.second - seconds}, with no foul."
  }

  at = replay.boats.of(boat).at
  gap = meters(at.distance_to(replay.boats.of(boat.other()).at))
  "{had_she_held}, she would have been at {place(at)}, {gap} m away."
}
