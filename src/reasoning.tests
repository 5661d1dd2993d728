import ./drawn_races { after_late_turns, close_quarters, random_encounters, random_rounds }
import ./drills { Drill }
import ./fixtures { boat_at, opening, sailed, under_way }
import ./geometry { Heading }
import ./race { sail_round }
import ./right_of_way { are_overlapped }
import ./slow_models { Judged }

// The reasoning for the only penalty that these scripts lead to.
fn reason(start: Scene, red: Str, blue: Str) -> Text {
  var reasons = List<Text>()
  for round in sailed(start, red, blue).chunks(4) {
    for penalty in round.flat_map(Scene.penalties) { reasons.push(for_penalty(round, penalty)) }
  }

  expect reasons.size == 1
  reasons[0]
}

// The seconds of the round that a drawn second is in.
fn round_at(drawn: [Judged], at: Int) -> List<Scene> {
  drawn[at - at % 4..][..4].map(judged => judged.scene)
}

expect place(Point { x: -5, y: 1_230 }) == "(-0.05, 12.30)"

test "port and starboard" {
  expect reason(Scene.starting(), ".... ....", ".... ....")
    == "At second 6 Red was at (-1.38, 7.62) and Blue at (1.38, 7.62), 2.76 m apart. "
      + "Red has to keep clear under rule 2: she is on port tack and Blue is on starboard. "
      + "She has had to since the start. Red broke rule 2."
}

test "changing course" {
  expect reason(Scene.starting(), "..R. ....", ".... L...").ends_with(
    "But Blue turned into her. Had Blue held her heading this round, she would have been at "
      + "(2.65, 6.35), 4.52 m away. Blue broke rule 8."
  )
}

test "a turn that only brought a foul forward" {
  expect reason(Scene.starting(), ".... ....", "...e .L..")
    == "At second 6 Red was at (-1.38, 7.62) and Blue at (1.74, 5.39), 3.83 m apart. "
      + "Red has to keep clear under rule 2: she is on port tack and Blue is on starboard. "
      + "She has had to since the start. Blue turned, but had she held her heading this round, "
      + "they would have fouled anyway at second 7. Red broke rule 2."
  expect reason(Scene.starting(), ".... ....", "...r L.e.")
    .ends_with("fouled anyway at second 8. Red broke rule 2.")
  expect reason(Scene.starting(), ".... .... .L..", ".r.. ..e. L...")
    .ends_with("fouled anyway at second 12. Red broke rule 2.")
}

test "no later foul is mentioned where rule 8 wouldn't have applied" {
  expect reason(Scene.starting(), ".... ....", "l..e R...")
    .ends_with("She has had to since the start. Red broke rule 2.")
  expect not reason(Scene.starting(), ".... .R..", "..RL ....").contains("anyway")
}

test "a boat is told where she would really have been, wind shadow included" {
  held = sailed(Scene.starting(), ".... ....", "..L. ....")[5].boats.blue
  expect place(held.at) == "(-2.27, 2.54)"
  expect reason(Scene.starting(), ".... ....", "..L. R...")
    .ends_with("she would have been at (-2.27, 2.54), 5.15 m away. Blue broke rule 8.")
}

test "a boat is told when the race would have ended, and no position after that" {
  for (red, blue, reds, blues, boat, second) in [
    (boat_at(0, 240, :ese), boat_at(420, 130, :se), "....", "llRL", "Blue", 1),
    (boat_at(0, 100, :e), boat_at(660, 220, :se), "....", "leLr", "Blue", 2),
    (boat_at(0, 140, :sw), boat_at(-500, 590, :sse), "r.Lr", "....", "Red", 1),
    (boat_at(0, 250, :e), boat_at(450, 180, :se), "....", "Ll.L", "Blue", 2),
  ] {
    expect reason(opening(red, blue, 1), reds, blues).ends_with(
      "But {boat} turned into her. Had {boat} held her heading this round, the race would have "
        + "ended at second {second}, with no foul. {boat} broke rule 8."
    )
  }
}

// Blue tacks onto starboard from this far to the east, and completes her tack at second 3.
fn blue_tacks(from: Int, red: Str) -> Text {
  reason(under_way(boat_at(0, 0, :ne), boat_at(from, 0, :ne)), red, ".LL. ....")
}

test "time to respond that wasn't left, that ran out, and that was used to ram" {
  expect blue_tacks(900, ".... ....").ends_with(
    "But Blue only gained right of way at second 3, and had to leave Red until second 6 to respond. Blue broke rule 7."
  )
  expect blue_tacks(1_650, ".... ....").ends_with(
    "She has had to since second 3, and her time to respond ended at second 6. Red broke rule 2."
  )
  expect blue_tacks(1_550, ".... R...")
    .contains("She had until second 6 to respond, but turned into Blue.")
}

test "time to respond that a boat was too slow to use" {
  red = "eeee LeL. .R.e rl.. LelR Lr.R eeee ...."
  blue = ".... eRL. .... .... reeR el.. LLLe ...."
  words = reason(Scene.starting(), red, blue)
  expect words.starts_with("At second 31 ")
  expect words.ends_with(
    "She has had to since second 25, and her time to respond ended at second 30. Red broke rule 1."
  )
}

test "time to respond that ran on after right of way came back" {
  expect reason(Scene.starting(), ".... LLle", "L.r. ....")
    == "At second 8 Red was at (-7.24, 7.90) and Blue at (-6.02, 4.41), 3.69 m apart. "
      + "Red has to keep clear under rule 4: they are overlapped on the same tack and she is to windward. "
      + "Red gained right of way at second 6, and had to leave Blue until second 10 to respond, "
      + "even though Blue has it back. Red broke rule 7."
}

test "a turn that time to respond doesn't excuse" {
  expect reason(opening(boat_at(0, 2_000, :sw), boat_at(-600, 2_450, :sw)), "R...", "....")
    .ends_with(
      "She had until second 6 to respond, but turned into Blue. Had Red held her heading this round, "
        + "she would have been at (-4.86, 15.14), 7.50 m away. Red broke rule 5."
    )
}

test "a turn that protection doesn't excuse" {
  expect reason(opening(boat_at(700, 4_500, :wsw), boat_at(1_400, 3_600, :wnw)), ".L..", "....")
    .ends_with(
      "But Red only gained right of way at second 4, and had to leave Blue until second 6 to respond. "
        + "Her own time doesn't protect her, since she turned into Blue. Had Red held her heading this "
        + "round, she would have been at (-1.84, 41.36), 8.36 m away. Red broke rule 7."
    )
}

test "a turn into a protected boat, the round after losing right of way" {
  start = opening(boat_at(0, 2_000, :wsw), boat_at(-500, 2_200, :sw))
  words = reason(start, "le.. ....", "..e. .L..")
  expect words.starts_with("At second 6 ")
  expect words.ends_with(
    "She had until second 6 to respond, but turned into Red. Had Blue held her heading this round, "
      + "she would have been at (-13.20, 13.80), 5.38 m away. Blue broke rule 4."
  )
}

test "a late turn that gave the other boat time, which she mustn't use to ram" {
  start = opening(boat_at(0, 2_000, :wsw), boat_at(100, 2_900, :wsw))
  expect reason(start, "..R. ....", ".... ....").ends_with(
    "she is to windward. Red turned in round 1, and that alone left them within 2 seconds of a foul "
      + "as it ended. So she had to leave Blue until second 6 to respond. Red broke rule 7."
  )
  expect reason(start, "..R. ....", ".... L...")
    .contains("She had until second 6 to respond, but turned into Red.")
}

test "a late turn that ended her own time" {
  expect reason(
    opening(boat_at(0, 2_000, :sse), boat_at(600, 2_200, :se)),
    "L... ....",
    ".... ....",
  )
    .ends_with(
      "Red turned in round 1, and that alone left them within 2 seconds of a foul as it ended. So her "
        + "time to respond ended with that round, and so did any protection. Red broke rule 5."
    )
}

test "a late turn that ended her protection is named, and then the usual reason is given" {
  start = opening(boat_at(0, 2_000, :ese), boat_at(300, 2_700, :ese))
  words = reason(start, ".L.. ....", ".... e..L")
  expect words.starts_with("At second 5 ")
  expect words.ends_with(
    "Red turned in round 1, and that alone left them within 2 seconds of a foul as it ended. So her "
      + "time to respond ended with that round, and so did any protection. But Red only gained right "
      + "of way at second 5, and had to leave Blue until second 10 to respond. Red broke rule 7."
  )
}

test "a foul that protection moves isn't explained by a time that a late turn had ended" {
  for (start, red, blue) in [
    (opening(boat_at(300, 4_700, :se), boat_at(950, 5_300, :ese)), "L... ....", "..e. le.."),
    (opening(boat_at(300, 4_700, :e), boat_at(-200, 4_050, :e)), "R... ....", ".e.. RL.."),
    (opening(boat_at(0, 900, :sw), boat_at(-500, 1_500, :wsw), 1), "R... ....", "...e Re.."),
  ] {
    words = reason(start, red, blue)
    expect words.starts_with("At second 6 ")
    expect words.ends_with(
      "Blue gained right of way at second 5, and had to leave Red until second 10 to respond, "
        + "even though Red has it back. Blue broke rule 7."
    )
  }
}

test "a boat is told when the time that a late turn had given her ran out" {
  for (other, heading, red, blue, second, since, ended, verdict) in [
    (boat_at(-700, 2_000, :sw), Heading.sw, "...r ....", "..l. .r..", 7, 4, 6, "Red broke rule 5."),
    (
      boat_at(-700, 1_700, :sse),
      Heading.ssw,
      "L... ....",
      ".l.. e...",
      7,
      1,
      6,
      "Red broke rule 4.",
    ),
    (
      boat_at(150, 2_750, :sw),
      Heading.se,
      ".elr .L.e ee..",
      "lLL. .eee .e..",
      11,
      2,
      10,
      "Blue broke rule 4.",
    ),
  ] {
    words = reason(opening(boat_at(0, 2_000, heading), other), red, blue)
    expect words.starts_with("At second {second} ")
    expect words.ends_with(
      "She has had to since second {since}, and her time to respond ended at second {ended}. {verdict}"
    )
  }
}

test "a boat that has kept clear since the start is told so, though a late turn had given her time" {
  start = opening(boat_at(0, 2_000, :wsw), boat_at(100, 2_900, :wsw))
  expect sailed(start, "..R.", "....")[3].time_to_respond_until() == 6
  expect reason(start, "..R. e...", ".... e...")
    .ends_with("She has had to since the start. Blue broke rule 4.")
}

test "a foul in a round's last second is explained without a late turn that's found after it" {
  start = opening(boat_at(0, 2_000, :wsw), boat_at(350, 1_700, :wsw))
  expect sailed(start, "reee", ".r..")[3].rights.late_turn?.second == 4
  expect not reason(start, "reee", ".r..").contains("turned in round")

  // It's rarer still for that turn to end the offender's own time.
  var round = sailed(opening(boat_at(0, 1_200, :ese), boat_at(-500, 1_350, :se)), ".R..", "....")
  words = for_penalty(round, round[3].penalties()[0])
  round[3].rights.late_turn = LateTurn { boat: :red, second: 4, owes_time: false }
  expect for_penalty(round, round[3].penalties()[0]) == words
}

// Drawn races almost never have a late turn just after a foul, so this puts one in.
test "no late turn that's found after a foul changes its reasoning" {
  set_time_limit(120s)
  var hidden = 0
  drawn = after_late_turns()
  for at, judged in drawn {
    scene = judged.scene
    if scene.foul is none or scene.second % 4 != 0 { continue }

    (round, penalty) = (round_at(drawn, at), scene.penalties()[0])
    for boat in Color.all {
      var altered = copy round
      altered[3].rights.late_turn = LateTurn {
        boat,
        second: scene.second,
        owes_time: boat != scene.rights.duty.boat,
      }

      expect for_penalty(altered, penalty) == for_penalty(round, penalty)
    }

    if scene.rights.late_turn is some(late) and scene.rights.since <= late.second < scene.second {
      hidden += 1
    }
  }

  expect hidden > 100
}

test "a late turn is named wherever it changes a ruling, and adds nothing to a rule 7 that it doesn't" {
  var changed = 0, unchanged = 0
  for (start, moves) in random_rounds() {
    late = start.rights.late_turn else continue
    round = sail_round(start, moves)
    scene = round.first_where(it => it.foul is not none) else continue
    usual = sail_round(start.without_late_turn(), moves)[scene.second - start.second - 1]
    (penalty, otherwise) = (scene.penalties()[0], usual.penalties()[0])
    words = for_penalty(round, penalty)
    if penalty != otherwise {
      expect words.contains("{name(late.boat)} turned in round {late.second / 4},")
      changed += 1
    } else if penalty.rule is :time_to_respond {
      expect not words.contains("turned in round")
      unchanged += 1
    }
  }

  expect changed > 500 and unchanged > 100
}

test "a foul that protection moves is explained by the earliest time that's still running" {
  set_time_limit(120s)
  var afresh = 0
  drawn = close_quarters() + after_late_turns()
  for at, judged in drawn {
    scene = judged.scene
    for penalty in scene.penalties() {
      if penalty.rule is not :time_to_respond or penalty.boat != scene.rights.duty.boat { continue }
      (other, since) = judged.ruled.protected else panic("only protection moves a foul")
      is_given = scene.foul?.follows_late_turn == true and scene.rights.late_turn?.owes_time == true
      cause: Text = if is_given {
        "So she"
      } else {
        "{name(penalty.boat)} gained right of way at second {since}, and"
      }

      if scene.losses.lost_at.of(other).min() is some(first) and first < since { afresh += 1 }
      expect for_penalty(round_at(drawn, at), penalty).contains(
        "{cause} had to leave {name(other)} "
          + "until second {since.ceil_div(4) * 4 + 2} to respond"
      )
    }
  }

  expect afresh > 10
}

// What's true of the times that the boat keeping clear has had, going by the slow model. `spell`
// has each second since she began to keep clear, up to her foul. Returns its kind, and its words.
fn truth_about(spell: [Judged]) -> (Str, Text) {
  now = spell[spell.size - 1]
  (since, earlier) = (now.scene.rights.since, spell[..spell.size - 1])
  if now.ruled.ends is some(ends) and now.scene.second <= ends {
    return ("running", "She had until second {ends} to respond")
  }

  if since == 0 { return ("start", "She has had to since the start.") }

  // This is the last second in which she had time.
  last = earlier.last_where(
    it => it.scene.second <= max(it.ruled.ends else 0, it.shown.ends else 0)
  ) else return ("none", "by her own turn at second {since}, so she was owed no time.")
  ends = last.shown.ends
    else return (
      "cut short",
      "round {last.scene.second / 4}, and that alone left them within 2 seconds of a foul as it ended. So her time to respond ended with that round",
    )
  kind = if ends == since.ceil_div(4) * 4 + 2 and now.scene.rights.was_gained {
    "ran out"
  } else {
    "given"
  }

  (kind, "She has had to since second {since}, and her time to respond ended at second {ends}.")
}

test "whatever the reasoning says of the time that a boat keeping clear has had is true" {
  set_time_limit(120s)
  drawn = close_quarters() + after_late_turns()
  var said = Map<Text, Int>()
  for at, judged in drawn {
    scene = judged.scene
    foul = scene.foul else continue
    (since, words) = (scene.rights.since, for_penalty(round_at(drawn, at), scene.penalties()[0]))
    if foul.rule.number <= 6 {
      (kind, truth) = truth_about(drawn[at - (scene.second - max(since, 1))..at + 1])
      expect words.contains(truth)
      said.increment(kind)
    } else if foul.rule is :time_to_respond and foul.boat != scene.rights.duty.boat {
      ends = judged.ruled.ends else panic("rule 7 needs a time to respond")
      expect words.contains("until second {ends} to respond.")
      if words.contains("gained right of way") {
        expect words.contains("at second {since}, and") and ends == since.ceil_div(4) * 4 + 2
      }

      said.increment("not left")
    }
  }

  expect said.size == 7 and said.all((_, count) => count > 100)
}

test "right of way that was given away" {
  expect reason(under_way(boat_at(-700, 0, :nw), boat_at(0, 0, :nw)), ".RR.", "....").ends_with(
    "She gave right of way away by her own turn at second 2, so she was owed no time. Red broke rule 2."
  )

  words =
    reason(opening(boat_at(0, 900, :ssw), boat_at(550, 1_050, :ssw)), "...l ....", ".... ....")
  expect words.starts_with("At second 6 ")
  expect words.ends_with("by her own turn at second 4, so she was owed no time. Red broke rule 4.")
}

test "touching the mark" {
  start = under_way(boat_at(0, 0, :nw), boat_at(300, mark.y + 80, :w))
  expect reason(start, "....", "....")
    == "At second 1 Blue was at (0.60, 50.80), 1.00 m from the mark. Blue broke rule 9."
}

test "why a boat keeps clear when nothing separates them" {
  expect for_duty(sailed(Scene.starting(), "L...", "R...")[0])
    == "Red has to keep clear under rule 6: nothing separates the boats and she was already keeping clear."
}

test "why a boat has mark-room" {
  outside = boat_at(0, mark.y - 850, :ne)
  expect for_duty(under_way(outside, boat_at(-800, mark.y - 450, :ne))).ends_with(
    "rule 3: Blue has mark-room, since she had an inside overlap when Red reached the zone."
  )
  expect for_duty(under_way(outside, boat_at(-800, mark.y - 1_500, :ne)))
    .ends_with("rule 3: Red has mark-room, since she reached the zone first.")
}

test "why a boat has mark-room when both reached the zone together" {
  expect for_duty(opening(boat_at(800, 4_750, :nw), boat_at(450, 4_400, :nw)))
    == "Red has to keep clear under rule 3: Blue has mark-room, since she was inside or ahead when "
      + "they reached the zone together."
}

test "a boat that was first, and inside too, has mark-room for her overlap" {
  because = "Blue has mark-room, since she had an inside overlap when she reached the zone."
  drill = Drill.inside_overlap.setup().scene()
  words = reason(drill, ".... ..l.", ".... ....")
  expect words.starts_with("At second 8") and words.ends_with("Red broke rule 3.")
  expect words.contains(because)

  start = opening(boat_at(1_000, 4_700, :nw), boat_at(600, 4_400, :nw))
  expect for_duty(start).ends_with(because) and start.rights.zone?.first == :blue

  expect for_duty(opening(boat_at(0, 4_101, :ne), boat_at(0, 3_400, :ne)))
    .ends_with("Red has mark-room, since she reached the zone first.")
}

test "mark-room is credited to being first only if there was no inside overlap" {
  var said = Map<(Bool, Bool), Int>()
  for (start, moves) in random_rounds() {
    if start.rights.zone is not none { continue }

    seconds = sail_round(start, moves)
    entry = seconds.first_where(scene => scene.rights.zone is not none) else continue
    for scene in seconds[entry.second - start.second - 1..] {
      zone = scene.rights.zone else break
      if scene.rights.duty.rule is not :mark_room or zone.first is none { continue }

      holder = scene.rights.duty.boat.other()
      (her, other) = (entry.boats.of(holder), entry.boats.of(holder.other()))
      was_inside = her.tack == other.tack and are_overlapped(entry.boats) and her.is_left_of(other)
      expect for_duty(scene).contains("inside overlap") == was_inside
      expect for_duty(scene).contains("zone first") == not was_inside
      said.increment((zone.first == holder, was_inside))
    }
  }

  expect said.size == 3 and said.all((_, count) => count > 50)
}

test "each kind of penalty is explained with its rule and the offender's position" {
  var cited = Set<Int>()
  seconds = random_encounters()
  for at, scene in seconds {
    expect for_duty(scene).contains("rule {scene.rights.duty.rule.number}:")
    for penalty in scene.penalties() {
      text = for_penalty(seconds[at - at % 4..][..4], penalty)
      expect text.ends_with("{name(penalty.boat)} broke rule {penalty.rule.number}.")
      expect text.contains(place(scene.boats.of(penalty.boat).at))
      cited.add(penalty.rule.number)
    }
  }

  expect cited.keys().sorted() == [1, 2, 3, 4, 5, 6, 7, 8, 9]
}
