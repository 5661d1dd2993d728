// Today's server, on the data that earlier ones saved. The stores are in golden/, oldest first.
import server/scenarios { kill, start }
import ../main { with_saved_data }
import ./client { again, ask_for, joined, listed_race, log_in, sail, start_race, steer }

// What the server saved before it tracked protection. Ann, as Red, has sailed two rounds against Bo
// in each of three races: `.... LLle` against `L.r. ....`, `.... LL.e` against `L.r. ....`, and
// `.L.. LLle` against `L... ....`.
const before_protection = embed "../golden/before_protection/"

test "races from before protection keep their reports, and go on with it" with scenarios {
  with_saved_data(before_protection, () => {
    (ann, bo) = (log_in("ann"), log_in("bo"))
    (has_it_back, keeps_clear, fouled) =
      (listed_race(ann, 0), listed_race(ann, 1), listed_race(ann, 2))

    report = ann.get("{fouled}/rounds/2")
    expect report.text_at("penalties.0.reasoning").ends_with(
      "But Blue only gained right of way at second 8, and had to leave Red until second 10 to respond. Blue broke rule 7."
    )
    expect report.int_at("seconds.3.keep_clear.time_to_respond_until") == 10

    until = "now.keep_clear.time_to_respond_until"
    expect ann.get(keeps_clear).int_at(until) == 10
    expect ann.get(has_it_back).json_at(until) == "null"
    expect ann.get("/races").json_at("races.0.{until}") == "null"

    for (path, red) in [(keeps_clear, "e..."), (has_it_back, "....")] {
      earlier = ann.get("{path}/rounds/2").body
      _ = steer(ann, path, 3, red)
      sailed = steer(bo, path, 3, "....")
      expect sailed.json_at("round.penalties.0")
        .starts_with(`{"boat":"red","rule":7,"rule_title":"Time to respond","second":9,`)
      expect ann.get("{path}/rounds/2").body == earlier
    }

    // Leaving ends the race as it stood.
    now = bo.get(fouled).json_at("now")
    expect ann.delete(fouled).status() == 204
    expect bo.get(fouled).json_at("now") == now
  })
}

test "a round from before protection is sailed again with it, and its report stays as it was"
    with scenarios {
  with_saved_data(before_protection, () => {
    (ann, bo) = (log_in("ann"), log_in("bo"))
    first = listed_race(ann, 0)
    (race, report) = (ann.get(first), ann.get("{first}/rounds/2"))
    expect race.json_at("start") == "null" and race.int_at("line_y") == 0
    sail(ann, bo, first, [("....", "....")], first: 3)

    created = ask_for(ann, again(first, 3))
    expect created.json_at("start") == race.json_at("now")
    expect created.json_at("start") != report.json_at("seconds.3")
    path = joined(created, bo)
    sail(ann, bo, path, [("....", "....")], first: 3)
    expect bo.get("{path}/rounds/3").body == bo.get("{first}/rounds/3").body
    expect bo.get("{first}/rounds/2").body == report.body
  })
}

// What the server saved before the umpire kept replays. Ann, as Red, has sailed `.... ....` against
// Bo's `l..e R...`, and has sealed `....` for round 3.
const before_replays = embed "../golden/before_replays/"

test "a race from before replays keeps its ruling on a turn, word for word, and goes on"
    with scenarios {
  with_saved_data(before_replays, () => {
    bo = log_in("bo")
    path = listed_race(bo, 0)
    expect bo.get("{path}/rounds/2")
      .text_at("penalties.0.reasoning")
      .ends_with("she would have been at (-2.45, 4.72), 4.78 m away. Blue broke rule 8.")

    sailed = steer(bo, path, 3, "....")
    expect sailed.int_at("race.rounds_sailed") == 3
    expect sailed.int_at("race.now.boats.blue.penalty_seconds") == 7
  })
}

// What the server saved when rule 8 stopped at the second of the foul. Ann is Red and Bo is Blue,
// and newest first, their races are:
// - `.... RL.. eeee` against `L.R. R..R ..e.`
// - `....` against `...e`, with Bo's `.L..` sealed for round 2
// - `.... ....` against `...e .L..`
const before_later_fouls = embed "../golden/before_later_fouls/"

test "a rule 8 penalty from before later fouls counted keeps its words, and is served"
    with scenarios {
  with_saved_data(before_later_fouls, () => {
    (ann, bo) = (log_in("ann"), log_in("bo"))
    path = listed_race(bo, 2)
    report = bo.get("{path}/rounds/2")
    expect report.int_at("penalties.size") == 1
    expect report.text_at("penalties.0.reasoning")
      == "At second 6 Red was at (-1.38, 7.62) and Blue at (1.74, 5.39), 3.83 m apart. "
        + "Red has to keep clear under rule 2: she is on port tack and Blue is on starboard. "
        + "But Blue turned into her. Had Blue held her heading this round, she would have been at "
        + "(2.51, 6.49), 4.05 m away. Blue broke rule 8."
    expect bo.get(path).int_at("now.boats.blue.penalty_seconds") == 10

    _ = steer(ann, path, 3, "....")
    expect steer(bo, path, 3, "....").int_at("race.now.boats.blue.penalty_seconds") == 6
    expect bo.get("{path}/rounds/2").body == report.body
  })
}

test "a race under way goes on under the new rule 8, and the ruling outlasts a crash"
    with scenarios {
  with_saved_data(before_later_fouls, () => {
    ann = log_in("ann")
    path = listed_race(ann, 1)
    sailed = steer(ann, path, 2, "....")
    expect sailed.int_at("round.penalties.size") == 1
    expect sailed.json_at("round.penalties.0").starts_with(
      `{"boat":"red","rule":2,"rule_title":"On opposite tacks","second":6,`
        + `"positions":{"red":{"x":-138,"y":762},"blue":{"x":174,"y":539}}`
    )
    expect sailed.text_at("round.penalties.0.reasoning")
      .ends_with("they would have fouled anyway at second 7. Red broke rule 2.")

    kill()
    start([])
    expect ann.get("{path}/rounds/2").body == sailed.json_at("round")
  })
}

test "a report shows no time beyond a boat's protection, whenever it was sailed" with scenarios {
  with_saved_data(before_later_fouls, () => {
    (ann, bo) = (log_in("ann"), log_in("bo"))
    earlier = listed_race(ann, 0)
    path = start_race(ann, bo)
    sail(ann, bo, path, [("....", "L.R."), ("RL..", "R..R"), ("eeee", "..e.")])

    until = "keep_clear.time_to_respond_until"
    expect ann.get("{path}/rounds/2").int_at("seconds.3.{until}") == 10
    round = ann.get("{path}/rounds/3")
    expect [0, 1, 2, 3].map(at => round.json_at("seconds.{at}.{until}"))
      == ["null", "10", "null", "null"]
    expect round.json_at("penalties.0")
      .starts_with(`{"boat":"red","rule":7,"rule_title":"Time to respond","second":12,`)
    expect ann.get("{earlier}/rounds/3").body == round.body
  })
}

// What the server saved before the umpire asked who caused a foul, or looked past a round's end.
// Ann is Red and Bo is Blue, and newest first, their races are:
// - `luffing`, with `l...` against `....`, and Ann's `..R.` sealed for round 2
// - `luffing`, with `l... ..R.` against `.... ....`
// - (0, 2000) sw and (-600, 2450) sw, with `R...` against `....`
// - (0, 250) e and (450, 180) se, both rounded, with `....` against `Ll.L`
// - `inside_overlap`, with `.... ..l.` against `.... ....`
// - (190, 4940) wnw and (20, 5340) se, with `....` against `....`
const before_late_turns = embed "../golden/before_late_turns/"

test "reports from before late turns counted keep their rulings, words and times" with scenarios {
  with_saved_data(before_late_turns, () => {
    ann = log_in("ann")
    for (at, round, words) in [
      (2, 1, "at second 3, and had to leave Red until second 6 to respond. Blue broke rule 7."),
      (3, 1, "she would have been at (9.16, -2.86), 5.70 m away. Blue broke rule 8."),
      (4, 2, "she reached the zone first. She has had to since the start. Red broke rule 3."),
    ] {
      report = ann.get("{listed_race(ann, at)}/rounds/{round}")
      expect report.text_at("penalties.0.reasoning").ends_with(words)
    }

    expect ann.get("{listed_race(ann, 1)}/rounds/2")
        .json_at("seconds.3.keep_clear.time_to_respond_until")
      == "null"
    expect ask_for(ann, again(listed_race(ann, 5), 1)).status() == 201
  })
}

test "a race under way has late turns judged from its next round, and not in its last"
    with scenarios {
  with_saved_data(before_late_turns, () => {
    (ann, bo) = (log_in("ann"), log_in("bo"))
    (sealed, sailed) = (listed_race(ann, 0), listed_race(ann, 1))
    until = "keep_clear.time_to_respond_until"
    expect steer(bo, sealed, 2, "....").int_at("race.now.{until}") == 10
    expect bo.get(sailed).json_at("now.{until}") == "null"

    for (path, boat) in [(sealed, "red"), (sailed, "blue")] {
      sail(ann, bo, path, [("....", "....")], first: 3)
      report = bo.get("{path}/rounds/3")
      expect report.text_at("penalties.0.boat") == boat

      copied = joined(ask_for(ann, again(path, 3)), bo)
      sail(ann, bo, copied, [("....", "....")], first: 3)
      expect bo.get("{copied}/rounds/3").body == report.body
    }
  })
}

// What the server saved while its reasoning could misstate a time to respond, and the report that
// it gave of each race's last round. Ann is Red and Bo is Blue, and newest first, their races are:
// - (300, 4700) se and (950, 5300) ese, with `L... ....` against `..e. le..`
// - (0, 2000) sw and (-700, 2000) sw, with `...r ....` against `..l. .r..`
// - (0, 900) ssw and (550, 1050) ssw, with `...l ....` against `.... ....`
// - (0, 2000) nw and (960, 2810) wnw, with `LerR LR.r rLer l.LL` against `...e lLLR r.eR leee`
// - (0, 2000) ne and (-1130, 2810) ene, with `elRl eLRe leer Rree` against `.e.. eR.l LrRe ..LR`
const before_true_times = embed "../golden/before_true_times/"
const reports_before_true_times: Str = embed "../golden/before_true_times.jsonl"

// Reads the last round of one of those races, and expects the report that was given then, with the
// words that are `right` in place of those that were `wrong`. Sailing it again gives the same.
fn expect_saved_report(at: Int, last: (Str, Str), wrong: Str = "", right: Str = "") {
  (ann, bo) = (log_in("ann"), log_in("bo"))
  path = listed_race(ann, at)
  round = ann.get(path).int_at("rounds_sailed")
  given = reports_before_true_times.lines()[at]
  report = ann.get("{path}/rounds/{round}")
  expect given.contains(wrong)
  expect report.body.utf8()
    == if wrong.is_empty() { copy given } else { given.replace(wrong, right) }

  kill()
  start([])
  copied = joined(ask_for(ann, again(path, round)), bo)
  sail(ann, bo, copied, [last], first: round)
  expect ann.get("{copied}/rounds/{round}").body == report.body
}

test "a saved report that rightly says that no time was owed keeps its words" with scenarios {
  with_saved_data(before_true_times, () => expect_saved_report(2, ("....", "....")))
}

test "a saved report no longer gives a time that a late turn had ended" with scenarios {
  with_saved_data(
    before_true_times,
    () => expect_saved_report(
      0,
      ("....", "le.."),
      wrong: "at second 3, and had to leave Red until second 6",
      right: "at second 5, and had to leave Red until second 10",
    ),
  )
}

test "a saved report no longer denies a time that a late turn had given" with scenarios {
  with_saved_data(
    before_true_times,
    () => expect_saved_report(
      1,
      ("....", ".r.."),
      wrong: "She gave right of way away by her own turn at second 4, so she was owed no time.",
      right: "She has had to since second 4, and her time to respond ended at second 6.",
    ),
  )
}

test "a saved report gives the time from a late turn, though another was found after its foul"
    with scenarios {
  with_saved_data(
    before_true_times,
    () => expect_saved_report(
      3,
      ("l.LL", "leee"),
      wrong: "She gave right of way away by her own turn at second 8, so she was owed no time.",
      right: "She has had to since second 8, and her time to respond ended at second 10.",
    ),
  )
}

test "a saved report names the late turn that ended a time, though another was found after its foul"
    with scenarios {
  with_saved_data(
    before_true_times,
    () => expect_saved_report(
      4,
      ("Rree", "..LR"),
      wrong: "She has had to since second 7, and her time to respond ended at second 10.",
      right: "Blue turned in round 2, and that alone left them within 2 seconds of a foul as it ended. "
        + "So her time to respond ended with that round, and so did any protection.",
    ),
  )
}

// What the server saved before the umpire's code was split up. Ann is Red at
// (0, 240) ese and Bo is Blue at (420, 130) se, both rounded, with `....` against `llRL`.
const before_tidying = embed "../golden/before_tidying/"

test "a saved report still says when the race would have ended without a turn" with scenarios {
  with_saved_data(before_tidying, () => {
    ann = log_in("ann")
    expect ann.get("{listed_race(ann, 0)}/rounds/1")
      .text_at("penalties.0.reasoning")
      .ends_with("the race would have ended at second 1, with no foul. Blue broke rule 8.")
  })
}
