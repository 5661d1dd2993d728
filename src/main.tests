// These tests run the real server on a simulated network, disk and clock.
import json
import tasks
import server/access_test { Customer }
import server/request_search
import server/scenarios {
  Call, Reply, TestClient, anonymous, as_user, day, kill, move_clock, start, stored_rows, wait,
}
import server/two_worlds
import ./scenarios/client {
  again, ask_for, joined, log_in, move_call, placed, sail, set_up, sign_up, start_race, steer,
  with_key,
}

pub fn with_server(scenario: fn()) { scenarios.run(main, scenario) }

pub fn with_saved_data(saved: [(Str, [u8])], scenario: fn()) {
  paths = saved.map(((name, _)) => "data/{name}")
  files = List.filled_by(paths.size, at => (paths[at][..], saved[at].1))
  scenarios.run(main, files: files, scenario)
}

test "a race is created once for each idempotency key, even across a crash" with scenarios {
  with_server(() => {
    ann = sign_up("ann").with_header("idempotency-key", "k")
    created = ann.post("/races", `{"boat":"blue"}`)
    expect created.status() == 201 and created.text_at("you") == "blue"

    kill()
    start([])
    expect ann.post("/races", `{"boat":"blue"}`).text_at("id") == created.text_at("id")
  })
}

test "anyone can read the rulebook, and find a rule by its number" with scenarios {
  with_server(() => {
    guide = anonymous().get("/rulebook")
    expect guide.int_at("rules.size") == 11
    for at in 0..11 { expect guide.int_at("rules.{at}.number") == at + 1 }
    expect guide.text_at("rules.6.title") == "Time to respond"
    expect guide.text_at("rules.6.text").contains("even if right of way comes back to her")
    expect guide.text_at("rules.6.text").contains("clear up to the second of the foul")
    expect guide.text_at("rules.6.text").contains("loses right of way twice has two times")
    expect guide.text_at("rules.6.text").contains("neither time to respond nor protection excuses")
    expect guide.text_at("rules.7.text").contains("from her first turn to the end of the round")
    expect guide.text_at("rules.7.text").contains("stops when the race would have ended")
    expect guide.text_at("rules.8.text").contains("The umpire looks once a second.")
    expect guide.json_at("course.mark") == `{"x":0,"y":5000}`
    expect guide.json_at("headings.2") == `{"heading":"ne","top_speed":180}`
  })
}

// The proofs write out these same figures, so together they hold the wording to the umpire.
test "the served rulebook gives the figures that the umpire is proved to apply" with scenarios {
  with_server(() => {
    guide = anonymous().get("/rulebook")
    for (path, words) in [
      ("rules.6.text", "for the first 2 seconds of the next"),
      ("rules.6.text", "imagines that round 2 seconds longer"),
      ("rules.8.text", "within 1.5 m of the mark"),
      ("rules.9.text", "middles come within 4 m."),
      ("rules.9.text", "rules 1 to 6 that applies, unless rule 7 or 8"),
      ("rules.9.text", "is 12 seconds at half power"),
      ("rules.10.text", "nobody finishes in 40 rounds"),
      (
        "sailing.1",
        "A move is 4 helms, one for each second. A point of the compass is 22.5 degrees.",
      ),
      ("sailing.3", "less than 1200 south of the other, and less than 300 to either side"),
      ("sailing.3", "has 75% power"),
      ("starting.1", "x (-5000 to 5000), y (0 to 8000)"),
      ("starting.2", "line_y (0 to 4000,"),
      ("starting.2", "may start in the zone. Rule 3 then gives mark-room at second 0"),
      ("starting.3", "under 400 apart"),
      ("starting.3", "on_mark, if either boat's middle is under 150 from the mark"),
      ("starting.3", "no pair of moves gets both boats through round 1"),
    ] {
      expect guide.text_at(path).contains(words)
    }

    expect guide.json_at("course")
      == `{"wind_from":"n","mark":{"x":0,"y":5000},"zone_radius":900,"line_y":0,"hull_length":300}`
  })
}

test "whoever is given a race's id takes the other boat, and then nobody else can" with scenarios {
  with_server(() => {
    (ann, bo, cy) = (sign_up("ann"), sign_up("bo"), sign_up("cy"))
    created = ann.post("/races", `{"boat":"blue"}`)
    path = "/races/{created.text_at("id")}"
    expect created.text_at("status") == "waiting"
    expect bo.get(path).status() == 404
    expect ann.post("{path}/join", "").text_at("error") == "already_in"

    expect bo.post("{path}/join", "").text_at("you") == "red"
    race = ann.get(path)
    expect race.text_at("status") == "racing"
    expect race.json_at("players") == `{"red":"bo","blue":"ann"}`
    expect race.int_at("line_y") == 0 and race.json_at("start") == "null"
    expect race.int_at("now.boats.red.x") == -900 and race.text_at("now.boats.red.tack") == "port"
    expect race.text_at("now.keep_clear.boat") == "red" and race.int_at("now.keep_clear.rule") == 2

    expect cy.post("{path}/join", "").status() == 404
    expect cy.get(path).status() == 404 and cy.delete(path).status() == 404
  })
}

test "when two people join at once, one gets the boat" with scenarios {
  with_server(() => {
    guests = [sign_up("bo"), sign_up("cy")]
    id = sign_up("ann").post("/races", `{"boat":"red"}`).text_at("id")
    statuses = simulate(
      only: [],
      () => tasks.map_index(2, i => guests[i].post("/races/{id}/join", "").status()),
    )
    expect statuses.sorted() == [200, 404]
  })
}

test "a player's races are listed newest first, in pages" with scenarios {
  with_server(() => {
    (ann, bo) = (sign_up("ann"), sign_up("bo"))
    older = start_race(bo, ann)
    wait(1s)
    newer = ann.post("/races", `{"boat":"red"}`).text_at("id")

    first = ann.get("/races?limit=1")
    expect first.text_at("races.0.id") == newer
    expect older.ends_with(ann.get("/races?from={first.text_at("next")}").text_at("races.0.id"))
    expect bo.get("/races").int_at("races.size") == 1
  })
}

test "a race is kept until both players have left it" with scenarios {
  with_server(() => {
    (ann, bo) = (sign_up("ann"), sign_up("bo"))
    path = start_race(ann, bo)
    for player in [ann, bo] { _ = steer(player, path, 1, "....") }
    expect ann.delete(each(path, "/me")).status() == 204
    wait(1m)
    expect bo.get(path).json_at("players") == `{"red":null,"blue":"bo"}`
    expect bo.get(path).json_at("result") == `{"winner":"blue","by":"retirement"}`
    expect sign_up("cy").post("{path}/join", "").status() == 404

    expect stored_rows("races").size == 1 and stored_rows("rounds").size == 1
    expect bo.delete(path).status() == 204
    expect stored_rows("races").is_empty() and stored_rows("rounds").is_empty()
  })
}

test "a round is sailed once both have moved, and a penalty cites its rule and positions"
    with scenarios {
  with_server(() => {
    (ann, bo) = (sign_up("ann"), sign_up("bo"))
    path = start_race(ann, bo)
    sealed = steer(ann, path, 1, "....")
    expect sealed.json_at("round") == "null" and sealed.text_at("race.your_move.0") == "straight"
    expect bo.get(path).json_at("opponent_has_moved") == "true"
    expect bo.get("{path}/rounds/1").status() == 404
    expect steer(bo, path, 1, "....").int_at("round.penalties.size") == 0

    _ = steer(bo, path, 2, "....")
    sailed = steer(ann, path, 2, "....")
    expect sailed.int_at("race.rounds_sailed") == 2 and sailed.int_at("round.seconds.size") == 4
    expect sailed.int_at("race.now.boats.red.penalty_seconds") == 10
    expect sailed.int_at("round.penalties.size") == 1
    expect sailed.json_at("round.penalties.0").starts_with(
      `{"boat":"red","rule":2,"rule_title":"On opposite tacks","second":6,`
        + `"positions":{"red":{"x":-138,"y":762},"blue":{"x":138,"y":762}},"reasoning":"At second 6`
    )
    expect bo.get("{path}/rounds/2").body == sailed.json_at("round")
  })
}

test "a protected boat keeps her time to respond, and the other is shown none" with scenarios {
  with_server(() => {
    (ann, bo) = (sign_up("ann"), sign_up("bo"))
    path = start_race(ann, bo)
    for at, (red, blue) in [("....", "L.r."), ("LLle", "....")] {
      _ = steer(ann, path, at + 1, red)
      _ = steer(bo, path, at + 1, blue)
    }

    round = bo.get("{path}/rounds/2")
    expect round.int_at("penalties.size") == 1
    expect round.json_at("penalties.0").starts_with(
      `{"boat":"red","rule":7,"rule_title":"Time to respond","second":8,`
        + `"positions":{"red":{"x":-724,"y":790},"blue":{"x":-602,"y":441}}`
    )

    expect round.text_at("seconds.1.keep_clear.boat") == "blue"
    expect round.int_at("seconds.1.keep_clear.time_to_respond_until") == 10
    expect round.text_at("seconds.3.keep_clear.boat") == "red"
    expect round.int_at("seconds.3.keep_clear.rule") == 4
    expect round.json_at("seconds.3.keep_clear.time_to_respond_until") == "null"
    expect ann.get(path).json_at("now") == round.json_at("seconds.3")
  })
}

test "a move is refused unless it's whole, first, and for the round being played" with scenarios {
  with_server(() => {
    (ann, bo) = (sign_up("ann"), sign_up("bo"))
    path = "/races/{ann.post("/races", `{"boat":"red"}`).text_at("id")}"
    expect steer(ann, path, 1, "....").text_at("error") == "not_started"
    _ = bo.post("{path}/join", "")

    for helm in [
      `[]`,
      `["left"]`,
      `["left","left","left","left","left"]`,
      `["left","left","left","fly"]`,
    ] {
      expect ann.put("{path}/rounds/1/move", "\{\"helm\":{helm}}").status() == 400
    }

    for round in [-1, 0, 2] {
      expect steer(ann, path, round, "....").text_at("error") == "wrong_round"
    }

    for _ in 0..2 {
      expect steer(ann, path, 1, "...l").json_at("round") == "null"
    }

    expect steer(ann, path, 1, "....").text_at("error") == "already_moved"

    // A late repeat gets the round, and isn't taken for the next move.
    expect steer(bo, path, 1, "....").text_at("round.moves.red.3") == "left"
    repeat = steer(ann, path, 1, "...l")
    expect repeat.int_at("round.round") == 1 and repeat.json_at("race.your_move") == "null"
    expect steer(ann, path, 1, "....").text_at("error") == "wrong_round"
  })
}

test "repeating a move stores nothing, whatever idempotency key it comes with" with scenarios {
  with_server(() => {
    (ann, bo) = (sign_up("ann"), sign_up("bo"))
    path = start_race(ann, bo)
    for player in [ann, bo] { _ = steer(player, path, 1, "....") }
    for key in ["a", "b", "b"] {
      expect steer(with_key(ann, key), path, 1, "....").int_at("round.round") == 1
    }

    expect stored_rows("kit_keys_used").size == 0
  })
}

test "a member can use keys for all 500 races in a day, but can't make the server keep over 2,000"
    with scenarios {
  set_time_limit(2m)
  with_server(() => {
    (ann, bo) = (sign_up("ann"), sign_up("bo"))
    for n in 0..500 {
      path = start_race(with_key(ann, "create{n}"), bo)
      expect steer(with_key(ann, "move{n}"), path, 1, "....").status() == 200
      expect with_key(ann, "retire{n}").post("{path}/retire", "").status() == 200
      expect with_key(ann, "delete{n}").delete(path).status() == 204
      expect bo.delete(path).status() == 204
    }

    statuses =
      List.filled_by(500, n => with_key(ann, "more{n}").post("/races", `{"boat":"red"}`).status())
    expect stored_rows("kit_keys_used").size == 2_000 and statuses.all(status => status == 201)

    path = "/races/{ann.get("/races").text_at("races.0.id")}"
    expect with_key(ann, "too many").delete(path).status() == 429

    // That stops nobody else, and no move.
    expect with_key(bo, "join").post("{path}/join", "").status() == 200
    expect steer(with_key(ann, "move"), path, 1, "....").status() == 200
    wait(day + 1h)
    expect with_key(ann, "too many").delete(path).status() == 204
  })
}

test "a whole race, in which Red ducks, rounds first and wins" with scenarios {
  with_server(() => {
    (ann, bo) = (sign_up("ann"), sign_up("bo"))
    path = start_race(ann, bo)
    red = "..R. ..L. .... .... .... .... ..LL .... .... .... .... ..L. LL.. .... .... .... .... .... .... ....".words()
      .list()
    blue = ".... .... .... .... .... RR.. .... .... eeee eeee .... .... .... LL.. L..L ..L. .... .... .... ....".words()
      .list()
    for at in 0..red.size {
      expect steer(ann, path, at + 1, red[at]).status() == 200
      expect steer(bo, path, at + 1, blue[at]).int_at("round.penalties.size") == 0
    }

    expect bo.get(path).json_at("result") == `{"winner":"red","by":"finished"}`
    expect bo.get("{path}/rounds/12").json_at("seconds.0")
      == `{"second":45,"boats":{"red":{"x":529,"y":5059,"heading":"nw","speed":179,`
        + `"tack":"starboard","is_tacking":false,"is_in_zone":true,"is_in_shadow":false,`
        + `"has_rounded":false,"penalty_seconds":0},"blue":{"x":314,"y":4584,"heading":"ne",`
        + `"speed":174,"tack":"port","is_tacking":false,"is_in_zone":true,"is_in_shadow":true,`
        + `"has_rounded":false,"penalty_seconds":0}},"distance":521,"are_overlapped":false,`
        + `"zone":{"first":"blue","mark_room":"blue"},"keep_clear":{"boat":"blue","rule":2,`
        + `"reasoning":"Blue has to keep clear under rule 2: she is on port tack and Red is on `
        + `starboard.","time_to_respond_until":null}}`
    expect steer(bo, path, red.size + 1, "....").text_at("error") == "race_over"
  })
}

test "a race from a set-up shows its start and its line, and finishes there" with scenarios {
  with_server(() => {
    (ann, bo) = (sign_up("ann"), sign_up("bo"))
    red = placed(-1_000, 4_000, "s", `,"tack":"port","has_rounded":true`)
    blue = placed(1_000, 4_000, "s", `,"tack":"starboard"`)
    created = ask_for(ann, set_up(red, blue, `,"line_y":3500`))
    expect created.json_at("start") == created.json_at("now") and created.int_at("line_y") == 3_500
    expect created.json_at("start.boats.red")
      == `{"x":-1000,"y":4000,"heading":"s","speed":180,"tack":"port","is_tacking":false,`
        + `"is_in_zone":false,"is_in_shadow":false,"has_rounded":true,"penalty_seconds":0}`

    path = joined(created, bo)
    _ = steer(ann, path, 1, "....")
    sailed = steer(bo, path, 1, "....")
    expect sailed.int_at("round.seconds.size") == 3
    expect sailed.int_at("race.now.boats.red.y") == 3_460
    expect sailed.int_at("race.now.boats.blue.y") == 3_460
    expect sailed.json_at("race.result") == `{"winner":"red","by":"finished"}`
    expect bo.get("/races").json_at("races.0.start") == created.json_at("start")
  })
}

test "a set-up with a flaw is refused with what to change, and creates nothing" with scenarios {
  with_server(() => {
    ann = sign_up("ann")
    (port, far) = (placed(0, 1_000, "ne"), placed(2_000, 1_000, "nw"))
    for (red, blue, code, advice) in [
      (port, placed(399, 1_000, "nw"), "too_close", "at least 400 cm apart"),
      (port, placed(550, 1_000, "nw"), "no_escape", "further apart"),
      (placed(149, 5_000, "e"), far, "on_mark", "at least 150 cm from it"),
      (placed(100, 5_000, "e"), placed(400, 5_000, "nw"), "too_close", "at least 400 cm apart"),
      (placed(110, 4_890, "nw"), port, "no_escape", "further from the mark"),
      (placed(0, 0, "ne", `,"has_rounded":true`), far, "already_finished", "north of line_y"),
      (port, placed(0, 400, "s", `,"tack":"port"`), "no_right_of_way", "heading or tack"),
      (
        placed(-400, 5_600, "ne"),
        placed(-400, 5_000, "s", `,"tack":"port"`),
        "no_right_of_way",
        "heading or tack",
      ),
    ] {
      refused = ask_for(ann, set_up(red, blue))
      expect refused.status() == 409 and refused.text_at("error") == code
      expect refused.text_at("message").contains(advice)
    }

    expect stored_rows("races").is_empty()
    expect ask_for(ann, set_up(port, placed(575, 1_000, "nw"))).status() == 201
    expect ask_for(ann, set_up(placed(0, 4_100, "ne"), far)).status() == 201
    expect ask_for(ann, set_up(placed(150, 5_000, "e"), far)).status() == 201
  })
}

test "a set-up in which someone must be penalized is refused, in either color" with scenarios {
  with_server(() => {
    ann = sign_up("ann")
    for (one, other) in [
      (placed(190, 4_940, "wnw"), placed(20, 5_340, "se")),
      (placed(-170, 4_970, "e"), placed(-410, 4_630, "ene")),
    ] {
      for refused in [ask_for(ann, set_up(one, other)), ask_for(ann, set_up(other, one))] {
        expect refused.status() == 409 and refused.text_at("error") == "no_escape"
        expect refused.text_at("message").contains("further from each other or from the mark")
      }
    }

    expect stored_rows("races").is_empty()
  })
}

test "a set-up that's malformed or out of range gets 400, and one at the limits doesn't"
    with scenarios {
  with_server(() => {
    ann = sign_up("ann")
    far = placed(2_000, 1_000, "nw")
    for bad in [
      placed(0, 0, "n"),
      placed(0, 0, "nne"),
      placed(0, 0, "nnw"),
      placed(0, 0, "s"),
      placed(0, 0, "ne", `,"tack":"starboard"`),
      placed(0, 0, "ssw", `,"tack":"port"`),
      placed(0, 0, "ne", `,"speed":181`),
      placed(0, 0, "ne", `,"speed":-1`),
      placed(0, 0, "ne", `,"is_tacking":true`),
      placed(5_001, 0, "ne"),
      placed(-5_001, 0, "ne"),
      placed(0, -1, "ne"),
      placed(0, 8_001, "ne"),
      `{"x":0,"heading":"ne"}`,
    ] {
      expect ask_for(ann, set_up(bad, far)).status() == 400
      expect ask_for(ann, set_up(far, bad)).status() == 400
    }

    for line in [`,"line_y":4001`, `,"line_y":-1`] {
      expect ask_for(ann, set_up(placed(0, 0, "ne"), far, line)).status() == 400
    }

    expect ask_for(ann, "\"setup\":\{\"red\":{far}}").status() == 400
    expect ann.get("/races").int_at("races.size") == 0

    red = placed(-5_000, 0, "ne", `,"speed":180,"tack":"port"`)
    blue = placed(5_000, 8_000, "w", `,"speed":0`)
    expect ask_for(ann, set_up(red, blue, `,"line_y":4000`)).int_at("now.boats.blue.speed") == 0
  })
}

test "a drill starts where the rulebook says, and keeps its start as it's sailed" with scenarios {
  with_server(() => {
    (ann, bo) = (sign_up("ann"), sign_up("bo"))
    created = ask_for(ann, `"drill":"inside_overlap"`)
    expect created.json_at("start") == created.json_at("now") and created.int_at("line_y") == 3_500
    expect created.int_at("start.second") == 0 and created.int_at("start.distance") == 500
    expect created.json_at("start.keep_clear").starts_with(`{"boat":"red","rule":4,`)
    expect created.json_at("start.keep_clear.time_to_respond_until") == "null"

    path = joined(created, bo)
    sail(ann, bo, path, [("....", "...."), ("..l.", "....")])
    expect bo.get("{path}/rounds/2")
      .json_at("penalties.0")
      .starts_with(
        `{"boat":"red","rule":3,"rule_title":"Room at the mark","second":8,`
          + `"positions":{"red":{"x":772,"y":5013},"blue":{"x":484,"y":4816}}`
      )
    expect bo.get(path).json_at("start") == created.json_at("start")
  })
}

test "the rulebook lists the drills in order, each with a set-up that gives the same race"
    with scenarios {
  with_server(() => {
    (ann, bo, guide) = (sign_up("ann"), sign_up("bo"), anonymous().get("/rulebook"))
    expect guide.int_at("drills.size") == 4
    for at, (name, line_y, has_rounded) in [
      ("port_at_the_mark", 3_500, "false"),
      ("inside_overlap", 3_500, "false"),
      ("luffing", 0, "true"),
      ("overtaking", 0, "true"),
    ] {
      expect guide.text_at("drills.{at}.name") == name
      expect guide.text_at("drills.{at}.purpose").ends_with(".")

      named = joined(ask_for(ann, "\"drill\":\"{name}\""), bo)
      sent = joined(ask_for(ann, `"setup":` + guide.json_at("drills.{at}.setup")), bo)
      for path in [named, sent] {
        sail(ann, bo, path, [("....", "...."), ("..l.", "....")])
        race = bo.get(path)
        expect race.int_at("line_y") == line_y
        for boat in ["red", "blue"] {
          expect race.json_at("start.boats.{boat}.has_rounded") == has_rounded
        }
      }

      for round in 1..=2 {
        expect bo.get("{named}/rounds/{round}").body == bo.get("{sent}/rounds/{round}").body
      }
    }
  })
}

test "an unknown drill, half of an `again`, or more than one way to start, gets 400"
    with scenarios {
  with_server(() => {
    ann = sign_up("ann")
    (drill, setup) = (`"drill":"luffing"`, set_up(placed(0, 0, "ne"), placed(2_000, 0, "nw")))
    copied = again("/races/none", 1)
    for bad in [
      `"drill":"nope"`,
      `"drill":1`,
      `"again":{"race":"none"}`,
      `"again":{"round":1}`,
      "{drill},{setup}",
      "{drill},{copied}",
      "{setup},{copied}",
    ] {
      expect ask_for(ann, bad).status() == 400
    }

    expect ann.get("/races").int_at("races.size") == 0
  })
}

test "a round is sailed again from where it began, in either boat and against anyone"
    with scenarios {
  with_server(() => {
    (ann, bo, cy) = (sign_up("ann"), sign_up("bo"), sign_up("cy"))
    first = start_race(ann, bo)
    sail(ann, bo, first, [("....", ".RLl"), ("....", "....")])
    (race, report) = (bo.get(first), bo.get("{first}/rounds/2"))
    expect report.json_at("penalties.0")
      .starts_with(`{"boat":"blue","rule":7,"rule_title":"Time to respond","second":6,`)

    created = ask_for(bo, again(first, 2))
    expect created.text_at("you") == "red" and created.int_at("rounds_sailed") == 1
    expect created.json_at("now") == bo.get("{first}/rounds/1").json_at("seconds.3")
    expect created.json_at("start") == created.json_at("now") and created.int_at("now.second") == 4
    expect created.json_at("now.boats.red").starts_with(`{"x":-392,"y":508,`)
    expect created.json_at("now.boats.blue").starts_with(`{"x":520,"y":377,`)
    expect created.text_at("now.keep_clear.boat") == "red"
    expect created.int_at("now.keep_clear.time_to_respond_until") == 6

    path = joined(created, cy)
    expect ann.get(path).status() == 404 and cy.get(first).status() == 404
    expect cy.get(path).json_at("players") == `{"red":"bo","blue":"cy"}`
    expect not cy.get(path).contains(race.text_at("id"))
    expect cy.get("{path}/rounds/1").status() == 404
    refused = steer(bo, path, 1, "....")
    expect refused.status() == 409 and refused.text_at("error") == "wrong_round"
    sail(bo, cy, path, [("....", "....")], first: 2)
    expect cy.get("{path}/rounds/2").body == report.body

    other = joined(ask_for(bo, again(first, 2)), cy)
    sail(bo, cy, other, [("eeee", "....")], first: 2)
    expect cy.get("{other}/rounds/2")
      .json_at("penalties.0")
      .starts_with(`{"boat":"red","rule":2,"rule_title":"On opposite tacks","second":7,`)
    expect bo.get(first).body == race.body and bo.get("{first}/rounds/2").body == report.body
  })
}

test "what a late turn does to the time to respond is shown, and outlasts a restart and `again`"
    with scenarios {
  with_server(() => {
    (ann, bo) = (sign_up("ann"), sign_up("bo"))
    rows: List<(Str, List<(Str, Str)>, Str, Str)> = [
      (`"drill":"luffing"`, [("l...", "...."), ("..R.", "....")], "10", `{"boat":"red","rule":7,`),
      (`"drill":null`, [("....", "...R"), ("...R", "....")], "10", `{"boat":"red","rule":7,`),
      (
        `"setup":{"red":{"x":0,"y":2000,"heading":"sse"},"blue":{"x":600,"y":2200,"heading":"se"}}`,
        [("L...", "....")],
        "null",
        `{"boat":"red","rule":5,`,
      ),
    ]
    for (begin, scripts, until, penalty) in rows {
      (first, next) = (joined(ask_for(ann, begin), bo), scripts.size + 1)
      sail(ann, bo, first, scripts)
      race = bo.get(first)
      expect race.json_at("now.keep_clear.time_to_respond_until") == until
      expect race.json_at("now") == bo.get("{first}/rounds/{scripts.size}").json_at("seconds.3")

      sail(ann, bo, first, [("....", "....")], first: next)
      report = bo.get("{first}/rounds/{next}")
      expect report.json_at("penalties.0").starts_with(penalty)

      kill()
      start([])
      path = joined(ask_for(ann, again(first, next)), bo)
      expect bo.get(path).json_at("start") == race.json_at("now")
      sail(ann, bo, path, [("....", "....")], first: next)
      expect bo.get("{path}/rounds/{next}").body == report.body
    }
  })
}

test "a set-up in the zone shows its mark-room, which round 1 keeps when it's sailed again"
    with scenarios {
  with_server(() => {
    (ann, bo) = (sign_up("ann"), sign_up("bo"))
    created = ask_for(ann, set_up(placed(800, 4_750, "nw"), placed(450, 4_400, "nw")))
    expect created.json_at("start") == created.json_at("now")
      and created.int_at("start.second") == 0
    expect created.json_at("start.zone") == `{"first":null,"mark_room":"blue"}`
    expect created.json_at("start.keep_clear").starts_with(`{"boat":"red","rule":3,`)
    expect created.json_at("start.keep_clear.time_to_respond_until") == "null"

    first = joined(created, bo)
    sail(ann, bo, first, [(".l..", "....")])
    report = bo.get("{first}/rounds/1")
    expect report.int_at("penalties.size") == 2
    expect report.json_at("penalties.0").starts_with(
      `{"boat":"red","rule":3,"rule_title":"Room at the mark","second":3,`
        + `"positions":{"red":{"x":307,"y":5028},"blue":{"x":86,"y":4764}}`
    )
    expect report.json_at("penalties.1")
      .starts_with(`{"boat":"blue","rule":9,"rule_title":"Touching the mark","second":4,`)

    kill()
    start([])
    path = joined(ask_for(ann, again(first, 1)), bo)
    expect bo.get(path).json_at("start") == created.json_at("start")
    sail(ann, bo, path, [(".l..", "....")])
    expect bo.get("{path}/rounds/1").body == report.body
  })
}

test "a boat that starts alone in the zone is first, and still is when round 1 is sailed again"
    with scenarios {
  with_server(() => {
    (ann, bo) = (sign_up("ann"), sign_up("bo"))
    created =
      ask_for(ann, set_up(placed(-400, 6_000, "ne"), placed(-400, 5_400, "s", `,"tack":"port"`)))
    expect created.json_at("start.zone") == `{"first":"blue","mark_room":"blue"}`
    expect created.json_at("start.keep_clear").starts_with(`{"boat":"red","rule":3,`)

    first = joined(created, bo)
    sail(ann, bo, first, [("....", "....")])
    expect ask_for(bo, again(first, 1)).json_at("start") == created.json_at("start")
  })
}

test "only a round whose report the host can read is sailed again, however close the boats were"
    with scenarios {
  with_server(() => {
    (ann, bo, cy) = (sign_up("ann"), sign_up("bo"), sign_up("cy"))
    first = start_race(ann, bo)
    sail(ann, bo, first, [("....", "...."); 3])
    _ = steer(bo, first, 4, "....")

    for round in [Int.min_value(), 0, 4, Int.max_value()] {
      expect ask_for(ann, again(first, round)).status() == 404
    }

    (hidden, missing) = (ask_for(cy, again(first, 3)), ask_for(cy, again("/races/none", 3)))
    expect hidden.status() == 404 and missing.status() == 404 and hidden.body == missing.body
    expect ask_for(cy, again("x".repeat(60_000), 3)).body == missing.body
    expect stored_rows("races").size == 1

    created = ask_for(ann, again(first, 3))
    expect created.status() == 201 and created.int_at("now.second") == 8
    expect created.json_at("now.boats.red").starts_with(`{"x":36,"y":936,`)
    expect created.json_at("now.boats.blue").starts_with(`{"x":-116,"y":1016,`)
    expect created.int_at("now.boats.red.penalty_seconds") == 10
    expect created.json_at("opponent_has_moved") == "false"
    expect ask_for(ann, again(first, 1)).json_at("start")
      == ann.post("/races", `{"boat":"red"}`).json_at("now")

    expect ann.delete(first).status() == 204
    expect ask_for(ann, again(first, 3)).body == missing.body
    expect ask_for(bo, again(first, 3)).status() == 201
  })
}

test "a copy outlasts its first race and a restart, and only its own rounds are sailed again"
    with scenarios {
  with_server(() => {
    (ann, bo) = (sign_up("ann"), sign_up("bo"))
    first = start_race(ann, bo)
    sail(ann, bo, first, [("....", "...."); 3])
    (report, created) = (ann.get("{first}/rounds/3"), ask_for(ann, again(first, 3)))
    path = joined(created, bo)
    for player in [ann, bo] { expect player.delete(first).status() == 204 }

    kill()
    start([])
    expect bo.get(path).json_at("start") == created.json_at("start")
    expect ask_for(bo, again(path, 3)).status() == 404
    sail(ann, bo, path, [("....", "....")], first: 3)
    expect bo.get("{path}/rounds/3").body == report.body
    expect ask_for(bo, again(path, 3)).json_at("start") == created.json_at("start")
    expect ask_for(bo, again(path, 2)).status() == 404
  })
}

test "when a race is deleted as it's copied, the copy is whole or isn't made" with scenarios {
  with_server(() => {
    (ann, bo) = (sign_up("ann"), sign_up("bo"))
    first = start_race(ann, bo)
    sail(ann, bo, first, [("....", "...."); 2])
    position = ann.get("{first}/rounds/1").json_at("seconds.3")
    calls = [
      ann.new_request("POST", "/races", `{"boat":"red",` + again(first, 2) + "}"),
      ann.new_request("DELETE", first, ""),
      bo.new_request("DELETE", first, ""),
    ]
    statuses = simulate(only: [], () => tasks.map_index(3, i => calls[i].send().status()))
    expect statuses[1..] == [204, 204] and stored_rows("rounds").is_empty()
    if statuses[0] == 201 {
      expect ann.get("/races").json_at("races.0.start") == position
    } else {
      expect statuses[0] == 404 and stored_rows("races").is_empty()
    }
  })
}

test "retiring gives the race to the other boat, for good" with scenarios {
  with_server(() => {
    (ann, bo) = (sign_up("ann"), sign_up("bo"))
    path = start_race(ann, bo)
    _ = steer(ann, path, 1, "....")
    expect bo.post("{path}/retire", "").text_at("status") == "over"
    expect ann.post("{path}/retire", "").text_at("error") == "race_over"
    expect steer(bo, path, 1, "....").text_at("error") == "race_over"

    expect ann.delete(path).status() == 204
    expect bo.get(path).json_at("result") == `{"winner":"red","by":"retirement"}`
  })
}

test "a player who has waited a week for a move may claim the race" with scenarios {
  with_server(() => {
    (ann, bo) = (sign_up("ann"), sign_up("bo"))
    path = start_race(ann, bo)
    wait(day)
    _ = steer(ann, path, 1, "....")
    expect bo.get(path).is_time_near("claimable_at", day * 7)

    wait(day * 7 - 1m)
    expect ann.post("{path}/claim", "").text_at("error") == "not_overdue"
    wait(1m)
    expect bo.post("{path}/claim", "").text_at("error") == "not_overdue"
    expect ann.post("{path}/claim", "").json_at("result") == `{"winner":"red","by":"no_move"}`
  })
}

test "when a late move and a claim arrive together, only one counts" with scenarios {
  with_server(() => {
    (ann, bo) = (sign_up("ann"), sign_up("bo"))
    path = start_race(ann, bo)
    _ = steer(ann, path, 1, "....")
    move_clock(day * 8)

    calls = [ann.new_request("POST", "{path}/claim", ""), move_call(bo, path, 1, "....")]
    statuses = simulate(only: [], () => tasks.map_index(2, i => calls[i].send().status()))
    expect statuses.sorted() == [200, 409]
    expect ann.get(path).text_at("status") == if statuses[0] == 200 { "over" } else { "racing" }
  })
}

test "swapping names and the order of moves changes no report" with scenarios {
  with_server(() => {
    (ann, bo) = (sign_up("ann"), sign_up("bo"))
    (one, other) = (start_race(ann, bo), start_race(bo, ann))
    for at, (red, blue) in [("..R.", "...."), ("....", "L..."), ("LL..", "RR..")] {
      _ = steer(ann, one, at + 1, red)
      red_first = steer(bo, one, at + 1, blue)
      _ = steer(ann, other, at + 1, blue)
      expect steer(bo, other, at + 1, red).json_at("round") == red_first.json_at("round")
    }

    expect ann.get("{one}/rounds/2").int_at("penalties.0.rule") == 8
  })
}

test "Bo can't tell which move Ann has sealed, unless he moves" with scenarios {
  set_time_limit(2m)
  two_worlds.run(
    with_server,
    worlds => {
      (ann, bo) = (sign_up("ann"), sign_up("bo"))
      path = start_race(ann, bo)
      _ = worlds.secretly_either(
        owner: ann,
        outsiders: [bo, anonymous()],
        () => steer(ann, path, 1, "LL.."),
        () => steer(ann, path, 1, "..R."),
      )
      expect bo.post("{path}/claim", "").status() == 409
      worlds.also_get(["{path}/rounds/1"])
    },
    except: ["PUT /races/:id/rounds/:number/move"],
  )
}

// The proofs leave out the list's order and cursor, and the handlers.
test "Cy can't tell that Ann and Bo are racing" with scenarios {
  set_time_limit(2m)
  two_worlds.run(with_server, worlds => {
    (ann, bo, cy) = (sign_up("ann"), sign_up("bo"), sign_up("cy"))

    // Cy has a race that can be claimed, so that the test finds a way to call that route.
    _ = steer(cy, start_race(cy, bo), 1, "....")
    move_clock(day * 7)
    _ = worlds.secretly(owner: ann, outsiders: [cy, anonymous()], () => {
      path = start_race(ann, bo)
      for player in [ann, bo] { _ = steer(player, path, 1, "LL..") }
      steer(ann, path, 2, "..R.")
    })

    wait(1s)
    _ = start_race(cy, bo)
    worlds.also_get(["/races?limit=1"])
  })
}

test "when both move at once, and one of them twice, her accepted move is the one that's sailed"
    with scenarios {
  with_server(() => {
    (ann, bo) = (sign_up("ann"), sign_up("bo"))
    path = start_race(ann, bo)
    calls = [
      move_call(ann, path, 1, "l..."),
      move_call(ann, path, 1, "r..."),
      move_call(bo, path, 1, "e..."),
    ]
    statuses = simulate(only: [], () => tasks.map_index(3, i => calls[i].send().status()))
    expect statuses[..2].sorted() == [200, 409] and statuses[2] == 200

    round = bo.get("{path}/rounds/1")
    expect round.text_at("moves.red.0") == if statuses[0] == 200 { "left" } else { "right" }
    expect round.text_at("moves.blue.0") == "ease"
    expect bo.get(path).json_at("opponent_has_moved") == "false"
  })
}

// This runs many times, with a crash, a power loss or a bad disk at each write in turn.
test "whatever fails as both move at once, no move is lost and the round is sailed once"
    with scenarios {
  with_server(() => {
    (players, scripts) = ([sign_up("ann"), sign_up("bo")], ["l...", "r..."])
    path = start_race(players[0], players[1])
    replies = simulate(() => tasks.map_index(2, i => steer(players[i], path, 1, scripts[i])))

    // A player who got no answer sends the move again.
    for i, reply in replies {
      if reply.end is not :status(200) {
        expect steer(players[i], path, 1, scripts[i]).status() == 200
      }
    }

    race = players[0].get(path)
    expect race.int_at("now.second") == 4 and race.json_at("your_move") == "null"
    expect race.json_at("opponent_has_moved") == "false"
    round = players[0].get("{path}/rounds/1")
    expect round.text_at("moves.red.0") == "left" and round.text_at("moves.blue.0") == "right"
  })
}

// A customer is two players who are racing each other, and have another race that can be claimed.
fn set_up_customer(name: Str) -> Customer {
  (earlier, rival) = (sign_up(name), sign_up("{name}-rival"))
  _ = steer(earlier, start_race(earlier, rival), 1, "....")
  move_clock(day * 7)

  // An old session needs its password for this, which the test can't make up.
  _ = sign_up("{name}-gone")
    .call("DELETE", "/me", json.object().put("password", "{name}-gone password").finish())

  (owner, spare) = (log_in(name), log_in(name))
  path = start_race(owner, rival)
  for at, script in ["....", "llll", "rrrr", "LLLL", "RRRR", "eeee"] {
    _ = steer(if at % 2 == 0 { owner } else { rival }, path, at / 2 + 1, script)
  }

  more = `,"speed":90,"tack":"port","has_rounded":true`
  _ = ask_for(
    owner,
    set_up(placed(0, 1_000, "ne", more), placed(3_000, 1_000, "e", more), `,"line_y":500`),
  )
  _ = ask_for(owner, again(path, 2))
  _ = ask_for(owner, `"drill":"luffing"`)
  Customer { people: [owner, rival], leavers: [(spare, spare.new_request("POST", "/logout", ""))] }
}

test "each route keeps customers apart" with scenarios {
  set_time_limit(5m)

  // A race that's waiting is meant to be open to whoever has its id, and the rulebook is public.
  access_test.run(with_server, set_up_customer, [
    :shared_input("POST /races/:id/join", "id"),
    :shared("/rulebook"),
  ])
}

// This sends thousands of generated requests, and fails if one breaks a rule in state.stet, causes
// a panic or gets a 500.
test "no sequence of requests breaks a rule" (seed: request_search.Seed) with scenarios {
  set_time_limit(5m)
  request_search.run(with_server, seed, set_up_customer)
}

test "an old session needs the password to delete the account" with scenarios {
  with_server(() => {
    ann = sign_up("ann")
    wait(day)
    expect ann.delete("/me").status() == 403
    expect ann.call("DELETE", "/me", `{"password":"ann password"}`).status() == 204
  })
}
