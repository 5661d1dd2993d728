// Races that start from a set-up or a drill.
import server/scenarios { anonymous, kill, start, stored_rows }
import ../main { with_server }
import ./client { again, ask_for, joined, placed, sail, set_up, sign_up, steer }

test "a race from a set-up shows its start and its line, and finishes there" with scenarios {
  with_server(() => {
    (ann, bo) = (sign_up("ann"), sign_up("bo"))
    red = placed(-1_000, 4_000, "s", `,"tack":"port","has_rounded":true`)
    blue = placed(1_000, 4_000, "s", `,"tack":"starboard"`)
    created = ask_for(ann, set_up(red, blue, `,"line_y":3500`))
    expect created.json_at("start") == created.json_at("now") and created.int_at("line_y") == 3_500
    expect created.json_at("start.boats.red")
      == `{"x":-1000,"y":4000,"heading":"s","speed":180,"tack":"port","is_tacking":false,`
        + `"is_in_zone":false,"is_in_shadow":false,"has_rounded":true,"penalty_seconds":0}`

    path = joined(created, bo)
    _ = steer(ann, path, 1, "....")
    sailed = steer(bo, path, 1, "....")
    expect sailed.int_at("round.seconds.size") == 3
    expect sailed.int_at("race.now.boats.red.y") == 3_460
    expect sailed.int_at("race.now.boats.blue.y") == 3_460
    expect sailed.json_at("race.result") == `{"winner":"red","by":"finished"}`
    expect bo.get("/races").json_at("races.0.start") == created.json_at("start")
  })
}

test "a set-up in the zone shows its mark-room, which round 1 keeps when it's sailed again"
    with scenarios {
  with_server(() => {
    (ann, bo) = (sign_up("ann"), sign_up("bo"))
    created = ask_for(ann, set_up(placed(800, 4_750, "nw"), placed(450, 4_400, "nw")))
    expect created.json_at("start") == created.json_at("now")
      and created.int_at("start.second") == 0
    expect created.json_at("start.zone") == `{"first":null,"mark_room":"blue"}`
    expect created.json_at("start.keep_clear").starts_with(`{"boat":"red","rule":3,`)
    expect created.json_at("start.keep_clear.time_to_respond_until") == "null"

    first = joined(created, bo)
    sail(ann, bo, first, [(".l..", "....")])
    report = bo.get("{first}/rounds/1")
    expect report.int_at("penalties.size") == 2
    expect report.json_at("penalties.0").starts_with(
      `{"boat":"red","rule":3,"rule_title":"Room at the mark","second":3,`
        + `"positions":{"red":{"x":307,"y":5028},"blue":{"x":86,"y":4764}}`
    )
    expect report.json_at("penalties.1")
      .starts_with(`{"boat":"blue","rule":9,"rule_title":"Touching the mark","second":4,`)

    kill()
    start([])
    path = joined(ask_for(ann, again(first, 1)), bo)
    expect bo.get(path).json_at("start") == created.json_at("start")
    sail(ann, bo, path, [(".l..", "....")])
    expect bo.get("{path}/rounds/1").body == report.body
  })
}

test "a boat that starts alone in the zone is first, and still is when round 1 is sailed again"
    with scenarios {
  with_server(() => {
    (ann, bo) = (sign_up("ann"), sign_up("bo"))
    created =
      ask_for(ann, set_up(placed(-400, 6_000, "ne"), placed(-400, 5_400, "s", `,"tack":"port"`)))
    expect created.json_at("start.zone") == `{"first":"blue","mark_room":"blue"}`
    expect created.json_at("start.keep_clear").starts_with(`{"boat":"red","rule":3,`)

    first = joined(created, bo)
    sail(ann, bo, first, [("....", "....")])
    expect ask_for(bo, again(first, 1)).json_at("start") == created.json_at("start")
  })
}

test "a set-up with a flaw is refused with what to change, and creates nothing" with scenarios {
  with_server(() => {
    ann = sign_up("ann")
    (port, far) = (placed(0, 1_000, "ne"), placed(2_000, 1_000, "nw"))
    for (red, blue, code, advice) in [
      (port, placed(399, 1_000, "nw"), "too_close", "at least 400 cm apart"),
      (port, placed(550, 1_000, "nw"), "no_escape", "further apart"),
      (placed(149, 5_000, "e"), far, "on_mark", "at least 150 cm from it"),
      (placed(100, 5_000, "e"), placed(400, 5_000, "nw"), "too_close", "at least 400 cm apart"),
      (placed(110, 4_890, "nw"), port, "no_escape", "further from the mark"),
      (placed(0, 0, "ne", `,"has_rounded":true`), far, "already_finished", "north of line_y"),
      (port, placed(0, 400, "s", `,"tack":"port"`), "no_right_of_way", "heading or tack"),
      (
        placed(-400, 5_600, "ne"),
        placed(-400, 5_000, "s", `,"tack":"port"`),
        "no_right_of_way",
        "heading or tack",
      ),
    ] {
      refused = ask_for(ann, set_up(red, blue))
      expect refused.status() == 409 and refused.text_at("error") == code
      expect refused.text_at("message").contains(advice)
    }

    expect stored_rows("races").is_empty()
    expect ask_for(ann, set_up(port, placed(575, 1_000, "nw"))).status() == 201
    expect ask_for(ann, set_up(placed(0, 4_100, "ne"), far)).status() == 201
    expect ask_for(ann, set_up(placed(150, 5_000, "e"), far)).status() == 201
  })
}

test "a set-up in which someone must be penalized is refused, in either color" with scenarios {
  with_server(() => {
    ann = sign_up("ann")
    for (one, other) in [
      (placed(190, 4_940, "wnw"), placed(20, 5_340, "se")),
      (placed(-170, 4_970, "e"), placed(-410, 4_630, "ene")),
    ] {
      for refused in [ask_for(ann, set_up(one, other)), ask_for(ann, set_up(other, one))] {
        expect refused.status() == 409 and refused.text_at("error") == "no_escape"
        expect refused.text_at("message").contains("further from each other or from the mark")
      }
    }

    expect stored_rows("races").is_empty()
  })
}

test "a set-up that's malformed or out of range gets 400, and one at the limits doesn't"
    with scenarios {
  with_server(() => {
    ann = sign_up("ann")
    far = placed(2_000, 1_000, "nw")
    for bad in [
      placed(0, 0, "n"),
      placed(0, 0, "nne"),
      placed(0, 0, "nnw"),
      placed(0, 0, "s"),
      placed(0, 0, "ne", `,"tack":"starboard"`),
      placed(0, 0, "ssw", `,"tack":"port"`),
      placed(0, 0, "ne", `,"speed":181`),
      placed(0, 0, "ne", `,"speed":-1`),
      placed(0, 0, "ne", `,"is_tacking":true`),
      placed(5_001, 0, "ne"),
      placed(-5_001, 0, "ne"),
      placed(0, -1, "ne"),
      placed(0, 8_001, "ne"),
      `{"x":0,"heading":"ne"}`,
    ] {
      expect ask_for(ann, set_up(bad, far)).status() == 400
      expect ask_for(ann, set_up(far, bad)).status() == 400
    }

    for line in [`,"line_y":4001`, `,"line_y":-1`] {
      expect ask_for(ann, set_up(placed(0, 0, "ne"), far, line)).status() == 400
    }

    expect ask_for(ann, "\"setup\":\{\"red\":{far}}").status() == 400
    expect ann.get("/races").int_at("races.size") == 0

    red = placed(-5_000, 0, "ne", `,"speed":180,"tack":"port"`)
    blue = placed(5_000, 8_000, "w", `,"speed":0`)
    expect ask_for(ann, set_up(red, blue, `,"line_y":4000`)).int_at("now.boats.blue.speed") == 0
  })
}

test "a null counts as left out" with scenarios {
  with_server(() => {
    nulls = `,"speed":null,"tack":null`
    setup = set_up(placed(0, 1_000, "ne", nulls), placed(2_000, 1_000, "w", nulls))
    created = ask_for(sign_up("ann"), `"drill":null,"again":null,` + setup)
    expect created.status() == 201
    for (boat, speed, tack) in [("red", 180, "port"), ("blue", 240, "starboard")] {
      expect created.int_at("now.boats.{boat}.speed") == speed
      expect created.text_at("now.boats.{boat}.tack") == tack
    }
  })
}

test "a drill starts where the rulebook says, and keeps its start as it's sailed" with scenarios {
  with_server(() => {
    (ann, bo) = (sign_up("ann"), sign_up("bo"))
    created = ask_for(ann, `"drill":"inside_overlap"`)
    expect created.json_at("start") == created.json_at("now") and created.int_at("line_y") == 3_500
    expect created.int_at("start.second") == 0 and created.int_at("start.distance") == 500
    expect created.json_at("start.keep_clear").starts_with(`{"boat":"red","rule":4,`)
    expect created.json_at("start.keep_clear.time_to_respond_until") == "null"

    path = joined(created, bo)
    sail(ann, bo, path, [("....", "...."), ("..l.", "....")])
    expect bo.get("{path}/rounds/2")
      .json_at("penalties.0")
      .starts_with(
        `{"boat":"red","rule":3,"rule_title":"Room at the mark","second":8,`
          + `"positions":{"red":{"x":772,"y":5013},"blue":{"x":484,"y":4816}}`
      )
    expect bo.get(path).json_at("start") == created.json_at("start")
  })
}

test "the rulebook lists the drills in order, each with a set-up that gives the same race"
    with scenarios {
  with_server(() => {
    (ann, bo, guide) = (sign_up("ann"), sign_up("bo"), anonymous().get("/rulebook"))
    expect guide.int_at("drills.size") == 4
    for at, (name, line_y, has_rounded) in [
      ("port_at_the_mark", 3_500, "false"),
      ("inside_overlap", 3_500, "false"),
      ("luffing", 0, "true"),
      ("overtaking", 0, "true"),
    ] {
      expect guide.text_at("drills.{at}.name") == name
      expect guide.text_at("drills.{at}.purpose").ends_with(".")

      named = joined(ask_for(ann, "\"drill\":\"{name}\""), bo)
      sent = joined(ask_for(ann, `"setup":` + guide.json_at("drills.{at}.setup")), bo)
      for path in [named, sent] {
        sail(ann, bo, path, [("....", "...."), ("..l.", "....")])
        race = bo.get(path)
        expect race.int_at("line_y") == line_y
        for boat in ["red", "blue"] {
          expect race.json_at("start.boats.{boat}.has_rounded") == has_rounded
        }
      }

      for round in 1..=2 {
        expect bo.get("{named}/rounds/{round}").body == bo.get("{sent}/rounds/{round}").body
      }
    }
  })
}

test "an unknown drill, half of an `again`, or more than one way to start, gets 400"
    with scenarios {
  with_server(() => {
    ann = sign_up("ann")
    (drill, setup) = (`"drill":"luffing"`, set_up(placed(0, 0, "ne"), placed(2_000, 0, "nw")))
    copied = again("/races/none", 1)
    for bad in [
      `"drill":"nope"`,
      `"drill":1`,
      `"again":{"race":"none"}`,
      `"again":{"round":1}`,
      "{drill},{setup}",
      "{drill},{copied}",
      "{setup},{copied}",
    ] {
      expect ask_for(ann, bad).status() == 400
    }

    expect ann.get("/races").int_at("races.size") == 0
  })
}
