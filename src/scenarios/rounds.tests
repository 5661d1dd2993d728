// Sending moves, and the reports of the rounds that they sail.
import tasks
import server/scenarios { kill, start }
import ../main { with_server }
import ./client {
  again, ask_for, joined, move_call, path_of, placed, sail, set_up, sign_up, start_race, steer,
}

test "a round is sailed once both have moved, and a penalty cites its rule and positions"
    with scenarios {
  with_server(() => {
    (ann, bo) = (sign_up("ann"), sign_up("bo"))
    path = start_race(ann, bo)
    sealed = steer(ann, path, 1, "....")
    expect sealed.json_at("round") == "null" and sealed.text_at("race.your_move.0") == "straight"
    expect bo.get(path).json_at("opponent_has_moved") == "true"
    expect bo.get("{path}/rounds/1").status() == 404
    expect steer(bo, path, 1, "....").int_at("round.penalties.size") == 0

    _ = steer(bo, path, 2, "....")
    sailed = steer(ann, path, 2, "....")
    expect sailed.int_at("race.rounds_sailed") == 2 and sailed.int_at("round.seconds.size") == 4
    expect sailed.int_at("race.now.boats.red.penalty_seconds") == 10
    expect sailed.int_at("round.penalties.size") == 1
    expect sailed.json_at("round.penalties.0").starts_with(
      `{"boat":"red","rule":2,"rule_title":"On opposite tacks","second":6,`
        + `"positions":{"red":{"x":-138,"y":762},"blue":{"x":138,"y":762}},"reasoning":"At second 6`
    )
    expect bo.get("{path}/rounds/2").body == sailed.json_at("round")
  })
}

test "a move is refused unless it's whole, first, and for the round being played" with scenarios {
  with_server(() => {
    (ann, bo) = (sign_up("ann"), sign_up("bo"))
    path = path_of(ann.post("/races", `{"boat":"red"}`))
    expect steer(ann, path, 1, "....").text_at("error") == "not_started"
    _ = bo.post("{path}/join", "")

    for helm in [
      `[]`,
      `["left"]`,
      `["left","left","left","left","left"]`,
      `["left","left","left","fly"]`,
    ] {
      expect ann.put("{path}/rounds/1/move", "\{\"helm\":{helm}}").status() == 400
    }

    for round in [-1, 0, 2] {
      expect steer(ann, path, round, "....").text_at("error") == "wrong_round"
    }

    for _ in 0..2 {
      expect steer(ann, path, 1, "...l").json_at("round") == "null"
    }

    expect steer(ann, path, 1, "....").text_at("error") == "already_moved"

    // A late repeat gets the round, and isn't taken for the next move.
    expect steer(bo, path, 1, "....").text_at("round.moves.red.3") == "left"
    repeat = steer(ann, path, 1, "...l")
    expect repeat.int_at("round.round") == 1 and repeat.json_at("race.your_move") == "null"
    expect steer(ann, path, 1, "....").text_at("error") == "wrong_round"
  })
}

test "when both move at once, and one of them twice, her accepted move is the one that's sailed"
    with scenarios {
  with_server(() => {
    (ann, bo) = (sign_up("ann"), sign_up("bo"))
    path = start_race(ann, bo)
    calls = [
      move_call(ann, path, 1, "l..."),
      move_call(ann, path, 1, "r..."),
      move_call(bo, path, 1, "e..."),
    ]
    statuses = simulate(only: [], () => tasks.map_index(3, i => calls[i].send().status()))
    expect statuses[..2].sorted() == [200, 409] and statuses[2] == 200

    round = bo.get("{path}/rounds/1")
    expect round.text_at("moves.red.0") == if statuses[0] == 200 { "left" } else { "right" }
    expect round.text_at("moves.blue.0") == "ease"
    expect bo.get(path).json_at("opponent_has_moved") == "false"
  })
}

// This runs many times, with a crash, a power loss or a bad disk at each write in turn.
test "whatever fails as both move at once, no move is lost and the round is sailed once"
    with scenarios {
  with_server(() => {
    (players, scripts) = ([sign_up("ann"), sign_up("bo")], ["l...", "r..."])
    path = start_race(players[0], players[1])
    replies = simulate(() => tasks.map_index(2, i => steer(players[i], path, 1, scripts[i])))

    // A player who got no answer sends the move again.
    for i, reply in replies {
      if reply.end is not :status(200) {
        expect steer(players[i], path, 1, scripts[i]).status() == 200
      }
    }

    race = players[0].get(path)
    expect race.int_at("now.second") == 4 and race.json_at("your_move") == "null"
    expect race.json_at("opponent_has_moved") == "false"
    round = players[0].get("{path}/rounds/1")
    expect round.text_at("moves.red.0") == "left" and round.text_at("moves.blue.0") == "right"
  })
}

test "swapping names and the order of moves changes no report" with scenarios {
  with_server(() => {
    (ann, bo) = (sign_up("ann"), sign_up("bo"))
    (one, other) = (start_race(ann, bo), start_race(bo, ann))
    for at, (red, blue) in [("..R.", "...."), ("....", "L..."), ("LL..", "RR..")] {
      _ = steer(ann, one, at + 1, red)
      red_first = steer(bo, one, at + 1, blue)
      _ = steer(ann, other, at + 1, blue)
      expect steer(bo, other, at + 1, red).json_at("round") == red_first.json_at("round")
    }

    expect ann.get("{one}/rounds/2").int_at("penalties.0.rule") == 8
  })
}

test "a protected boat keeps her time to respond, and the other is shown none" with scenarios {
  with_server(() => {
    (ann, bo) = (sign_up("ann"), sign_up("bo"))
    path = start_race(ann, bo)
    sail(ann, bo, path, [("....", "L.r."), ("LLle", "....")])

    round = bo.get("{path}/rounds/2")
    expect round.int_at("penalties.size") == 1
    expect round.json_at("penalties.0").starts_with(
      `{"boat":"red","rule":7,"rule_title":"Time to respond","second":8,`
        + `"positions":{"red":{"x":-724,"y":790},"blue":{"x":-602,"y":441}}`
    )

    expect round.text_at("seconds.1.keep_clear.boat") == "blue"
    expect round.int_at("seconds.1.keep_clear.time_to_respond_until") == 10
    expect round.text_at("seconds.3.keep_clear.boat") == "red"
    expect round.int_at("seconds.3.keep_clear.rule") == 4
    expect round.json_at("seconds.3.keep_clear.time_to_respond_until") == "null"
    expect ann.get(path).json_at("now") == round.json_at("seconds.3")
  })
}

test "what a late turn does to the time to respond is shown, and outlasts a restart and `again`"
    with scenarios {
  with_server(() => {
    (ann, bo) = (sign_up("ann"), sign_up("bo"))
    rows: List<(Text, List<(Str, Str)>, Str, Str)> = [
      (`"drill":"luffing"`, [("l...", "...."), ("..R.", "....")], "10", `{"boat":"red","rule":7,`),
      (`"drill":null`, [("....", "...R"), ("...R", "....")], "10", `{"boat":"red","rule":7,`),
      (
        set_up(placed(0, 2_000, "sse"), placed(600, 2_200, "se")),
        [("L...", "....")],
        "null",
        `{"boat":"red","rule":5,`,
      ),
    ]
    for (begin, scripts, until, penalty) in rows {
      (first, next) = (joined(ask_for(ann, begin), bo), scripts.size + 1)
      sail(ann, bo, first, scripts)
      race = bo.get(first)
      expect race.json_at("now.keep_clear.time_to_respond_until") == until
      expect race.json_at("now") == bo.get("{first}/rounds/{scripts.size}").json_at("seconds.3")

      sail(ann, bo, first, [("....", "....")], first: next)
      report = bo.get("{first}/rounds/{next}")
      expect report.json_at("penalties.0").starts_with(penalty)

      kill()
      start([])
      path = joined(ask_for(ann, again(first, next)), bo)
      expect bo.get(path).json_at("start") == race.json_at("now")
      sail(ann, bo, path, [("....", "....")], first: next)
      expect bo.get("{path}/rounds/{next}").body == report.body
    }
  })
}

test "a whole race, in which Red ducks, rounds first and wins" with scenarios {
  with_server(() => {
    (ann, bo) = (sign_up("ann"), sign_up("bo"))
    path = start_race(ann, bo)
    red = "..R. ..L. .... .... .... .... ..LL .... .... .... .... ..L. LL.. .... .... .... .... .... .... ....".words()
      .list()
    blue = ".... .... .... .... .... RR.. .... .... eeee eeee .... .... .... LL.. L..L ..L. .... .... .... ....".words()
      .list()
    for at in 0..red.size {
      expect steer(ann, path, at + 1, red[at]).status() == 200
      expect steer(bo, path, at + 1, blue[at]).int_at("round.penalties.size") == 0
    }

    expect bo.get(path).json_at("result") == `{"winner":"red","by":"finished"}`
    expect bo.get("{path}/rounds/12").json_at("seconds.0")
      == `{"second":45,"boats":{"red":{"x":529,"y":5059,"heading":"nw","speed":179,`
        + `"tack":"starboard","is_tacking":false,"is_in_zone":true,"is_in_shadow":false,`
        + `"has_rounded":false,"penalty_seconds":0},"blue":{"x":314,"y":4584,"heading":"ne",`
        + `"speed":174,"tack":"port","is_tacking":false,"is_in_zone":true,"is_in_shadow":true,`
        + `"has_rounded":false,"penalty_seconds":0}},"distance":521,"are_overlapped":false,`
        + `"zone":{"first":"blue","mark_room":"blue"},"keep_clear":{"boat":"blue","rule":2,`
        + `"reasoning":"Blue has to keep clear under rule 2: she is on port tack and Red is on `
        + `starboard.","time_to_respond_until":null}}`
    expect steer(bo, path, red.size + 1, "....").text_at("error") == "race_over"
  })
}

test "a dead heat has no winner" with scenarios {
  with_server(() => {
    (ann, bo, rounded) = (sign_up("ann"), sign_up("bo"), `,"has_rounded":true`)
    abreast = set_up(placed(0, 100, "se", rounded), placed(900, 100, "se", rounded))
    path = joined(ask_for(ann, abreast), bo)
    sail(ann, bo, path, [("....", "....")])
    for player in [ann, bo] {
      expect player.get("{path}/rounds/1").int_at("seconds.size") == 1
      expect player.get(path).json_at("result") == `{"winner":null,"by":"dead_heat"}`
    }
  })
}
