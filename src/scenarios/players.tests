// Joining, listing and leaving races, ending them off the water, and idempotency keys.
import tasks
import server/scenarios { day, kill, move_clock, start, stored_rows, wait }
import ../main { with_server }
import ./client {
  ask_for, listed_race, move_call, path_of, placed, sail, set_up, sign_up, start_race, steer,
  with_key,
}

test "whoever is given a race's id takes the other boat, and then nobody else can" with scenarios {
  with_server(() => {
    (ann, bo, cy) = (sign_up("ann"), sign_up("bo"), sign_up("cy"))
    created = ann.post("/races", `{"boat":"blue"}`)
    path = path_of(created)
    expect created.text_at("status") == "waiting"
    expect bo.get(path).status() == 404
    expect ann.post("{path}/join", "").text_at("error") == "already_in"

    expect bo.post("{path}/join", "").text_at("you") == "red"
    race = ann.get(path)
    expect race.text_at("status") == "racing"
    expect race.json_at("players") == `{"red":"bo","blue":"ann"}`
    expect race.int_at("line_y") == 0 and race.json_at("start") == "null"
    expect race.int_at("now.boats.red.x") == -900 and race.text_at("now.boats.red.tack") == "port"
    expect race.text_at("now.keep_clear.boat") == "red" and race.int_at("now.keep_clear.rule") == 2

    expect cy.post("{path}/join", "").status() == 404
    expect cy.get(path).status() == 404 and cy.delete(path).status() == 404
  })
}

test "when two people join at once, one gets the boat" with scenarios {
  with_server(() => {
    guests = [sign_up("bo"), sign_up("cy")]
    path = path_of(sign_up("ann").post("/races", `{"boat":"red"}`))
    statuses =
      simulate(only: [], () => tasks.map_index(2, i => guests[i].post("{path}/join", "").status()))
    expect statuses.sorted() == [200, 404]
  })
}

test "a player's races are listed newest first, in pages" with scenarios {
  with_server(() => {
    (ann, bo) = (sign_up("ann"), sign_up("bo"))
    older = start_race(bo, ann)
    wait(1s)
    newer = ann.post("/races", `{"boat":"red"}`).text_at("id")

    first = ann.get("/races?limit=1")
    expect first.text_at("races.0.id") == newer
    expect older.ends_with(ann.get("/races?from={first.text_at("next")}").text_at("races.0.id"))
    expect bo.get("/races").int_at("races.size") == 1
  })
}

test "a page of the list has from 1 to 200 races" with scenarios {
  with_server(() => {
    ann = sign_up("ann")
    expect [0, 1, 200, 201].map(limit => ann.get("/races?limit={limit}").status())
      == [400, 200, 200, 400]
  })
}

test "a race is kept until both players have left it" with scenarios {
  with_server(() => {
    (ann, bo) = (sign_up("ann"), sign_up("bo"))
    path = start_race(ann, bo)
    sail(ann, bo, path, [("....", "....")])
    expect ann.delete(each(path, "/me")).status() == 204
    wait(1m)
    expect bo.get(path).json_at("players") == `{"red":null,"blue":"bo"}`
    expect bo.get(path).json_at("result") == `{"winner":"blue","by":"retirement"}`
    expect sign_up("cy").post("{path}/join", "").status() == 404

    expect stored_rows("races").size == 1 and stored_rows("rounds").size == 1
    expect bo.delete(path).status() == 204
    expect stored_rows("races").is_empty() and stored_rows("rounds").is_empty()
  })
}

test "retiring gives the race to the other boat, for good" with scenarios {
  with_server(() => {
    (ann, bo) = (sign_up("ann"), sign_up("bo"))
    path = start_race(ann, bo)
    _ = steer(ann, path, 1, "....")
    expect bo.post("{path}/retire", "").text_at("status") == "over"
    expect ann.post("{path}/retire", "").text_at("error") == "race_over"
    expect steer(bo, path, 1, "....").text_at("error") == "race_over"

    expect ann.delete(path).status() == 204
    expect bo.get(path).json_at("result") == `{"winner":"red","by":"retirement"}`
  })
}

test "a player can't retire before anyone has joined" with scenarios {
  with_server(() => {
    ann = sign_up("ann")
    path = path_of(ask_for(ann, set_up(placed(0, 1_000, "ne"), placed(2_000, 1_000, "w"))))
    refused = ann.post("{path}/retire", "")
    expect refused.status() == 409 and refused.text_at("error") == "not_started"
  })
}

test "a player who has waited a week for a move may claim the race" with scenarios {
  with_server(() => {
    (ann, bo) = (sign_up("ann"), sign_up("bo"))
    path = start_race(ann, bo)
    wait(day)
    _ = steer(ann, path, 1, "....")
    expect bo.get(path).is_time_near("claimable_at", day * 7)

    wait(day * 7 - 1m)
    expect ann.post("{path}/claim", "").text_at("error") == "not_overdue"
    wait(1m)
    expect bo.post("{path}/claim", "").text_at("error") == "not_overdue"
    expect ann.post("{path}/claim", "").json_at("result") == `{"winner":"red","by":"no_move"}`
  })
}

test "when a late move and a claim arrive together, only one counts" with scenarios {
  with_server(() => {
    (ann, bo) = (sign_up("ann"), sign_up("bo"))
    path = start_race(ann, bo)
    _ = steer(ann, path, 1, "....")
    move_clock(day * 8)

    calls = [ann.new_request("POST", "{path}/claim", ""), move_call(bo, path, 1, "....")]
    statuses = simulate(only: [], () => tasks.map_index(2, i => calls[i].send().status()))
    expect statuses.sorted() == [200, 409]
    expect ann.get(path).text_at("status") == if statuses[0] == 200 { "over" } else { "racing" }
  })
}

test "a race is created once for each idempotency key, even across a crash" with scenarios {
  with_server(() => {
    ann = with_key(sign_up("ann"), "k")
    created = ann.post("/races", `{"boat":"blue"}`)
    expect created.status() == 201 and created.text_at("you") == "blue"

    kill()
    start([])
    expect ann.post("/races", `{"boat":"blue"}`).text_at("id") == created.text_at("id")
  })
}

test "repeating a move stores nothing, whatever idempotency key it comes with" with scenarios {
  with_server(() => {
    (ann, bo) = (sign_up("ann"), sign_up("bo"))
    path = start_race(ann, bo)
    sail(ann, bo, path, [("....", "....")])
    for key in ["a", "b", "b"] {
      expect steer(with_key(ann, key), path, 1, "....").int_at("round.round") == 1
    }

    expect stored_rows("kit_keys_used").size == 0
  })
}

test "a member can use keys for all 500 races in a day, but can't make the server keep over 2,000"
    with scenarios {
  set_time_limit(2m)
  with_server(() => {
    (ann, bo) = (sign_up("ann"), sign_up("bo"))
    for n in 0..500 {
      path = start_race(with_key(ann, "create{n}"), bo)
      expect steer(with_key(ann, "move{n}"), path, 1, "....").status() == 200
      expect with_key(ann, "retire{n}").post("{path}/retire", "").status() == 200
      expect with_key(ann, "delete{n}").delete(path).status() == 204
      expect bo.delete(path).status() == 204
    }

    statuses =
      List.filled_by(500, n => with_key(ann, "more{n}").post("/races", `{"boat":"red"}`).status())
    expect stored_rows("kit_keys_used").size == 2_000 and statuses.all(status => status == 201)

    path = listed_race(ann, 0)
    expect with_key(ann, "too many").delete(path).status() == 429

    // That stops nobody else, and no move.
    expect with_key(bo, "join").post("{path}/join", "").status() == 200
    expect steer(with_key(ann, "move"), path, 1, "....").status() == 200
    wait(day + 1h)
    expect with_key(ann, "too many").delete(path).status() == 204
  })
}

test "an old session needs the password to delete the account" with scenarios {
  with_server(() => {
    ann = sign_up("ann")
    wait(day)
    expect ann.delete("/me").status() == 403
    expect ann.call("DELETE", "/me", `{"password":"ann password"}`).status() == 204
  })
}
