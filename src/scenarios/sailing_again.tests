// Races that take up a round of another, through `again`.
import tasks
import server/scenarios { kill, start, stored_rows }
import ../main { with_server }
import ./client { again, ask_for, joined, sail, sign_up, start_race, steer }

test "a round is sailed again from where it began, in either boat and against anyone"
    with scenarios {
  with_server(() => {
    (ann, bo, cy) = (sign_up("ann"), sign_up("bo"), sign_up("cy"))
    first = start_race(ann, bo)
    sail(ann, bo, first, [("....", ".RLl"), ("....", "....")])
    (race, report) = (bo.get(first), bo.get("{first}/rounds/2"))
    expect report.json_at("penalties.0")
      .starts_with(`{"boat":"blue","rule":7,"rule_title":"Time to respond","second":6,`)

    created = ask_for(bo, again(first, 2))
    expect created.text_at("you") == "red" and created.int_at("rounds_sailed") == 1
    expect created.json_at("now") == bo.get("{first}/rounds/1").json_at("seconds.3")
    expect created.json_at("start") == created.json_at("now") and created.int_at("now.second") == 4
    expect created.json_at("now.boats.red").starts_with(`{"x":-392,"y":508,`)
    expect created.json_at("now.boats.blue").starts_with(`{"x":520,"y":377,`)
    expect created.text_at("now.keep_clear.boat") == "red"
    expect created.int_at("now.keep_clear.time_to_respond_until") == 6

    path = joined(created, cy)
    expect ann.get(path).status() == 404 and cy.get(first).status() == 404
    expect cy.get(path).json_at("players") == `{"red":"bo","blue":"cy"}`
    expect not cy.get(path).contains(race.text_at("id"))
    expect cy.get("{path}/rounds/1").status() == 404
    refused = steer(bo, path, 1, "....")
    expect refused.status() == 409 and refused.text_at("error") == "wrong_round"
    sail(bo, cy, path, [("....", "....")], first: 2)
    expect cy.get("{path}/rounds/2").body == report.body

    other = joined(ask_for(bo, again(first, 2)), cy)
    sail(bo, cy, other, [("eeee", "....")], first: 2)
    expect cy.get("{other}/rounds/2")
      .json_at("penalties.0")
      .starts_with(`{"boat":"red","rule":2,"rule_title":"On opposite tacks","second":7,`)
    expect bo.get(first).body == race.body and bo.get("{first}/rounds/2").body == report.body
  })
}

test "only a round whose report the host can read is sailed again, however close the boats were"
    with scenarios {
  with_server(() => {
    (ann, bo, cy) = (sign_up("ann"), sign_up("bo"), sign_up("cy"))
    first = start_race(ann, bo)
    sail(ann, bo, first, [("....", "...."); 3])
    _ = steer(bo, first, 4, "....")

    for round in [Int.min_value(), 0, 4, Int.max_value()] {
      expect ask_for(ann, again(first, round)).status() == 404
    }

    (hidden, missing) = (ask_for(cy, again(first, 3)), ask_for(cy, again("/races/none", 3)))
    expect hidden.status() == 404 and missing.status() == 404 and hidden.body == missing.body
    expect ask_for(cy, again("x".repeat(60_000), 3)).body == missing.body
    expect stored_rows("races").size == 1

    created = ask_for(ann, again(first, 3))
    expect created.status() == 201 and created.int_at("now.second") == 8
    expect created.json_at("now.boats.red").starts_with(`{"x":36,"y":936,`)
    expect created.json_at("now.boats.blue").starts_with(`{"x":-116,"y":1016,`)
    expect created.int_at("now.boats.red.penalty_seconds") == 10
    expect created.json_at("opponent_has_moved") == "false"
    expect ask_for(ann, again(first, 1)).json_at("start")
      == ann.post("/races", `{"boat":"red"}`).json_at("now")

    expect ann.delete(first).status() == 204
    expect ask_for(ann, again(first, 3)).body == missing.body
    expect ask_for(bo, again(first, 3)).status() == 201
  })
}

test "a copy outlasts its first race and a restart, and only its own rounds are sailed again"
    with scenarios {
  with_server(() => {
    (ann, bo) = (sign_up("ann"), sign_up("bo"))
    first = start_race(ann, bo)
    sail(ann, bo, first, [("....", "...."); 3])
    (report, created) = (ann.get("{first}/rounds/3"), ask_for(ann, again(first, 3)))
    path = joined(created, bo)
    for player in [ann, bo] { expect player.delete(first).status() == 204 }

    kill()
    start([])
    expect bo.get(path).json_at("start") == created.json_at("start")
    expect ask_for(bo, again(path, 3)).status() == 404
    sail(ann, bo, path, [("....", "....")], first: 3)
    expect bo.get("{path}/rounds/3").body == report.body
    expect ask_for(bo, again(path, 3)).json_at("start") == created.json_at("start")
    expect ask_for(bo, again(path, 2)).status() == 404
  })
}

test "when a race is deleted as it's copied, the copy is whole or isn't made" with scenarios {
  with_server(() => {
    (ann, bo) = (sign_up("ann"), sign_up("bo"))
    first = start_race(ann, bo)
    sail(ann, bo, first, [("....", "...."); 2])
    position = ann.get("{first}/rounds/1").json_at("seconds.3")
    calls = [
      ann.new_request("POST", "/races", `{"boat":"red",` + again(first, 2) + "}"),
      ann.new_request("DELETE", first, ""),
      bo.new_request("DELETE", first, ""),
    ]
    statuses = simulate(only: [], () => tasks.map_index(3, i => calls[i].send().status()))
    expect statuses[1..] == [204, 204] and stored_rows("rounds").is_empty()
    if statuses[0] == 201 {
      expect ann.get("/races").json_at("races.0.start") == position
    } else {
      expect statuses[0] == 404 and stored_rows("races").is_empty()
    }
  })
}
