// These tests run the real server on a simulated network, disk and clock, and try every route at
// once. Those in scenarios/ run it the same way, and take one subject each.
import json
import server/access_test { Customer }
import server/request_search
import server/scenarios { anonymous, day, move_clock, wait }
import server/two_worlds
import ./scenarios/client {
  again, ask_for, log_in, placed, sail, set_up, sign_up, start_race, steer,
}

pub fn with_server(scenario: fn()) { scenarios.run(main, scenario) }

pub fn with_saved_data(saved: [(Str, [u8])], scenario: fn()) {
  paths = saved.map(((name, _)) => "data/{name}")
  files = List.filled_by(paths.size, at => (paths[at][..], saved[at].1))
  scenarios.run(main, files: files, scenario)
}

// A customer is two players who are racing each other, and have another race that can be claimed.
fn set_up_customer(name: Str) -> Customer {
  (earlier, rival) = (sign_up(name), sign_up("{name}-rival"))
  _ = steer(earlier, start_race(earlier, rival), 1, "....")
  move_clock(day * 7)

  // An old session needs its password for this, which the test can't make up.
  _ = sign_up("{name}-gone")
    .call("DELETE", "/me", json.object().put("password", "{name}-gone password").finish())

  (owner, spare) = (log_in(name), log_in(name))
  path = start_race(owner, rival)
  sail(owner, rival, path, [("....", "llll"), ("rrrr", "LLLL"), ("RRRR", "eeee")])

  more = `,"speed":90,"tack":"port","has_rounded":true`
  _ = ask_for(
    owner,
    set_up(placed(0, 1_000, "ne", more), placed(3_000, 1_000, "e", more), `,"line_y":500`),
  )
  _ = ask_for(owner, again(path, 2))
  _ = ask_for(owner, `"drill":"luffing"`)
  Customer { people: [owner, rival], leavers: [(spare, spare.new_request("POST", "/logout", ""))] }
}

test "Bo can't tell which move Ann has sealed, unless he moves" with scenarios {
  set_time_limit(2m)
  two_worlds.run(
    with_server,
    worlds => {
      (ann, bo) = (sign_up("ann"), sign_up("bo"))
      path = start_race(ann, bo)
      _ = worlds.secretly_either(
        owner: ann,
        outsiders: [bo, anonymous()],
        () => steer(ann, path, 1, "LL.."),
        () => steer(ann, path, 1, "..R."),
      )
      expect bo.post("{path}/claim", "").status() == 409
      worlds.also_get(["{path}/rounds/1"])
    },
    except: ["PUT /races/:id/rounds/:number/move"],
  )
}

// The proofs leave out the list's order and cursor, and the handlers.
test "Cy can't tell that Ann and Bo are racing" with scenarios {
  set_time_limit(2m)
  two_worlds.run(with_server, worlds => {
    (ann, bo, cy) = (sign_up("ann"), sign_up("bo"), sign_up("cy"))

    // Cy has a race that can be claimed, so that the test finds a way to call that route.
    _ = steer(cy, start_race(cy, bo), 1, "....")
    move_clock(day * 7)
    _ = worlds.secretly(owner: ann, outsiders: [cy, anonymous()], () => {
      path = start_race(ann, bo)
      sail(ann, bo, path, [("LL..", "LL..")])
      steer(ann, path, 2, "..R.")
    })

    wait(1s)
    _ = start_race(cy, bo)
    worlds.also_get(["/races?limit=1"])
  })
}

test "each route keeps customers apart" with scenarios {
  set_time_limit(5m)

  // A race that's waiting is meant to be open to whoever has its id, and the rulebook is public.
  access_test.run(with_server, set_up_customer, [
    :shared_input("POST /races/:id/join", "id"),
    :shared("/rulebook"),
  ])
}

// This sends thousands of generated requests, and fails if one breaks a rule in state.stet, causes
// a panic or gets a 500.
test "no sequence of requests breaks a rule" (seed: request_search.Seed) with scenarios {
  set_time_limit(5m)
  request_search.run(with_server, seed, set_up_customer)
}
