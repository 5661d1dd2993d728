// The requests that the scenarios send, as a player's client would.
import json
import server/scenarios { Call, Reply, TestClient, anonymous, as_user }
import ../fixtures { moves }

pub fn sign_up(name: Str) -> TestClient {
  as_user(name).with_login(anonymous().post("/join", "name={name}&password={name}+password", :form))
}

pub fn log_in(name: Str) -> TestClient {
  as_user(name)
    .with_login(anonymous().post("/login", "name={name}&password={name}+password", :form))
}

pub fn with_key(player: TestClient, key: Str) -> TestClient {
  player.with_header("idempotency-key", key)
}

// Asks for a race as Red. `start` is the body's other fields.
pub fn ask_for(host: TestClient, start: Str) -> Reply {
  host.post("/races", `{"boat":"red",` + start + "}")
}

// A boat of a set-up. `more` is her other fields, each after a comma.
pub fn placed(x: Int, y: Int, heading: Str, more: Str = "") -> Text {
  "\{\"x\":{x},\"y\":{y},\"heading\":\"{heading}\"{more}}"
}

// This and `again` make a `start` for `ask_for`.
pub fn set_up(red: Str, blue: Str, more: Str = "") -> Text {
  "\"setup\":\{\"red\":{red},\"blue\":{blue}{more}}"
}

pub fn again(path: Str, round: Int) -> Text {
  `"again":` + json.object().put("race", path.trim_prefix("/races/")).put("round", round).finish()
}

// The path of a race that has just been created.
pub fn path_of(created: Reply) -> Text {
  expect created.status() == 201
  "/races/{created.text_at("id")}"
}

// Has `guest` join a race that has just been created, and returns its path.
pub fn joined(created: Reply, guest: TestClient) -> Text {
  path = path_of(created)
  expect guest.post("{path}/join", "").status() == 200
  path
}

// Starts a race between these two, and returns its path.
pub fn start_race(red: TestClient, blue: TestClient) -> Text {
  joined(red.post("/races", `{"boat":"red"}`), blue)
}

// The path of the race at this index in the player's list, which is newest first.
pub fn listed_race(player: TestClient, at: Int) -> Text {
  "/races/{player.get("/races").text_at("races.{at}.id")}"
}

// The move is written as in `fixtures.moves`.
pub fn move_call(player: TestClient, path: Str, round: Int, script: Str) -> Call {
  body = json.object().put("helm", moves(script)[0]).finish()
  player.new_request("PUT", "{path}/rounds/{round}/move", body)
}

pub fn steer(player: TestClient, path: Str, round: Int, script: Str) -> Reply {
  move_call(player, path, round, script).send()
}

// Sails these scripts from round `first` on.
pub fn sail(red: TestClient, blue: TestClient, path: Str, scripts: [(Str, Str)], first: Int = 1) {
  for at, (reds, blues) in scripts {
    expect steer(red, path, first + at, reds).status() == 200
    expect steer(blue, path, first + at, blues).status() == 200
  }
}
