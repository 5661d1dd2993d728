// Tries the built server, with real sockets and files. It's given the program's path in PROGRAM,
// and its address in URL.
import exec
import json { Json }
import settings
import unix
import web

data Login is Json { name: Text, password: Text }
data Joined is Json { token: Text }
data Ending { by: Text }
data Race is Json { id: Text, rounds_sailed: Int, result: Ending? }

// Starts the server, and waits until it says that it's ready.
fn start() -> exec.Child {
  program = settings.program("PROGRAM") else panic("PROGRAM isn't set")
  options = exec.Start { output: :pipe, error: :inherit, overrides: exec.any_environment() }
  :started(server) = exec.start(program, options) else panic("the server didn't start")
  if Exec.stream(server, :output)?.next() is none { panic("the server didn't start") }
  server
}

fn sign_up(url: Url, name: Str) -> web.Client {
  guest = web.Client { site: web.site(url) }
  login = Login { name, password: "a long password" }
  token = guest.post_json<Joined>("/join", json.encode(login)).token
  web.Client { site: web.site(url), auth: web.bearer_from_secret(copy token, url) }
}

fn drift(player: web.Client, id: Str, round: Int) {
  body = `{"helm":["ease","ease","ease","ease"]}`
  _ = player.request("/races/{id}/rounds/{round}/move", web.Request {
    method: "PUT",
    body: :json(body),
  })
}

// Sails the longest race that there can be, and kills the server while a move is sealed. Then it
// sails the last round again.
fn main() {
  url = settings.url("URL") else panic("URL isn't set")
  var server = start()
  (ann, bo) = (sign_up(url, "ann"), sign_up(url, "bo"))
  id = ann.post_json<Race>("/races", `{"boat":"red"}`).id
  _ = bo.request("/races/{id}/join", web.Request { method: "POST" })

  for round in 1..=40 {
    drift(ann, id, round)
    if round == 20 {
      _ = exec.stop(server, :kill, 0s)
      server = start()
    }

    drift(bo, id, round)
  }

  race = ann.get_json<Race>("/races/{id}")
  if race.rounds_sailed != 40 or race.result?.by != "out_of_time" { panic("a move was lost") }

  again = json.object().put("race", id).put("round", 40)
  copied =
    bo.post_json<Race>("/races", json.object().put("boat", "red").object("again", again).finish())
  _ = ann.request("/races/{copied.id}/join", web.Request { method: "POST" })
  drift(ann, copied.id, 40)
  drift(bo, copied.id, 40)
  if copied.rounds_sailed != 39
      or ann.get_json<Race>("/races/{copied.id}").result?.by != "out_of_time" {
    panic("the copy of the last round wasn't drawn")
  }

  // On Windows, :term is a kill.
  stopped = exec.stop(server, :term, 10s)
  if stopped is not :exited(0) and Process.system() is not :windows {
    panic("the server didn't stop cleanly")
  }
}
