// Builds boats, scenes and moves for tests, and sails them.
import ./boat { Boat, Helm }
import ./geometry { Heading, Point }
import ./pair { Pair }
import ./race { Move, Scene, sail_round }
import ./umpire { Rights }

// A boat at top speed. Head to wind or dead downwind, she's on starboard tack.
pub fn boat_at(x: Int, y: Int, heading: Heading) -> Boat {
  Boat {
    at: Point { x, y },
    heading,
    speed: heading.top_speed,
    tack: if heading.east > 0 { :port } else { :starboard },
    is_tacking: heading is :n,
  }
}

// A set-up, with the default speeds and line. `roundings` is each boat's.
pub fn opening(red: Boat, blue: Boat, roundings: Int = 0) -> Scene {
  Scene.starting(Pair { red, blue }, Pair.by(_ => roundings))
}

// A race in which the boats have been in these places for a while.
pub fn under_way(red: Boat, blue: Boat) -> Scene {
  boats = Pair { red, blue }
  rights = Scene.starting().rights.after(0, boats, boats, boats)
  Scene { ..Scene.starting(), boats, rights: Rights { ..rights, was_gained: false } }
}

// Reads moves such as "..Ll e..R". A capital is a hard turn, `e` is ease, and a dot is straight.
pub fn moves(script: Str) -> List<Move> {
  script.words().map(word => [helm(word[0]), helm(word[1]), helm(word[2]), helm(word[3])])
}

fn helm(letter: u8) -> Helm {
  Helm.all["Ll.rRe".find(letter) else panic("that's not a helm")]
}

// Sails two scripts of the same length, and returns every second.
pub fn sailed(start: Scene, red: Str, blue: Str) -> List<Scene> {
  (red_moves, blue_moves) = (moves(red), moves(blue))
  var seconds = List<Scene>()
  for at, red_move in red_moves {
    seconds.append(sail_round(seconds.last() else start, Pair {
      red: red_move,
      blue: blue_moves[at],
    }))
  }

  seconds
}

// Returns each second that these helms lead to, until they run out or the race ends. It takes a
// second at a time, so it can begin or stop partway through a round.
pub fn steered(start: Scene, steering: [Pair<Helm>]) -> List<Scene> {
  var seconds = List<Scene>(), scene = start
  for at, helms in steering {
    if scene.finish() is not none { break }
    scene = scene.next(helms, steering[at + 1..])
    seconds.push(scene)
  }

  seconds
}
