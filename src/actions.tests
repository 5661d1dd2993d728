import random
import ./drawn_races { random_move }
import ./drills { Drill }
import ./pair { Pair }

fn player(name: Str) -> Player { Player { id: name, name } }

fn begin(edit state: State, id: Str, start: Start, host_boat: Color = :red) {
  (host, guest) = if host_boat is :red { ("ann", "bo") } else { ("bo", "ann") }
  _ = create(edit state, player(host), id, host_boat, start, Moment.epoch())
  _ = join(edit state, player(guest), id)
}

fn sail(edit state: State, id: Str, number: Int, moves: Pair<Move>) -> MoveReply {
  _ = submit_move(edit state, "ann", id, number, moves.red, Moment.epoch())
  submit_move(edit state, "bo", id, number, moves.blue, Moment.epoch())
}

test "every round of 300 races, sailed again with the same moves, has its report and result" {
  var rng = random.new(6), finishes = 0, draws = 0, with_time = 0, with_room = 0, penalties = 0
  for n in 0..300 {
    var state = State {}, race = "first"
    drill = Drill.all.get(n % 5)
    begin(edit state, race, if drill is some(it) { :set_up(it.setup()) } else { :ordinary })
    for number in 1..=40 {
      moves = Pair.by(_ => if rng.below(2) == 0 { random_move(edit rng) } else { [:straight; 4] })
      before = show(state, "ann", race)
      first = sail(edit state, race, number, moves)

      id = "copy {number}"
      begin(edit state, id, :again(Again { race, round: number }), Color.all[rng.below(2)])
      expect show(state, "ann", id) == RaceView { ..before, id, start: before.now }
      second = sail(edit state, id, number, moves)
      expect second.round == first.round
      expect second.race == RaceView { ..first.race, id, start: before.now }

      copied = state.races.get(id) else panic("it has just been created")
      if copied.start?.time_to_respond_until() is not none { with_time += 1 }
      if copied.start?.rights.zone?.mark_room is not none { with_room += 1 }
      penalties += first.round?.penalties.size else 0
      if copied.outcome is some(ended) {
        if ended.by is :out_of_time { draws += 1 } else { finishes += 1 }
        break
      }

      // Going on in the copy makes the next one a copy of a copy.
      if rng.below(2) == 0 { race = id }
    }
  }

  expect finishes > 30 and draws > 30 and with_time > 100 and with_room > 100 and penalties > 100
}
