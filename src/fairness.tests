// These run some of the claims' own functions on drawn races.
import random
import ./drawn_races { random_rounds }
import ./fixtures { moves }

test "every time that's shown is honored, in races that are two helms from that one" {
  (red, blue) = (moves(".... RL.. eeee ...."), moves("L.R. R..R ..e. ...."))
  var race = List.filled_by(16, at => Pair { red: red[at / 4][at % 4], blue: blue[at / 4][at % 4] })
  race[each(4..12)].red = each(Helm.all)
  race[each(4..12)].blue = each(Helm.all)
  for boat in Color.all {
    expect honors_the_time_in_any_report(Scene.starting(), race, boat)
  }
}

test "a turn is blamed only for a foul that it caused, in any of 20,000 openings" {
  var rng = random.new(3)
  for _ in 0..20_000 {
    var scene = Scene.starting()
    for _ in 0..3 {
      round = List.filled_by(4, _ => Pair.by(_ => Helm.all[rng.below(6)]))
      for boat in Color.all {
        expect blames_a_turn_only_for_a_foul_that_it_caused(scene, boat, round)
      }

      for at, helms in round { scene = scene.next(helms, round[at + 1..]) }
    }
  }
}

test "nothing after the finish counts in judging a turn, at the start, the mark or the line" {
  for (start, moves) in random_rounds() {
    for boat in Color.all {
      expect blames_a_turn_only_for_a_foul_that_it_caused(start, boat, steering(moves))
    }
  }
}

test "no foul is a steady boat's, if only her opponent's turns brought them together" {
  for (start, moves) in random_rounds() {
    for boat in Color.all {
      expect spares_a_boat_that_is_turned_into(start, boat, steadied(moves, boat))
    }
  }
}

test "nobody breaks rule 8 in a round that would have had a foul without her turns" {
  for (start, moves) in random_rounds() {
    for boat in Color.all {
      expect blames_no_turn_for_a_foul_that_was_coming(start, boat, moves)
    }
  }
}
