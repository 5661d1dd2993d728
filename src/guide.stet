// What a player needs to plan a move: the rules, the course, how a boat sails, and the ways to
// start a race.
import json { Json }
import server/http { Anyone }
import server/verbs { Verbs }
import ./boat { Helm, hull_length, shadow_half_width, shadow_length }
import ./course
import ./drills { Drill }
import ./geometry { Heading, Point }
import ./movement { shadow_power }
import ./rulebook { Rule, foul_distance, mark_clearance, max_rounds, wording }
import ./setup { Setup, max_line_y, max_x, max_y }
import ./umpire { round_seconds }

pub fn add_routes(edit router: http.Router<Text>) { router.read("GET /rulebook", show) }

data RuleView { number: Int, title: Text, text: Text }
data CourseView { wind_from: Heading, mark: Point, zone_radius: Int, line_y: Int, hull_length: Int }
data HelmView { helm: Helm, points_clockwise: Int }
data HeadingView { heading: Heading, top_speed: Int }
data DrillView { name: Drill, purpose: Text, setup: Setup }

data Guide is Json {
  rules: List<RuleView>,
  course: CourseView,
  sailing: List<Text>,
  helms: List<HelmView>,
  headings: List<HeadingView>,
  starting: List<Text>,
  drills: List<DrillView>,
}

fn show(_: Anyone) -> Guide {
  Guide {
    rules: Rule.all.map(rule => RuleView {
      number: rule.number,
      title: rule.title,
      text: wording(rule),
    }),
    course: CourseView {
      wind_from: :n,
      mark: course.mark,
      zone_radius: course.zone_radius,
      line_y: course.line_y,
      hull_length,
    },
    sailing: [
      "Lengths are in centimeters, and speeds in centimeters a second. x grows to the east, and y to the north.",
      "A move is {round_seconds} helms, one for each second. A point of the compass is {360.0 / F64(Heading.all.size)} degrees. Close-hauled is ne or nw.",
      "Each second a boat turns, her speed goes halfway to her new heading's top speed, and she moves. With ease, it goes halfway to 0.",
      "A boat less than {shadow_length} south of the other, and less than {shadow_half_width} to either side, is in her wind shadow and has {shadow_power}% power.",
    ],
    helms: Helm.all.map(helm => HelmView { helm, points_clockwise: helm.points }),
    headings: Heading.all.map(heading => HeadingView { heading, top_speed: heading.top_speed }),
    starting: [
      "An ordinary race starts with a port and starboard crossing. To start somewhere else, send POST /races at most one of setup, drill and again, beside boat. Every race shows its line_y, and its start, which is the scene that it began with, or null for an ordinary race.",
      "A setup has red, blue and line_y. Each boat has x ({-max_x} to {max_x}), y (0 to {max_y}) and a heading other than n, nne or nnw. Her speed is from 0 to that heading's top speed, which is the default. Her tack is needed for heading s, and otherwise has to match the heading if it's given. has_rounded is false by default, and true counts as one rounding.",
      "line_y (0 to {max_line_y}, and 0 by default) moves the finishing line, for every rule that speaks of the race ending. The clock starts at 0, and nobody owes a penalty or has time to respond. Either boat, or both, may start in the zone. Rule {Rule.mark_room.number} then gives mark-room at second 0, as if they had just sailed into an empty zone: a boat that's alone in it is first, and if both are in it they arrived together. That mark-room counts in deciding who keeps clear, and is kept and lost as in any race. has_rounded is as given, wherever the boat is.",
      "A setup is refused for the first of these that applies: too_close, if the boats are under {foul_distance} apart; on_mark, if either boat's middle is under {mark_clearance} from the mark; already_finished, if either has finished; no_right_of_way, if none of rules {Rule.tacking.number} to {Rule.clear_astern.number} decides who keeps clear; and no_escape, if every move of the boat keeping clear earns her a penalty in round 1 when the other sails straight. In the zone the boat with right of way can be trapped by the mark in the same way, and that is no_escape too. Last, so is a setup in which no pair of moves gets both boats through round 1 without a penalty.",
      "A drill is the name of one of the ready-made setups in drills.",
      "again has a race's id as race, and a round whose report you can read, whether or not that race is over. The new race takes up where that round began, with you in either boat. The clock, the line, roundings, penalties owed, mark-room and times to respond all carry over, and none of a setup's refusals applies. Its first round has that round's number, it has no earlier reports, and it is still drawn after round {max_rounds}.",
      "Anyone may be the guest in that new race. They see the position, but not the first race's id, players or moves. Neither race affects the other, even when it is deleted.",
    ],
    drills: Drill.all.map(drill => DrillView {
      name: drill,
      purpose: drill.purpose,
      setup: drill.setup(),
    }),
  }
}
