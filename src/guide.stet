// What a player needs to plan a move: the rules, the course, and how a boat sails.
import json { Json }
import server/http { Anyone }
import server/verbs { Verbs }
import ./boat { Helm, hull_length, shadow_half_width, shadow_length }
import ./course
import ./geometry { Heading, Point }
import ./race { shadow_power }
import ./rulebook { Rule, wording }
import ./umpire { round_seconds }

pub fn add_routes(edit router: http.Router<Text>) { router.read("GET /rulebook", show) }

data RuleView { number: Int, title: Text, text: Text }
data CourseView { wind_from: Heading, mark: Point, zone_radius: Int, line_y: Int, hull_length: Int }
data HelmView { helm: Helm, points_clockwise: Int }
data HeadingView { heading: Heading, top_speed: Int }

data Guide is Json {
  rules: List<RuleView>,
  course: CourseView,
  sailing: List<Text>,
  helms: List<HelmView>,
  headings: List<HeadingView>,
}

fn show(_: Anyone) -> Guide {
  Guide {
    rules: Rule.all.map(rule => RuleView {
      number: rule.number,
      title: rule.title,
      text: wording(rule),
    }),
    course: CourseView {
      wind_from: :n,
      mark: course.mark,
      zone_radius: course.zone_radius,
      line_y: course.line_y,
      hull_length,
    },
    sailing: [
      "Lengths are in centimeters, and speeds in centimeters a second. x grows to the east, and y to the north.",
      "A move is {round_seconds} helms, one for each second. A point of the compass is {360.0 / F64(Heading.all.size)} degrees. Close-hauled is ne or nw.",
      "Each second a boat turns, her speed goes halfway to her new heading's top speed, and she moves. With ease, it goes halfway to 0.",
      "A boat less than {shadow_length} south of the other, and less than {shadow_half_width} to either side, is in her wind shadow and has {shadow_power}% power.",
    ],
    helms: Helm.all.map(helm => HelmView { helm, points_clockwise: helm.points }),
    headings: Heading.all.map(heading => HeadingView { heading, top_speed: heading.top_speed }),
  }
}
