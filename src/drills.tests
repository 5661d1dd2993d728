import ./fixtures { sailed }
import ./geometry { Point }
import ./pair { Color }
import ./setup { flaw_in }

// The boat, rule, second and positions of the first penalty.
fn first_penalty(drill: Drill, red: Str, blue: Str) -> (Color, Int, Int, Point, Point) {
  penalties = sailed(drill.setup().scene(), red, blue).flat_map(scene => scene.penalties())
  first = penalties.first() else panic("there was no penalty")
  (first.boat, first.rule.number, first.second, first.boats.red.at, first.boats.blue.at)
}

test "no drill has a flaw" { expect flaw_in(each(Drill.all).setup().scene()) is none }

test "sailing straight through a drill breaks the rule that it's about" {
  straight = ".... .... ...."
  expect first_penalty(:port_at_the_mark, straight, straight)
    == (:red, 2, 9, Point { x: 443, y: 5_043 }, Point { x: 557, y: 4_843 })
  expect first_penalty(:luffing, straight, straight)
    == (:blue, 4, 4, Point { x: -4, y: 2_264 }, Point { x: -400, y: 2_280 })
  expect first_penalty(:overtaking, straight, straight)
    == (:red, 5, 6, Point { x: 0, y: 2_520 }, Point { x: 0, y: 2_149 })
}

test "the outside boat shuts the door on one that has mark-room" {
  (red, blue) = (".... ..l.", ".... ....")
  seconds = sailed(Drill.inside_overlap.setup().scene(), red, blue)
  expect seconds.first_where(scene => scene.rights.zone?.mark_room == :blue)?.second == 6
  expect first_penalty(:inside_overlap, red, blue)
    == (:red, 3, 8, Point { x: 772, y: 5_013 }, Point { x: 484, y: 4_816 })
}
