// The game's rules, as the players read them.
import json { Json }
import ./boat { hull_length }
import ./geometry { meters }

// The umpire applies these figures, and the wording below is made from them.
pub const response_seconds = 2
pub const foul_distance = 400
pub const mark_clearance = hull_length / 2
pub const seconds_per_penalty = 12
pub const penalty_power = 50
pub const max_rounds = 40

pub table Rule    | number: Int | title: Str {
  tacking         | 1           | "While tacking"
  opposite_tacks  | 2           | "On opposite tacks"
  mark_room       | 3           | "Room at the mark"
  overlapped      | 4           | "On the same tack, overlapped"
  clear_astern    | 5           | "On the same tack, not overlapped"
  level           | 6           | "When nothing separates the boats"
  time_to_respond | 7           | "Time to respond"
  changing_course | 8           | "Changing course"
  touching_mark   | 9           | "Touching the mark"
  penalties       | 10          | "Fouls and penalties"
  finishing       | 11          | "Finishing"
}

pub Rule is Json

fn length(centimeters: Int) -> Text { "{meters(centimeters).without_trailing_zeros()} m" }

fn power(percent: Int) -> Text {
  if percent == 50 { "half power" } else { "{percent}% power" }
}

// The long rules begin each sentence on a new line, and are served as one paragraph.
fn one_line(text: Str) -> Text { text.words().list().join(" ") }

const time_to_respond_wording = one_line("""
  A boat that gains right of way must leave the other time to respond.
  Until the end of that round, and for the first {response_seconds} seconds of the next, a foul
    is hers.
  This doesn't excuse a boat that gave right of way away by her own turn, or one that turns into
    her in that next round, which means that they would have been clear up to the second of the
    foul had she held her heading.
  A foul that would have come later is no excuse for that.

  A boat's time runs to its end, even if right of way comes back to her.
  She is protected while it runs, provided that she hasn't turned in the second in which she
    lost right of way, or since.
  Easing isn't turning.
  If both boats qualify, only the one whose running time began first is protected: the other
    still owes her time, and can't claim any against her.
  A foul that would fall on a protected boat falls on the other, under this rule.
  A boat that loses right of way twice has two times, each with its own start and end.
  So while the boat keeping clear is protected and the other also has a running time, her
    time_to_respond_until is the last second through which she would stay protected if neither
    turned.

  A boat causes a foul if she has turned in that round, by that second, and they would have been
    clear without her turns, by rule {Rule.changing_course.number}'s test.
  If just one boat causes it, neither time to respond nor protection excuses her, even if she
    would have lost right of way anyway.
  If both cause it, or neither does, that changes nothing.

  After a round's rulings, the umpire imagines that round {response_seconds} seconds longer,
    with both boats sailing straight, and looks no further.
  If those seconds would have a foul that just one boat causes, her own times to respond end,
    and so does her protection.
  If she has right of way and no mark-room, the other boat also gets time to respond through
    those seconds, and is protected in them until she next turns.
  """)

const changing_course_wording = one_line("""
  A boat that has had right of way since the round began must not turn into the other.
  If they would have been clear had she held her heading all round, the foul is hers, unless she
    has mark-room.

  To judge that, the umpire sails the round again without her turns, keeping her easing and the
    other boat's whole move.
  They must then be clear in the second of the foul, and have no foul from her first turn to the
    end of the round, or to the second in which the race would have ended.
  This rule never looks at the next round.
  Every such sailing, under any rule, stops when the race would have ended.
  If that is before the second of the foul, they count as clear unless they would have fouled
    from her first turn through that finish.

  If they would have fouled anyway, whoever's fault it would have been, this rule doesn't apply,
    and the foul falls on the boat that had to keep clear.
  """)

pub table wording(rule: Rule) -> Text {
  :tacking         => "A boat that is tacking keeps clear of one that isn't. She is tacking from when she reaches or passes head to wind until she is close-hauled."
  :opposite_tacks  => "A boat on port tack keeps clear of one on starboard tack. Her tack is the side that the wind comes over."
  :mark_room       => "A boat keeps clear of one on the same tack that has mark-room. It goes to the boat that reaches the zone first, or to the inside boat, on the left, if they are overlapped on the same tack at that moment. If they arrive together on the same tack with no overlap, it goes to the one ahead. She loses it by tacking or by leaving the zone, and it is decided afresh once the zone has been empty."
  :overlapped      => "The windward boat keeps clear of the leeward boat. Boats overlap when neither is clear astern of the other."
  :clear_astern    => "A boat that is clear astern keeps clear of the boat ahead. She is clear astern when her whole hull is behind a line drawn across the other's stern."
  :level           => "If both boats are tacking, or no rule above separates them, the boat that was keeping clear goes on keeping clear."
  :time_to_respond => time_to_respond_wording
  :changing_course => changing_course_wording
  :touching_mark   => "The umpire looks once a second. A boat is penalized each time that her middle is seen to have come within {length(mark_clearance)} of the mark. Where she sails between two looks doesn't count."
  :penalties       => "The umpire looks once a second. There is one foul each time that the boats' middles come within {length(foul_distance)}. It is the fault of the boat that had to keep clear, under the first of rules {Rule.tacking.number} to {Rule.level.number} that applies, unless rule {Rule.time_to_respond.number} or {Rule.changing_course.number} says otherwise. Each penalty is {seconds_per_penalty} seconds at {power(penalty_power)}."
  :finishing       => "A boat finishes when she has left the mark to port, is back at or past the finishing line, and has served her penalties. That line is at the race's line_y, and is the starting line unless a set-up has moved it. The first to finish wins. If both finish in the same second, the one further past the line wins. A race is drawn if they are level, or if nobody finishes in {max_rounds} rounds."
}

expect length(150) == "1.5 m" and length(400) == "4 m" and length(1_000) == "10 m"
expect power(50) == "half power" and power(60) == "60% power"
expect one_line("One\n  sentence.\n\nAnother.") == "One sentence. Another."
