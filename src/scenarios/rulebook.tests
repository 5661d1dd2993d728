// The rulebook, as it's served.
import server/scenarios { anonymous }
import ../main { with_server }

test "anyone can read the rulebook, and find a rule by its number" with scenarios {
  with_server(() => {
    guide = anonymous().get("/rulebook")
    expect guide.int_at("rules.size") == 11
    for at in 0..11 { expect guide.int_at("rules.{at}.number") == at + 1 }
    expect guide.text_at("rules.6.title") == "Time to respond"
    expect guide.text_at("rules.6.text").contains("even if right of way comes back to her")
    expect guide.text_at("rules.6.text").contains("clear up to the second of the foul")
    expect guide.text_at("rules.6.text").contains("loses right of way twice has two times")
    expect guide.text_at("rules.6.text").contains("neither time to respond nor protection excuses")
    expect guide.text_at("rules.7.text").contains("from her first turn to the end of the round")
    expect guide.text_at("rules.7.text").contains("stops when the race would have ended")
    expect guide.text_at("rules.8.text").contains("The umpire looks once a second.")
    expect guide.json_at("course.mark") == `{"x":0,"y":5000}`
    expect guide.json_at("headings.2") == `{"heading":"ne","top_speed":180}`
  })
}

// The proofs write out these same figures, so together they hold the wording to the umpire.
test "the served rulebook gives the figures that the umpire is proved to apply" with scenarios {
  with_server(() => {
    guide = anonymous().get("/rulebook")
    for (path, words) in [
      ("rules.6.text", "for the first 2 seconds of the next"),
      ("rules.6.text", "imagines that round 2 seconds longer"),
      ("rules.8.text", "within 1.5 m of the mark"),
      ("rules.9.text", "middles come within 4 m."),
      ("rules.9.text", "rules 1 to 6 that applies, unless rule 7 or 8"),
      ("rules.9.text", "is 12 seconds at half power"),
      ("rules.10.text", "nobody finishes in 40 rounds"),
      (
        "sailing.1",
        "A move is 4 helms, one for each second. A point of the compass is 22.5 degrees.",
      ),
      ("sailing.3", "less than 1200 south of the other, and less than 300 to either side"),
      ("sailing.3", "has 75% power"),
      ("starting.1", "x (-5000 to 5000), y (0 to 8000)"),
      ("starting.2", "line_y (0 to 4000,"),
      ("starting.2", "may start in the zone. Rule 3 then gives mark-room at second 0"),
      ("starting.3", "under 400 apart"),
      ("starting.3", "on_mark, if either boat's middle is under 150 from the mark"),
      ("starting.3", "no pair of moves gets both boats through round 1"),
    ] {
      expect guide.text_at(path).contains(words)
    }

    expect guide.json_at("course")
      == `{"wind_from":"n","mark":{"x":0,"y":5000},"zone_radius":900,"line_y":0,"hull_length":300}`
  })
}
