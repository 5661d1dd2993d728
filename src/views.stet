// What players are sent. These types are apart from the stored ones, so that a new stored field
// isn't sent by accident.
import json { Json }
import ./boat { Tack }
import ./course
import ./duel { Duel, Ending, Round, Status }
import ./geometry { Heading, Point }
import ./pair { Color, Pair }
import ./race { Move, Penalty, Scene }
import ./reasoning
import ./right_of_way { are_overlapped }
import ./terms

data BoatView is Json {
  x: Int,
  y: Int,
  heading: Heading,
  speed: Int,
  tack: Tack,
  is_tacking: Bool,
  is_in_zone: Bool,
  is_in_shadow: Bool,
  has_rounded: Bool,
  penalty_seconds: Int,
}

fn boat_view(scene: Scene, color: Color) -> BoatView {
  boat = scene.boats.of(color)
  BoatView {
    x: boat.at.x,
    y: boat.at.y,
    heading: boat.heading,
    speed: boat.speed,
    tack: boat.tack,
    is_tacking: boat.is_tacking,
    is_in_zone: course.is_in_zone(boat),
    is_in_shadow: scene.is_in_shadow(color),
    has_rounded: scene.has_rounded(color),
    penalty_seconds: scene.penalty_seconds.of(color),
  }
}

spec fn BoatView.shows(self, scene: Scene, color: Color) -> Bool {
  boat = scene.boats.of(color)
  (@x, @y, @heading, @speed) == (boat.at.x, boat.at.y, boat.heading, boat.speed)
    and (@tack, @is_tacking) == (boat.tack, boat.is_tacking)
    and @is_in_zone == terms.is_in_zone(boat)
    and @has_rounded == (scene.roundings.of(color) >= 1)
    and @penalty_seconds == scene.penalty_seconds.of(color)
}

data ZoneView { first: Color?, mark_room: Color? }
ZoneView is Json { writes_null = true }

data DutyView { boat: Color, rule: Int, reasoning: Text, time_to_respond_until: Int? }
DutyView is Json { writes_null = true }

data SceneView {
  second: Int,
  boats: Pair<BoatView>,
  distance: Int,
  are_overlapped: Bool,
  zone: ZoneView?,
  keep_clear: DutyView,
}

SceneView is Json { writes_null = true }

fn scene_view(scene: Scene) -> SceneView {
  claim result.second == scene.second
  claim result.boats.red.shows(scene, :red) and result.boats.blue.shows(scene, :blue)
  claim result.are_overlapped == terms.overlap(scene.boats.red, scene.boats.blue)
  claim (result.zone is none) == (scene.rights.zone is none)
    and result.zone?.first == scene.rights.zone?.first
    and result.zone?.mark_room == scene.rights.zone?.mark_room
  claim result.keep_clear.boat == scene.rights.duty.boat
    and result.keep_clear.rule == scene.rights.duty.rule.number
    and result.keep_clear.time_to_respond_until == scene.time_to_respond_until()

  rights = scene.rights
  SceneView {
    second: scene.second,
    boats: Pair.by(color => boat_view(scene, color)),
    distance: scene.boats.red.at.distance_to(scene.boats.blue.at),
    are_overlapped: are_overlapped(scene.boats),
    zone: rights.zone.map(zone => ZoneView { first: zone.first, mark_room: zone.mark_room }),
    keep_clear: DutyView {
      boat: rights.duty.boat,
      rule: rights.duty.rule.number,
      reasoning: reasoning.for_duty(scene),
      time_to_respond_until: scene.time_to_respond_until(),
    },
  }
}

data PenaltyView is Json {
  boat: Color,
  rule: Int,
  rule_title: Text,
  second: Int,
  positions: Pair<Point>,
  reasoning: Text,
}

fn penalty_view(round: Round, penalty: Penalty) -> PenaltyView {
  PenaltyView {
    boat: penalty.boat,
    rule: penalty.rule.number,
    rule_title: penalty.rule.title,
    second: penalty.second,
    positions: Pair.by(color => penalty.boats.of(color).at),
    reasoning: reasoning.for_penalty(round.seconds, penalty),
  }
}

spec fn PenaltyView.cites(self, penalty: Penalty) -> Bool {
  @boat == penalty.boat
    and @rule == penalty.rule.number
    and @second == penalty.second
    and @positions.red == penalty.boats.red.at
    and @positions.blue == penalty.boats.blue.at
}

pub data RoundView is Json {
  round: Int,
  moves: Pair<Move>,
  penalties: List<PenaltyView>,
  seconds: List<SceneView>,
}

// Both players are sent the same report of a round.
pub fn round_view(number: Int, round: Round) -> RoundView {
  // The report cites each penalty that was given, and no other.
  claim result.penalties.size == round.seconds.sum(scene => scene.penalties().size)
  claim every scene in round.seconds {
    every penalty in scene.penalties() {
      any view in result.penalties { view.cites(penalty) }
    }
  }

  RoundView {
    round: number,
    moves: round.moves,
    penalties: round.seconds.flat_map(
      scene => scene.penalties().map(penalty => penalty_view(round, penalty))
    ),
    seconds: round.seconds.map(scene_view),
  }
}

data ResultView { winner: Color?, by: Ending }
ResultView is Json { writes_null = true }

pub data RaceView {
  id: Text,
  you: Color,
  players: Pair<Text?>,
  status: Status,
  result: ResultView?,
  rounds_sailed: Int,
  your_move: Move?,
  opponent_has_moved: Bool,
  claimable_at: Moment?,
  line_y: Int,
  start: SceneView?,
  now: SceneView,
}

pub RaceView is Json { writes_null = true }

// The race as the player of `you` may see it.
pub fn race_view(id: Str, race: Duel, you: Color) -> RaceView {
  RaceView {
    id,
    you,
    players: Pair.by(color => race.seats.of(color).name()),
    status: race.status(),
    result: race.outcome.map(outcome => ResultView { winner: outcome.winner, by: outcome.by }),
    rounds_sailed: race.rounds_sailed(),
    your_move: race.sealed_move(you),
    opponent_has_moved: race.has_moved(you.other()),
    claimable_at: race.claimable_at(),
    line_y: race.scene.line_y,
    start: race.start.map(scene_view),
    now: scene_view(race.scene),
  }
}

// Whichever move `boat` seals, her opponent is shown the same race.
pub fn hides_a_sealed_move(
  id: Str,
  race: Duel,
  boat: Color,
  moves: [Move; 2],
  now: Moment,
) -> Bool {
  claim succeeds and result

  if race.status() is not :racing or race.has_moved(:red) or race.has_moved(:blue) { return true }

  var one = race, other = race
  _ = one.submit(boat, race.rounds_sailed() + 1, moves[0], now)
  _ = other.submit(boat, race.rounds_sailed() + 1, moves[1], now)
  race_view(id, one, boat.other()) == race_view(id, other, boat.other())
}
