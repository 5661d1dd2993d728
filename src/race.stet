// A race on the water. Each second follows from the one before and the two boats' moves alone.
part fairness, foresight, old_scenes, openings, restarts, rulings, symmetry, timekeeping

import server/store
import ./boat { Boat, Helm }
import ./course { is_touching_mark, mark, rounding_in, starting_boats }
import ./geometry { Point }
import ./pair { Color, Pair }
import ./protection { Protection }
import ./right_of_way { Duty, Zone, are_overlapped, duty_for, zone_after }
import ./rulebook { Rule, max_rounds, penalty_power, response_seconds, seconds_per_penalty }
import ./terms { is_nearer_than }
import ./umpire { Foul, LateTurn, Rights, are_too_close, round_of, round_seconds }

pub const shadow_power = 75

// A helm for each second of a round.
pub type Move = [Helm; round_seconds]

// The percentage of her top speed that a boat can reach in the next second.
fn power(boats: Pair<Boat>, penalty_seconds: Pair<Int>, color: Color) -> Int {
  if penalty_seconds.of(color) > 0 { return penalty_power }
  if boats.of(color).is_in_shadow_of(boats.of(color.other())) { shadow_power } else { 100 }
}

// Returns `boats` a second later.
fn sail(boats: Pair<Boat>, penalty_seconds: Pair<Int>, helms: Pair<Helm>) -> Pair<Boat> {
  Pair.by(color => boats.of(color).sailed(helms.of(color), power(boats, penalty_seconds, color)))
}

fn have_met(before: Pair<Boat>, boats: Pair<Boat>) -> Bool {
  are_too_close(boats.red, boats.blue) and not are_too_close(before.red, before.blue)
}

fn mark_hits(before: Pair<Boat>, boats: Pair<Boat>) -> Pair<Bool> {
  Pair.by(color => is_touching_mark(boats.of(color)) and not is_touching_mark(before.of(color)))
}

// The penalty seconds that are still to be served after a second that began with `owed`.
fn owed_after(owed: Pair<Int>, fouler: Color?, hit_mark: Pair<Bool>) -> Pair<Int> {
  Pair.by(color => {
    var seconds = max(owed.of(color) - 1, 0)
    if fouler == color { seconds += seconds_per_penalty }
    if hit_mark.of(color) { seconds += seconds_per_penalty }
    seconds
  })
}

fn roundings_after(roundings: Pair<Int>, before: Pair<Boat>, boats: Pair<Boat>) -> Pair<Int> {
  Pair.by(color => roundings.of(color) + rounding_in(before.of(color).at, boats.of(color).at))
}

fn finishers(boats: Pair<Boat>, roundings: Pair<Int>, owed: Pair<Int>, line_y: Int) -> Pair<Bool> {
  Pair.by(
    color => roundings.of(color) >= 1 and boats.of(color).at.y <= line_y and owed.of(color) == 0
  )
}

fn without_turn_by(boat: Color, helms: Pair<Helm>) -> Pair<Helm> {
  Pair.by(color => if color == boat { helms.of(color).without_turn() } else { helms.of(color) })
}

// The round as it would have gone had one boat not turned in it. Either boat may then be somewhere
// else, since wind shadows and the mark slow them. Once `has_foul`, the rest no longer matters.
pub data Replay {
  boats: Pair<Boat>,
  penalty_seconds: Pair<Int>,
  roundings: Pair<Int> = Pair { red: 0, blue: 0 },
  line_y: Int = 0,
  has_foul: Bool,
  has_ended: Bool = false,     // a boat would have finished by now
  seconds_since_end: Int = 0,  // Nothing is sailed in these.
}

fn Replay.next(self, helms: Pair<Helm>) -> Replay {
  if @has_ended {
    return Replay { ..self, seconds_since_end: @seconds_since_end + 1 }
  }

  boats = sail(@boats, @penalty_seconds, helms)
  penalty_seconds = owed_after(@penalty_seconds, none, mark_hits(@boats, boats))
  roundings = roundings_after(@roundings, @boats, boats)
  finished = finishers(boats, roundings, penalty_seconds, @line_y)
  Replay {
    ..self,
    boats,
    penalty_seconds,
    roundings,
    has_foul: @has_foul or have_met(@boats, boats),
    has_ended: finished.red or finished.blue,
  }
}

// Sails `boat`'s replay on from `second`, and returns the first second by which it has a foul. It
// stops when the round ends, or the race would have.
fn Replay.later_foul(self, boat: Color, second: Int, later: [Pair<Helm>]) -> Int? {
  claim terminates

  if @has_ended or second % round_seconds == 0 { return none }

  next = @next(without_turn_by(boat, try later.first()))

  // allow(deep-input): it stops at the end of the round, after at most three calls
  if next.has_foul { second + 1 } else { next.later_foul(boat, second + 1, later[1..]) }
}

// Once the race would have been over, it no longer matters where the boats were.
fn Replay.is_clear(self) -> Bool {
  not @has_foul and (@seconds_since_end > 0 or not are_too_close(@boats.red, @boats.blue))
}

const all_helms: List<Pair<Helm>> =
  Helm.all.flat_map(red => Helm.all.map(blue => Pair { red, blue }))

// Whether some helms get both boats through this many seconds, or to the finish, with no penalty.
fn Replay.has_way_through(self, seconds: Int) -> Bool {
  claim terminates
  claim result or every helms in all_helms {
    @leads_through(helms, seconds) returns _ and not @leads_through(helms, seconds)
  }

  // allow(deep-input): it's only given a round's seconds
  seconds <= 0 or @has_ended or all_helms.any(helms => @leads_through(helms, seconds))
}

// Whether there's such a way that begins with these helms.
fn Replay.leads_through(self, helms: Pair<Helm>, seconds: Int) -> Bool {
  next = @next(helms)
  hit_mark = mark_hits(@boats, next.boats)
  not (next.has_foul or hit_mark.red or hit_mark.blue) and next.has_way_through(seconds - 1)
}

// The race at the end of one second, with what the umpire called in that second.
pub data Scene {
  second: Int,
  boats: Pair<Boat>,
  unturned: Pair<Replay?>,  // for each boat that has turned in this round
  roundings: Pair<Int>,
  penalty_seconds: Pair<Int>,  // still to be served
  rights: Rights,
  protection: Protection = Protection {},  // Rulings go by `times()`.
  foul: Foul?,
  hit_mark: Pair<Bool>,
  line_y: Int = 0,  // where this race finishes
}

pub fn Scene.starting(
  boats: Pair<Boat> = starting_boats,
  roundings: Pair<Int> = Pair { red: 0, blue: 0 },
  line_y: Int = course.line_y,
) -> Scene {
  Scene {
    second: 0,
    boats,
    unturned: Pair { red: none, blue: none },
    roundings,
    penalty_seconds: Pair.by(_ => 0),
    rights: Rights.at_start(boats),
    foul: none,
    hit_mark: Pair.by(_ => false),
    line_y,
  }
}

// Whether nothing has happened yet, as at an ordinary start or a set-up.
pub fn Scene.is_opening(self) -> Bool { self == Scene.starting(@boats, @roundings, @line_y) }

pub fn Scene.is_in_shadow(self, color: Color) -> Bool {
  @boats.of(color).is_in_shadow_of(@boats.of(color.other()))
}

// A replay that parts from the race here.
fn Scene.as_replay(self) -> Replay {
  Replay {
    boats: @boats,
    penalty_seconds: @penalty_seconds,
    roundings: @roundings,
    line_y: @line_y,
    has_foul: false,
  }
}

// Whether some pair of moves gets both boats through the next round without a penalty.
pub fn Scene.has_way_through(self) -> Bool { @as_replay().has_way_through(round_seconds) }

// Returns `boat`'s replay a second later. It parts from the race at her first turn of the round.
fn Scene.next_unturned(self, boat: Color, helms: Pair<Helm>) -> Replay? {
  held = without_turn_by(boat, helms)
  is_new_round = round_of(@second + 1) > round_of(@second)
  if not is_new_round and @unturned.of(boat) is some(replay) { return replay.next(held) }
  if helms.of(boat).points == 0 { none } else { @as_replay().next(held) }
}

// For each boat, whether she has turned in this round, and they'd have been clear if she hadn't.
fn clear_without_turn(unturned: Pair<Replay?>) -> Pair<Bool> {
  Pair.by(color => unturned.of(color) is some(replay) and replay.is_clear())
}

// A boat causes a foul if she has turned in this round, and without her turns they'd have been
// clear at `second` and had no later foul. Returns none if both cause it, or neither does.
fn culprit(unturned: Pair<Replay?>, second: Int, later: [Pair<Helm>]) -> Color? {
  causes = Pair.by(boat => {
    replay = unturned.of(boat) else return false
    replay.is_clear() and replay.later_foul(boat, second, later) is none
  })

  causes.only(does => does)
}

fn next_replays(unturned: Pair<Replay?>, helms: Pair<Helm>) -> Pair<Replay?> {
  Pair.by(boat => unturned.of(boat)?.next(helms))
}

// Sails these helms on from `second`, and each boat's replay with them. Returns the boat that alone
// causes the first foul, if there's one before the race would have ended.
fn Replay.coming_culprit(
  self,
  unturned: Pair<Replay?>,
  second: Int,
  later: [Pair<Helm>],
) -> Color? {
  claim terminates
  claim if result is some(boat) { unturned.of(boat) is not none }
  claim @has_ended
    or later.is_empty()
    or (@next(later[0]) returns _ and next_replays(unturned, later[0]) returns _)

  if @has_ended { return none }

  helms = try later.first()
  (next, replays) = (@next(helms), next_replays(unturned, helms))
  if next.has_foul { return culprit(replays, second + 1, later[1..]) }

  // allow(deep-input): it's only given two seconds
  next.coming_culprit(replays, second + 1, later[1..])
}

const straight_on = [Pair { red: Helm.straight, blue: Helm.straight }; response_seconds]

// After a round's rulings, the umpire imagines it two seconds longer, with both boats sailing
// straight.
fn Scene.late_culprit(self) -> Color? {
  if @second % round_seconds != 0 or @finish() is not none { return none }
  @as_replay().coming_culprit(@unturned, @second, straight_on)
}

// Returns none unless the round has ended with a late turn that ends a time or gives one.
fn Scene.find_late_turn(self) -> LateTurn? {
  boat = try @late_culprit()
  keeps_clear = @rights.duty.boat == boat
  owes_time = not keeps_clear and @rights.zone?.mark_room != boat
  has_time =
    @protection.since(boat) is not none or (keeps_clear and @rights.is_time_to_respond(@second))
  if owes_time or has_time { LateTurn { boat, second: @second, owes_time } } else { none }
}

pub fn Scene.without_late_turn(self) -> Scene {
  Scene { ..self, rights: Rights { ..@rights, late_turn: none } }
}

// This scene as it was when the umpire ruled on it, which is before any look past the round's end.
pub fn Scene.as_judged(self, before: Scene) -> Scene {
  Scene { ..self, rights: Rights { ..@rights, late_turn: before.rights.late_turn } }
}

// The running times that count, which are those in `protection` as any late turn leaves them.
pub fn Scene.times(self) -> Protection {
  claim result.lost_at.red == @running_times(:red) and result.lost_at.blue == @running_times(:blue)

  late = @rights.late_turn else return @protection
  has_turned = @second > late.second and @unturned.of(late.boat.other()) is not none
  @protection.amended(late, @second, has_turned)
}

// Says whose fault it is that the boats have met in this second.
fn Scene.ruling(self, later: [Pair<Helm>]) -> Foul {
  claim @is_rightly_ruled(result, later)

  (give_way, stand_on) = (@rights.duty.boat, @rights.duty.boat.other())
  anyway_at = @unturned.of(stand_on)?.later_foul(stand_on, @second, later)
  usual = @rights.blame(@second, clear_without_turn(@unturned), anyway_at)
  foul = @times().overrule(usual)

  // Neither protection nor time to respond excuses the culprit.
  boat = culprit(@unturned, @second, later) else return foul
  if usual.boat == boat { return usual }
  if foul.boat != boat and boat == give_way { Foul { boat, rule: @rights.duty.rule } } else { foul }
}

// `later` has the helms for the seconds after this one. They move no boat yet, but those that are
// in this round count in judging a turn.
pub fn Scene.next(self, helms: Pair<Helm>, later: [Pair<Helm>]) -> Scene {
  second = @second + 1
  boats = sail(@boats, @penalty_seconds, helms)
  straight = Pair.by(color => helms.of(color).without_turn())
  rights =
    @rights.after(second, @boats, boats, if_straight: sail(@boats, @penalty_seconds, straight))
  var scene = Scene {
    ..self,
    second,
    boats,
    unturned: Pair.by(color => @next_unturned(color, helms)),
    roundings: roundings_after(@roundings, @boats, boats),
    rights,
    protection: @protection.after(second, rights, helms),
    foul: none,
    hit_mark: mark_hits(@boats, boats),
  }

  if have_met(@boats, boats) {
    foul = scene.ruling(later)
    scene.foul = Foul { ..foul, follows_late_turn: foul != scene.without_late_turn().ruling(later) }
  }

  scene.penalty_seconds = owed_after(@penalty_seconds, scene.foul?.boat, scene.hit_mark)
  if scene.find_late_turn() is some(late) { scene.rights.late_turn = late }
  scene
}

// `boat` broke `rule` at `second`, when the boats were as in `boats`.
pub data Penalty { boat: Color, rule: Rule, second: Int, boats: Pair<Boat> }

// The penalties that were given in this second.
pub fn Scene.penalties(self) -> List<Penalty> {
  var found = List<Penalty>()
  if @foul is some(foul) { found.push(@penalty(foul.boat, foul.rule)) }
  if @hit_mark.red { found.push(@penalty(:red, :touching_mark)) }
  if @hit_mark.blue { found.push(@penalty(:blue, :touching_mark)) }
  found
}

fn Scene.penalty(self, boat: Color, rule: Rule) -> Penalty {
  Penalty { boat, rule, second: @second, boats: @boats }
}

// The last second of the time to respond that the boat keeping clear can claim, if she has any.
pub fn Scene.time_to_respond_until(self) -> Int? {
  (boat, times) = (@rights.duty.boat, @times())
  if not @rights.is_time_to_respond(@second) or times.covers(boat.other()) { return none }

  is_contested = times.covers(boat) and times.since(boat.other()) is not none
  if is_contested { times.covers_until(boat, @second) } else { @rights.response_ends() }
}

pub fn Scene.has_rounded(self, color: Color) -> Bool { @roundings.of(color) >= 1 }

// The rulebook's test for finishing, for claims.
pub spec fn Scene.is_home(self, boat: Color) -> Bool {
  @roundings.of(boat) >= 1 and @boats.of(boat).at.y <= @line_y and @penalty_seconds.of(boat) == 0
}

pub type Finish = won(Color) | dead_heat | out_of_time

// Returns none while the race goes on.
pub fn Scene.finish(self) -> Finish? {
  claim if result is some(:won(boat)) {
    @roundings.of(boat) >= 1 and @boats.of(boat).at.y <= @line_y and @penalty_seconds.of(boat) == 0
  }

  claim (result is none) == (@second < 160 and not @is_home(:red) and not @is_home(:blue))
  claim (result == :out_of_time) == (@second >= 160 and not @is_home(:red) and not @is_home(:blue))

  // If both finish in the same second, the one further past the line wins.
  claim every boat: Color {
    is_further = @boats.of(boat).at.y < @boats.of(boat.other()).at.y
    (result == :won(boat)) == (@is_home(boat) and (is_further or not @is_home(boat.other())))
  }

  finished = finishers(@boats, @roundings, @penalty_seconds, @line_y)
  if finished.only(has => has) is some(winner) { return :won(winner) }
  if finished.red and finished.blue {
    furthest = min(@boats.red.at.y, @boats.blue.at.y)
    return :won(@boats.only(boat => boat.at.y == furthest) else return :dead_heat)
  }

  if @second >= max_rounds * round_seconds { :out_of_time } else { none }
}

fn helms_at(moves: Pair<Move>, at: Int) -> Pair<Helm> { Pair.by(color => moves.of(color)[at]) }

// Both boats' helms, for each second of a round.
fn steering(moves: Pair<Move>) -> List<Pair<Helm>> {
  List.filled_by(round_seconds, at => helms_at(moves, at))
}

// Sails the second of a round that has this index.
fn Scene.next_in(self, moves: Pair<Move>, at: Int) -> Scene {
  @next(helms_at(moves, at), steering(moves)[at + 1..])
}

// Works out the protection at the end of a round from its record. Nothing before the round matters,
// since any time that began earlier has ended by then.
pub fn protection_after(seconds: [Scene], moves: Pair<Move>) -> Protection {
  claim result.lost_at.red == recalled(seconds, moves, :red, seconds.size)
  claim result.lost_at.blue == recalled(seconds, moves, :blue, seconds.size)

  var protection = Protection {}
  for at, scene in seconds {
    spec before = protection
    protection = protection.after(scene.second, scene.rights, helms_at(moves, at))
    proof times_run_on(before, scene, helms_at(moves, at), :red)
    proof times_run_on(before, scene, helms_at(moves, at), :blue)
  }

  protection
}

// The position at the end of a round, for another race to take up. It leaves out the last second's
// calls, and the replays, which tell of the moves. The protection is worked out afresh, since a
// round from before the umpire tracked it has none.
pub fn position_after(seconds: [Scene], moves: Pair<Move>) -> Scene {
  claim result.unturned.red is none
    and result.unturned.blue is none
    and result.penalties().is_empty()

  Scene {
    ..seconds[seconds.size - 1],
    unturned: Pair { red: none, blue: none },
    protection: protection_after(seconds, moves),
    foul: none,
    hit_mark: Pair { red: false, blue: false },
  }
}

// Returns each second of the round that follows `start`. It's cut short if the race ends.
pub fn sail_round(start: Scene, moves: Pair<Move>) -> List<Scene> {
  claim 1 <= result.size <= round_seconds
  claim start.next_in(moves, 0) returns _ and result[0] == start.next_in(moves, 0)
  claim every at in 1..result.size {
    result[at - 1].finish() is none
      and result[at - 1].next_in(moves, at) returns _
      and result[at] == result[at - 1].next_in(moves, at)
  }

  claim result.size == round_seconds or result[result.size - 1].finish() is not none

  var seconds: List<Scene> = [start.next_in(moves, 0)]
  for at in 1..round_seconds {
    if seconds[at - 1].finish() is not none { break }
    seconds.push(seconds[at - 1].next_in(moves, at))
  }

  seconds
}
