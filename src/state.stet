// The stored data, and the rules that it follows. Rows are kept in memory, and each change is
// synced to a log on disk before its response is sent.
import server/saved_state { Tx }
import server/store
import ./duel { Duel, Round }
import ./pair { Color }
import ./race { Scene, position_after }
import ./setup { is_fair_start }
import ./umpire { round_of }

const max_races = 500

// Each key keeps a reply in memory for a day. This is enough to begin, end and delete every race.
pub const store_options = saved_state.Options { max_idempotency_keys_per_caller: 4 * max_races }

// `player` finds a member's races, in the order they were created.
pub data RaceIndexes { player: store.Index<(Text, Moment)> }

pub RaceIndexes is store.Indexes<Text, Duel> {
  fn add_keys(edit self, _id: Text, race: Duel) {
    // With a loop here, a proof wouldn't know which races the index finds.
    if race.seats.red is :taken(player) { @player.add((player.id, race.created)) }
    if race.seats.blue is :taken(player) { @player.add((player.id, race.created)) }
  }
}

pub type State {
  pub races: store.Table<Text, Duel, store.InMemory, RaceIndexes> = store.Table(),
  pub rounds: store.Table<(Text, Int), Round> = store.Table(),  // by race and number
}

pub State is store.Tables

pub const database = saved_state.Database<State>.new()

fn State.race_count(self, member_id: Str) -> Int {
  @races.all_by(it => it.player).under(member_id).count()
}

// Returns a stored race, ready to show or to sail on. One that was under way before the umpire
// tracked protection takes it from its last round, whose own report stays as it was.
pub fn State.resumed(self, id: Str, take race: Duel) -> Duel {
  if race.tracks_protection or race.status() is not :racing { return race }
  if @rounds.get((id, race.rounds_sailed())) is some(last) { race.recall_protection(last) }
  race
}

// Returns the position in which a round of this race began, or none if it has no such report.
pub fn State.start_of_round(self, id: Str, number: Int) -> Scene? {
  if not @rounds.has((id, number)) { return none }
  if @rounds.get((id, number - 1)) is some(last) { return position_after(last.seconds, last.moves) }
  (try @races.get(id)).start else Scene.starting()
}

// Whether a round of one of this member's races began in this position.
fn State.has_sailed_from(self, member_id: Str, start: Scene) -> Bool {
  claim every id: Text {
    if @races.row(id)?.boat_of(member_id) is not none
        and @start_of_round(id, round_of(start.second) + 1) == start {
      result
    }
  }

  ids = @races.all_by(it => it.player).under(member_id).keys()
  ids.any(id => @start_of_round(id, round_of(start.second) + 1) == start)
}

// Takes a member out of a race. It's kept for their opponent, and deleted once both have left.
pub fn State.leave_race(edit self, id: Str, member_id: Str) {
  var race = @resumed(id, @races.get(id) else panic("the caller has found this race"))
  race.leave(race.boat_of(member_id) else panic("the caller has found the member in it"))
  if race.is_deserted() {
    @races.remove(id)
    _ = @rounds.remove_range(:under(id))
  } else {
    @races.put(id, race)
  }
}

// The library calls this as the member who was removed.
pub fn State.remove_member(edit self, edit tx: Tx, _member_id: Str) {
  State { races: _, rounds: _ } = self  // A new table won't compile until it's listed here.

  original = copy @races
  for id in original.all_by(it => it.player).under(tx.user_id).keys() {
    // Leaving moves no boat.
    invariant every race_id: Text {
      if original.row(race_id) is some(was)
          and was.tracks_protection
          and @races.row(race_id) is some(now) {
        now.tracks_protection and now.scene == was.scene
      }
    }

    // The rules' proofs don't know this of an index.
    if @races.get(id) != original.get(id) { panic("the index lists each race once") }
    @leave_race(id, tx.user_id)
  }
}

pub State is saved_state.Stored {
  keeps_members = true

  // This runs after every change, whichever route made it. If a rule is broken, nothing is saved.
  fn rules(before: State, after: State, edit tx: Tx) {
    State { races, rounds } = after  // A new table won't compile until it's listed here.

    only_players = races.all_changes(before.races, (_, was, now) => {
      is_entering =
        (was is none or was?.status() == :waiting) and now?.boat_of(tx.user_id) is not none
      is_entering or was?.boat_of(tx.user_id) is not none
    })

    kept_only_players = tx.keeps_rule("only its players can change a race", only_players)
    proved require kept_only_players

    rounds_are_final =
      rounds.all_changes(before.rounds, ((id, _), was, _) => was is none or not races.has(id))
    kept_rounds_are_final =
      tx.keeps_rule("a round is never rewritten, and is kept as long as its race", rounds_are_final)
    proved require kept_rounds_are_final

    results_are_final = races.all_changes(before.races, (_, was, now) => {
      was?.outcome is none or now is none or now?.outcome == was?.outcome
    })

    kept_results_are_final = tx.keeps_rule("a result is never rewritten", results_are_final)
    proved require kept_results_are_final

    rounds_are_players = rounds.all_changes(
      before.rounds,
      ((id, _), _, now) => now is none or before.races.get(id)?.boat_of(tx.user_id) is not none,
    )
    kept_rounds_are_players =
      tx.keeps_rule("only its players can add a round to a race", rounds_are_players)
    proved require kept_rounds_are_players

    seats_are_safe = races.all_changes(before.races, (_, was, now) => {
      earlier = was else return true
      later = now else return Color.all.all(
        boat => earlier.seats.of(boat) is not :taken(_)
          or earlier.seats.of(boat).is_held_by(tx.user_id)
      )
      later.keeps_seats(earlier, tx.user_id)
    })

    kept_seats_are_safe =
      tx.keeps_rule("nobody loses their boat, or their race, but by leaving it", seats_are_safe)
    proved require kept_seats_are_safe

    moves_are_safe = races.all_changes(before.races, (id, was, now) => {
      (earlier, later) = (was else return true, now else return true)
      report = rounds.get((id, earlier.rounds_sailed() + 1))
      later.keeps_sealed_move(earlier, tx.user_id, tx.now, report)
    })

    kept_moves_are_safe =
      tx.keeps_rule("a sealed move is its player's own, and is never changed", moves_are_safe)
    proved require kept_moves_are_safe

    results_are_earned = races.all_changes(before.races, (_, was, now) => {
      (earlier, later) = (was else return true, now else return true)
      later.has_earned_result(earlier, tx.user_id, tx.now)
    })

    kept_results_are_earned = tx.keeps_rule(
      "a race ends only on the water, by retiring, or by a claim that's due",
      results_are_earned,
    )
    proved require kept_results_are_earned

    starts_are_fresh = races.all_changes(before.races, (_, was, now) => {
      was is not none or (now else return true).is_newly_hosted_by(tx.user_id)
    })

    kept_starts_are_fresh =
      tx.keeps_rule("a new race has only its host, at the start", starts_are_fresh)
    proved require kept_starts_are_fresh

    starts_are_fair = races.all_changes(before.races, (_, was, now) => {
      later = now else return true
      if was is some(earlier) { return later.start == earlier.start }
      start = later.start else return true
      is_fair_start(start) or before.has_sailed_from(tx.user_id, start)
    })

    kept_starts_are_fair = tx.keeps_rule(
      "a race's start is fair or its host's own, and is never rewritten",
      starts_are_fair,
    )
    proved require kept_starts_are_fair

    scenes_are_sailed = races.all_changes(before.races, (id, was, now) => {
      (earlier, later) = (was else return true, now else return true)
      later.follows_its_rounds(earlier, rounds.get((id, earlier.rounds_sailed() + 1)))
    })

    kept_scenes_are_sailed =
      tx.keeps_rule("boats move only by sailing a round that's kept", scenes_are_sailed)
    proved require kept_scenes_are_sailed

    count = after.race_count(tx.user_id)
    tx.guard_rule(
      "a member is in at most 500 races",
      count <= max_races or count <= before.race_count(tx.user_id),
      message: "You have too many races. Delete an old one first.",
    )
  }
}
