part of race

// Whose fault it is when the boats meet. Nothing here knows the players, or when they sent their
// moves.

// `boat` broke `rule`. If the other boat turned into her, and escaped rule 8 only because they'd
// have fouled later in the round anyway, `anyway_at` is that second. `follows_late_turn` says that
// the ruling would have been another but for one.
pub data Foul { boat: Color, rule: Rule, anyway_at: Int? = none, follows_late_turn: Bool = false }

// What the replays show about the boats' turns in this round.
data Turns {
  clear_without: Pair<Bool>,  // She has turned, and they'd be clear in this second if she hadn't.
  anyway_at: Int? = none,     // when they'd have fouled later, had the right-of-way boat not turned
  culprit: Color? = none,     // the boat that alone causes the foul
}

fn Scene.turns(self, later: [Pair<Helm>]) -> Turns {
  stand_on = @rights.duty.boat.other()
  Turns {
    clear_without: clear_without_turn(@unturned),
    anyway_at: @unturned.of(stand_on)?.later_foul(stand_on, @second, later),
    culprit: culprit(@unturned, @second, later),
  }
}

// The first of these that applies decides. As rule 10 says, a foul is the fault of the boat that
// had to keep clear, unless rule 7 or 8 says otherwise.
fn Scene.fault(self, times: Times, turns: Turns) -> Foul {
  duty = @rights.duty
  (give_way, stand_on) = (duty.boat, duty.boat.other())

  // A turn only counts against a player who knew who had right of way when they chose it.
  were_known = round_of(@rights.since) < round_of(@second)
  turned_in = Pair.by(boat => were_known and turns.clear_without.of(boat))

  // Wherever a foul would be a protected boat's, it's the other's under rule 7. But neither that
  // nor time to respond excuses the culprit.
  is_spared = Pair.by(boat => times.protects(boat) and turns.culprit != boat)

  // Rule 7: the boat that gained right of way has to leave the other time to respond.
  if times.is_owed_at(@second) and not turned_in.of(give_way) {
    if is_spared.of(stand_on) { return Foul { boat: give_way, rule: :time_to_respond } }
    if turns.culprit == give_way { return Foul { boat: give_way, rule: duty.rule } }
    return Foul { boat: stand_on, rule: :time_to_respond }
  }

  // Rule 8: she mustn't turn into the other, unless she has mark-room or a foul was coming anyway.
  has_changed_course = turned_in.of(stand_on) and @rights.zone?.mark_room != stand_on
  if has_changed_course and turns.anyway_at is none {
    if is_spared.of(stand_on) { return Foul { boat: give_way, rule: :time_to_respond } }
    return Foul { boat: stand_on, rule: :changing_course }
  }

  // Otherwise the foul is under the one of rules 1 to 6 that told a boat to keep clear.
  if is_spared.of(give_way) { return Foul { boat: stand_on, rule: :time_to_respond } }
  anyway_at = if has_changed_course { turns.anyway_at } else { none }
  Foul { boat: give_way, rule: duty.rule, anyway_at }
}

// Rules on the boats' meeting in this second. The reasoning names a late turn where it changed the
// ruling, so this also asks what the ruling would have been without one.
fn Scene.ruling(self, later: [Pair<Helm>]) -> Foul {
  claim @is_rightly_ruled(result, later)

  turns = @turns(later)
  foul = @fault(@times(), turns)
  Foul { ..foul, follows_late_turn: foul != @fault(@without_late_turn().times(), turns) }
}
