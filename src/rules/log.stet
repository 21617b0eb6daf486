// The log: rules 9 and 10 in NOTES.md, and rule 6 for a turn that the rider corrects or adds.
part of state

fn check_log(before: State, after: State, edit tx: saved_state.Tx) {
  (user_id, now) = (copy tx.user_id, units.minute_of(tx.now))

  // Rule 9.
  kept_history = tx.keeps_rule(
    "no turn is erased, and a correction keeps what it said before",
    keeps_history(before, after),
  )
  proved require kept_history

  // Rules 9 and 10.
  kept_signed = tx.keeps_rule(
    "a correction says who made it, and when",
    before.season_number == 0 or signs_corrections(before, after, user_id, now),
  )
  proved require kept_signed

  // Rule 6.
  kept_dry_hours = tx.keeps_rule(
    "a turn that ran dry never holds more than it drew",
    credits_no_dry_hours(before, after),
  )
  proved require kept_dry_hours

  // Rule 6. This is checked for the sample's turns too, but only proved once there's a season.
  is_measured = measures_corrections(before, after, now)
  tx.guard_rule("a corrected or added turn holds just the water that's measured", is_measured)
  if not tx.skips_proof {
    proved require if before.season_number != 0 { is_measured }
  }

  // Rule 10.
  kept_knock_ons = tx.keeps_rule(
    "a correction changes another turn only in its catch",
    knock_ons_change_only_catches(before, after),
  )
  proved require kept_knock_ons

  // Rule 10. The proof that every catch is right is at the end of `rules`.
  tx.guard_rule("a turn catches just what the one before left for it", keeps_catches(before, after))
}

fn keeps_history(before: State, after: State) -> Bool {
  after.turns.all_changes(before.turns, (_, old_turn, new_turn) => {
    was = old_turn else return true
    turn = new_turn else return false
    correction = turn.corrections.last() else return false
    correction.was == was.entry
      and turn == Turn { ..was, entry: turn.entry, corrections: was.corrections + [correction] }
  })
}

fn signs_corrections(before: State, after: State, user_id: Str, now: Minute) -> Bool {
  after.turns.all_changes(before.turns, (id, old_turn, new_turn) => {
    if is_closing(before, after, id) { return true }
    corrections = new_turn?.corrections else return false
    last = corrections.last() else return false
    (last.at, last.by) == (now, user_id)
      and (old_turn is not none or (corrections.size == 1 and last.was is none))
  })
}

fn credits_no_dry_hours(before: State, after: State) -> Bool {
  after.turns.all_changes(before.turns, (_, old_turn, new_turn) => {
    (some(was), some(turn)) = (old_turn, new_turn) else return true
    limit = ledger.ran_dry_after(before, was) else return true
    is_knock_on(turn) or turn.entry.water.drawn() <= limit
  })
}

fn measures_corrections(before: State, after: State, now: Minute) -> Bool {
  after.turns.all_changes(before.turns, (id, old_turn, new_turn) => {
    if is_closing(before, after, id) { return true }
    turn = new_turn else return false
    if is_knock_on(turn) { return true }
    limit = if old_turn is some(was) { ledger.ran_dry_after(before, was) } else { none }
    farm = after.farms.get(turn.farm_id) else return false
    not farm.is_removed
      and (old_turn is not none or farm.miles == turn.entry.miles)
      and turn.entry.closed <= now
      and (turn.entry.is_struck or holds_measured_water(after, turn.entry, limit))
  })
}

fn holds_measured_water(db: State, entry: Entry, limit: CubicFeet?) -> Bool {
  claim result == entry.accounts_for(ledger.all_readings(db), limit)

  Entry { opened, closed, miles, .. } = entry
  readings: List<Reading> = if entry.flow is some(flow) {
    [Reading { at: opened, flow }]
  } else {
    ledger.readings_since(db, opened)
  }

  available = limit else (CubicFeet.of(water.released(readings, opened, closed)) else return false)
  entry.water == water.measure(readings, miles, opened, closed, available)
    .with_catch(miles, entry.water.caught)
}

fn knock_ons_change_only_catches(before: State, after: State) -> Bool {
  after.turns.all_changes(before.turns, (_, old_turn, new_turn) => {
    turn = new_turn else return true
    if not is_knock_on(turn) { return true }
    (was, caught) = (old_turn?.entry else return false, turn.entry.water.caught)
    caught != was.water.caught
      and turn.entry == Entry { ..was, water: was.water.with_catch(was.miles, caught) }
  })
}

// A changed turn can affect only the one that followed it, and the one that follows it now.
fn keeps_catches(before: State, after: State) -> Bool {
  after.turns.all_changes(before.turns, (id, old_turn, new_turn) => {
    turn = new_turn else return true
    has_its_catch(after, id, turn.entry)
      and next_has_its_catch(after, id, turn.entry.closed)
      and next_has_its_catch(after, id, old_turn?.entry.closed else turn.entry.closed)
  })
}

fn has_its_catch(db: State, id: Str, entry: Entry) -> Bool {
  entry.is_struck
    or entry.water.caught == catches.amount(db, id, entry.miles, entry.opened, entry.closed)
}

fn next_has_its_catch(db: State, id: Str, closed: Minute) -> Bool {
  if not catches.is_on(db, db.season_number) { return true }

  (next_id, next) = catches.turn_after(db, db.season_number, id, closed) else return true
  has_its_catch(db, next_id, next.entry)
}
