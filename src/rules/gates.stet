// The gates: rules 4 to 7 in NOTES.md. That no turns overlap, in rule 5, is in `invariants`. Rule 8
// is a claim in site/src/explained_turn.stet.
part of state

fn check_gates(before: State, after: State, edit tx: saved_state.Tx) {
  (user_id, now) = (copy tx.user_id, units.minute_of(tx.now))

  // Rule 5.
  kept_one_holder = tx.keeps_rule(
    "a farm holds the turn until that turn is in the log",
    holds_turn_until_logged(before, after),
  )
  proved require kept_one_holder

  // Rule 4.
  kept_call =
    tx.keeps_rule("only a farm that's called takes the turn", only_called_opens(before, after, now))
  proved require kept_call

  // Rule 7.
  kept_opening = tx.keeps_rule(
    "a turn starts as it's reported, at its farm's distance",
    opens_as_reported(before, after, user_id, now),
  )
  proved require kept_opening

  // Rules 7 and 12.
  kept_late_water = tx.keeps_rule(
    "a late opening had its season's supply to draw on all along",
    had_supply_since_opening(before, after),
  )
  proved require kept_late_water

  // Rules 6 and 7.
  kept_closing = tx.keeps_rule(
    "a turn is logged just as it ran",
    logs_turn_as_it_ran(before, after, user_id, now),
  )
  proved require kept_closing
}

fn holds_turn_until_logged(before: State, after: State) -> Bool {
  open = before.open else return true
  after.open == open or (after.open is none and after.turns.has(open.turn.id))
}

fn only_called_opens(before: State, after: State, now: Minute) -> Bool {
  (none, some(open)) = (before.open, after.open) else return true
  ditch = ledger.ditch_of(after, now) catch _ { return false }
  ditch.gate(open.turn.farm_id) is some(gate) and ditch.is_called(gate)
}

fn opens_as_reported(before: State, after: State, user_id: Str, now: Minute) -> Bool {
  (none, some(open)) = (before.open, after.open) else return true
  is_timely = if open.turn.opening_reported is some(reported) {
    reported == now and is_within_hour_before(open.turn.opened, now)
  } else {
    open.turn.opened == ledger.first_free_minute(before, now)
  }

  after.farms.get(open.turn.farm_id)?.miles == open.turn.miles
    and open.opened_by == user_id
    and (before.season_number == 0 or is_timely)
}

// All that had left the headgate by a change of supply fits both the old figure and the new one. So
// a cut takes none of the turn's water away, and a raise or a new season makes none up.
fn had_supply_since_opening(before: State, after: State) -> Bool {
  (none, some(OpenTurn { turn, .. })) = (before.open, after.open) else return true
  if turn.opening_reported is none { return true }

  Season { started, books, .. } = after.seasons.get(after.season_number) else return false
  readings = ledger.readings_since(after, turn.opened)
  started <= turn.opened
    and after.supply_changes.all().under(after.season_number).values().all(change => {
      gone = books.delivered + books.lost + water.released(readings, turn.opened, change.at)
      change.at <= turn.opened
        or gone <= min(change.was, change.supply) * units.cubic_feet_per_acre_foot
    })
}

// This compares the whole row, so a field that's added later is covered too.
fn logs_turn_as_it_ran(before: State, after: State, user_id: Str, now: Minute) -> Bool {
  (some(OpenTurn { turn, opened_by }), none) = (before.open, after.open) else return true
  logged = after.turns.get(turn.id) else return false
  is_late = is_within_hour_before(logged.entry.closed, now)
  closed = if is_late { logged.entry.closed } else { now }
  entry = Entry {
    opened: turn.opened,
    closed: max(closed, turn.opened),
    miles: turn.miles,
    water: ledger.running_water(before, closed),
  }

  not before.turns.has(turn.id)
    and logged == Turn {
      season: before.season_number,
      farm_id: turn.farm_id,
      entry,
      opened_by,
      closed_by: user_id,
      opening_reported: turn.opening_reported,
      closing_reported: if is_late { now } else { none },
    }
}

fn is_within_hour_before(moved: Minute, now: Minute) -> Bool { now - 60 <= moved < now }
