// When a report that a gate opened or closed is refused, and what's said.
import calls
import ../share/ditch { Books, Ditch, Gate, Running }
import ../share/units { Minute, MinutesAgo, cubic_feet_per_acre_foot }
import ../share/water
import ./ledger
import ./state { Season, State, Turn }

// The refusals are in the order that they apply. `ditch` is as it stands now.
pub fn check_opening(db: State, ditch: Ditch, gate: Gate, now: Minute, minutes_ago: MinutesAgo) {
  (is_late, opened) = (minutes_ago > 0, now - minutes_ago)
  if ditch.running is some(running) {
    holder = ditch.gate(running.farm_id)?.name else "Another farm"
    fail calls.invalid("{holder} has the turn. Only one gate can be open at a time.")
  }

  // A cut comes before the call, since it may be why the farm is no longer called.
  if is_late and overdraws(db, ditch.books, opened, :cut) {
    fail calls.invalid(
      "The supply has been cut to less than had run by then. The rider has to put it right."
    )
  }

  if not ditch.is_called(gate) { fail calls.invalid(why_not_called(ditch, gate)) }
  if ditch.flow() == 0 {
    fail calls.invalid("The ditch is dry. The rider has to post a flow before a gate can open.")
  }

  // The rest ask whether the ditch was free at the minute that's reported, and had water for it.
  if not is_late { return }

  if last_turn(db) is some(last) and opened < last.entry.closed {
    holder = db.farms.get(last.farm_id)?.name else "Another farm"
    fail too_long_ago("That's before the turn at {holder} closed.", last.entry.closed, now)
  }

  readings = ledger.readings_since(db, opened)
  if water.released(readings, opened, opened + 1) == 0 {
    flowing_from = readings.first_where(reading => reading.flow > 0)?.at else now
    fail too_long_ago("The ditch was dry then.", flowing_from, now)
  }

  started = ledger.season(db).started
  if opened < started {
    fail too_long_ago("That's before this season started.", started, now)
  }

  if overdraws(db, ditch.books, opened, :raise) {
    fail calls.invalid(
      "The supply ran out before it was raised. Count from when it was raised.",
      field: "minutes_ago",
    )
  }
}

// Whether the ditch was free at this minute, and has had water for a turn since then.
pub spec fn could_have_opened(db: State, opened: Minute) -> Bool {
  spec was_free = every (_, turn) in db.turns.entries() { turn.entry.is_over_by(opened) }
  spec readings = ledger.all_readings(db)
  Season { started, books, .. } = db.seasons.row(db.season_number) else return false
  was_free
    and water.flow_in(readings, opened) > 0
    and started <= opened
    and db.supply_changes.all().under(db.season_number).values().all(change => {
      gone = books.delivered + books.lost + water.flowed(readings, opened, change.at)
      change.at <= opened or gone <= min(change.was, change.supply) * cubic_feet_per_acre_foot
    })
}

pub fn check_closing(turn: Running, now: Minute, minutes_ago: MinutesAgo) {
  if not turn.can_have_closed(now, minutes_ago) {
    fail too_long_ago("A gate can't close before it opened.", turn.opened, now)
  }
}

type Direction = cut | raise

// Whether the supply has had a cut, or a raise, that `set_supply` would have refused had it known
// of a turn that opened at this minute. That's a cut to less than the turn had drawn by then, or a
// raise after it had used the supply up.
fn overdraws(db: State, books: Books, opened: Minute, direction: Direction) -> Bool {
  db.supply_changes.all().under(db.season_number).values().any(change => {
    went: Direction = if change.supply < change.was { :cut } else { :raise }
    if went != direction or change.at <= opened { return false }

    drawn = water.released(ledger.readings_since(db, opened), opened, change.at)
    books.delivered + books.lost + drawn > min(change.was, change.supply) * cubic_feet_per_acre_foot
  })
}

// Of any season. Struck turns don't count.
fn last_turn(db: State) -> Turn? {
  claim every minute: Minute {
    (result is some(last) and minute < last.entry.closed)
      == any (_, turn) in db.turns.entries() { not turn.entry.is_over_by(minute) }
  }

  db.turns.all().values().filter(turn => not turn.entry.is_struck).max_by(turn => turn.entry.closed)
}

fn why_not_called(ditch: Ditch, gate: Gate) -> Text {
  if ditch.books.unshared() == 0 { return "The season's supply has all been shared out." }
  if ditch.owed(gate) == 0 { return "{gate.name} has had its whole share." }
  if gate.is_standing_aside {
    return "{gate.name} is standing aside. Rejoin the line first."
  }

  "{ditch.next()?.name else "Another farm"} is further behind, and is called first."
}

// `earliest` is still to come if the clock has been set back, and then only 0 will do.
fn too_long_ago(why: Str, earliest: Minute, now: Minute) -> calls.CallError {
  most = max(0, now - earliest).with_noun("minute", "minutes")
  calls.invalid("{why} Enter no more than {most}.", field: "minutes_ago")
}
