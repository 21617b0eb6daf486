// What growers report. The rider may report for any gate, as when a grower phones in.
import calls
import server/backend { Tx }
import ../share/units
import ../share/units { MinutesAgo }
import ../share/water { Water }
import ./access
import ./ledger
import ./state { Farm, State }

// Changes are made one at a time, so of two claims that come together, the second finds the first.
export mutation open(edit db: State, edit tx: Tx, farm_id: Text, minutes_ago: MinutesAgo = 0) {
  access.check_may_open(db, tx, farm_id)
  now = units.minute_of(tx.now)
  ledger.open_gate(edit db, tx.new_id(), farm_id, now, tx.user_id, minutes_ago: minutes_ago)
}

// This names the turn, so that a report that arrives late can't close a newer one.
export mutation close(
  edit db: State,
  edit tx: Tx,
  farm_id: Text,
  turn_id: Text,
  minutes_ago: MinutesAgo = 0,
) -> Water {
  _ = access.gate(db, tx, farm_id)
  if not (db.open is some(open) and open.turn.id == turn_id and open.turn.farm_id == farm_id) {
    fail calls.invalid("That turn has already been closed.")
  }

  ledger.close_gate(edit db, units.minute_of(tx.now), tx.user_id, minutes_ago: minutes_ago)
}

// A farm that stands aside keeps its place in the standings, but the call passes over it.
export mutation stand_aside(edit db: State, edit tx: Tx, farm_id: Text, is_standing_aside: Bool) {
  farm = access.gate(db, tx, farm_id)
  db.farms.put(farm_id, Farm { ..farm, is_standing_aside })
}
