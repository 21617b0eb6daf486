// What growers report. The rider may report for any gate, as when a grower phones in.
import calls
import server/backend { Tx }
import ../share/units
import ../share/units { MinutesAgo }
import ../share/water
import ../share/water { Water }
import ./access
import ./ledger
import ./state { Farm, State }

// Changes are made one at a time, so of two claims that come together, the second finds the first.
export mutation open(edit db: State, edit tx: Tx, farm_id: Text, minutes_ago: MinutesAgo = 0) {
  spec reported = units.minute_of((old tx).now)
  claim if fails { identical(db, old db) }
  claim if succeeds {
    db.open?.turn is some(turn)
      and if minutes_ago == 0 {
        turn.opened == ledger.first_free_minute(old db, reported) and turn.opening_reported is none
      } else {
        turn.opened == reported - minutes_ago and turn.opening_reported == reported
      }
  }

  // Nobody can date their turn into a minute in which the ditch was dry.
  claim if succeeds and minutes_ago > 0 {
    water.flow_in(ledger.all_readings(db), reported - minutes_ago) > 0
  }

  access.check_may_open(db, tx, farm_id)
  now = units.minute_of(tx.now)
  ledger.open_gate(edit db, tx.new_id(), farm_id, now, tx.user_id, minutes_ago: minutes_ago)
}

// This names the turn, so that a report that arrives late can't close a newer one.
export mutation close(
  edit db: State,
  edit tx: Tx,
  farm_id: Text,
  turn_id: Text,
  minutes_ago: MinutesAgo = 0,
) -> Water {
  spec reported = units.minute_of((old tx).now)
  claim if fails {
    identical(db, old db)
  } else {
    db.turns.differs_only_at((old db).turns, turn_id)
  }

  claim if succeeds {
    db.turns.row(turn_id) is some(turn)
      and if minutes_ago == 0 {
        turn.entry.closed == max(reported, turn.entry.opened) and turn.closing_reported is none
      } else {
        turn.entry.closed == reported - minutes_ago and turn.closing_reported == reported
      }
  }

  _ = access.gate(db, tx, farm_id)
  if not (db.open is some(open) and open.turn.id == turn_id and open.turn.farm_id == farm_id) {
    fail calls.invalid("That turn has already been closed.")
  }

  ledger.close_gate(edit db, units.minute_of(tx.now), tx.user_id, minutes_ago: minutes_ago)
}

// A farm that stands aside keeps its place in the standings, but the call passes over it.
export mutation stand_aside(edit db: State, edit tx: Tx, farm_id: Text, is_standing_aside: Bool) {
  farm = access.gate(db, tx, farm_id)
  db.farms.put(farm_id, Farm { ..farm, is_standing_aside })
}
