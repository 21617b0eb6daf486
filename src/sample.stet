// A dry summer on a ditch of nine farms, to try the board with. Its turns are played through the
// ledger, so they follow the same rules as real ones.
import calls
import server/backend { Staff, Tx }
import ../share/ditch { Books }
import ../share/plan
import ../share/units
import ../share/units { Flow, Miles, Minute, Name, Shares, cubic_feet_per_acre_foot }
import ./catches
import ./ledger
import ./state { Farm, PostedReading, Season, State, SupplyChange }

const day = 24 * 60

// This leaves a farm near the tail partway through its turn.
const season_so_far = 12 * day + 570

const farms: List<(Name, Miles, Shares)> = [
  ("Headgate Dairy", 0.4, 14),
  ("Okafor Orchards", 1.3, 8),
  ("Cottonwood Bend", 2.2, 12),
  ("Trujillo Chile", 3.5, 10),
  ("Lindqvist Hay", 4.4, 16),
  ("Two Sisters", 5.6, 6),
  ("Yamada Melons", 6.5, 12),
  ("Dry Creek Ranch", 7.8, 9),
  ("Last Chance Farm", 9.0, 13),
]

// One for each day.
const flows: List<Flow> = [
  14.2, 14.0, 13.8, 13.9, 13.4, 13.1, 12.6, 12.8, 12.4, 12.3, 12.2, 12.0, 12.1,
]

// Nobody closes a gate just on time. These are percentages of the planned turn.
const punctuality: List<Int> = [100, 124, 92, 108, 81, 100, 135, 96, 112, 74, 103]

export mutation load(_: Staff, edit db: State, edit tx: Tx) {
  has_rows = db.farms.size() + db.seasons.size() + db.turns.size() > 0
  if has_rows or db.season_number != 0 or db.open is not none {
    fail calls.invalid("The sample can only be loaded before there are any farms or seasons.")
  }

  now = units.minute_of(tx.now)
  set_up(edit db, edit tx, now - season_so_far)
  (farm_id, opened) = play_turns(edit db, edit tx, now - season_so_far, now)
  ledger.open_gate(edit db, tx.new_id(), farm_id, opened, tx.user_id)
}

fn set_up(edit db: State, edit tx: Tx, started: Minute) {
  for (name, miles, shares) in farms {
    invariant every id: Text {
      db.farms.row(id) == (old db).farms.row(id) or db.farms.row(id)?.is_removed == false
    }

    db.farms.insert(tx.new_id(), Farm { name, miles, shares })
  }

  for i, flow in flows {
    db.readings.put(started + i * day, PostedReading { flow, posted_by: tx.user_id })
  }

  db.season_number = 1
  books = Books { supply: 560 * cubic_feet_per_acre_foot }
  db.seasons.insert(1, Season {
    name: "Sample season",
    started,
    turn_size: 0.5,
    books,
    is_catching: true,
  })

  reason = "The reservoir is lower than the spring forecast."
  cut = SupplyChange { at: started + 9 * day, was: 700, supply: 560, reason }
  db.supply_changes.insert((1, tx.new_id()), cut)
}

// Plays each turn that would have ended by now, and returns whose is next and when it opens.
fn play_turns(edit db: State, edit tx: Tx, started: Minute, now: Minute) -> (Text, Minute) {
  var opens = started
  loop {
    invariant identical(db.farms, (old db).farms)
    invariant if (old db).is_valid() { db.is_valid() }
    invariant if (old db).is_valid() and catches.are_all_right(old db) { catches.are_all_right(db) }
    invariant every id: Text {
      db.turns.row(id) == (old db).turns.row(id) or db.turns.row(id)?.corrections.size == 0
    }

    next = plan.coming_turns(ledger.ditch_of(db, opens), opens, 1).first()
      else panic("the sample's supply outlasts its turns")
    percent = punctuality[db.turns.size() % punctuality.size]
    closes = opens + (next.closes - opens) * percent / 100
    if closes >= now { return (next.gate.id, min(opens, now)) }

    ledger.open_gate(edit db, tx.new_id(), next.gate.id, opens, tx.user_id)
    _ = ledger.close_gate(edit db, closes, tx.user_id)
    opens = closes + percent % 25
  }
}
