// Finds in the log the turn that another catches from, and what it left in the ditch.
import ../share/leftover
import ../share/leftover { Leftover }
import ../share/units { CubicFeet, Minute }
import ../share/water { Reading }
import ./ledger
import ./state { Entry, State, Turn }

pub fn is_on(db: State, season: Int) -> Bool { db.seasons.get(season)?.is_catching == true }

// The turn just before the one with this id, if that opens at this minute.
fn turn_before(db: State, season: Int, id: Str, opened: Minute) -> Turn? {
  db.turns
    .all_with_key(it => it.season, season)
    .to_list()
    .filter(
      ((other_id, other)) => other_id != id
        and other.entry.has_run()
        and other.entry.closed <= opened
    )
    .max_by(((_, other)) => other.entry.closed)?.1
}

// The first finished turn from this minute on, with its id.
pub fn turn_after(db: State, season: Int, minute: Minute) -> (Text, Turn)? {
  db.turns
    .all_with_key(it => it.season, season)
    .to_list()
    .filter(((_, turn)) => turn.entry.has_run() and turn.entry.opened >= minute)
    .min_by(((_, turn)) => turn.entry.opened)
}

// The turn that this one caught water from, if it caught any.
pub fn giver_to(db: State, id: Str, turn: Turn) -> Turn? {
  if turn.entry.water.caught == 0 { return none }

  turn_before(db, turn.season, id, turn.entry.opened)
}

// The finished turn that caught some of this one's water, if one did.
pub fn catcher_from(db: State, turn: Turn) -> Turn? {
  if not is_on(db, turn.season) or not turn.entry.has_run() { return none }

  (_, next) = try turn_after(db, turn.season, turn.entry.closed)
  if next.entry.water.caught > 0 { next } else { none }
}

// What's left for the turn with this id, if it opens at this minute of the current season.
pub fn left_for(db: State, id: Str, opened: Minute) -> Leftover {
  if not is_on(db, db.season_number) { return Leftover {} }

  earlier = turn_before(db, db.season_number, id, opened)?.entry else return Leftover {}
  flows: List<Reading> = if earlier.flow is some(flow) {
    [Reading { at: earlier.opened, flow }]
  } else {
    ledger.readings_since(db, earlier.opened)
  }

  leftover.left_by(flows, earlier.miles, earlier.opened, earlier.closed, earlier.water)
}

// What a turn of the current season catches, as the log stands.
pub fn due_to(db: State, id: Str, entry: Entry) -> CubicFeet {
  if entry.is_struck { return 0 }

  left_for(db, id, entry.opened).caught(entry.miles, entry.opened, entry.closed)
}

// What's left for the running turn, or else for the next to open.
pub fn left_now(db: State) -> Leftover {
  left_for(db, db.open?.turn.id else "", db.open?.turn.opened else Int.max_value())
}
