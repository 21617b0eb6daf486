// Finds in the log the turn that another catches from, and what it left in the ditch.
part proofs/catches

import ../share/leftover
import ../share/leftover { Leftover }
import ../share/units { CubicFeet, Miles, Minute }
import ../share/water
import ./ledger
import ./state { Entry, State, Turn }

// ## The rule

// Whether this other turn is one of the season's that ran, and was over when turn `id` opened.
pub spec fn ran_before(db: State, other_id: Text, season: Int, id: Text, opened: Minute) -> Bool {
  db.turns.row(other_id) is some(other)
    and other_id != id
    and other.season == season
    and not other.entry.is_struck
    and other.entry.opened < other.entry.closed <= opened
}

pub spec fn is_just_before(
  db: State,
  earlier_id: Text,
  season: Int,
  id: Text,
  opened: Minute,
) -> Bool {
  ran_before(db, earlier_id, season, id, opened) and every other_id: Text {
    if ran_before(db, other_id, season, id, opened) {
      (db.turns.row(other_id)?.entry.closed else 0)
        <= (db.turns.row(earlier_id)?.entry.closed else 0)
    }
  }
}

// Whether this is what a turn with these times and this distance catches.
pub spec fn is_catch(
  db: State,
  season: Int,
  id: Text,
  miles: Miles,
  opened: Minute,
  closed: Minute,
  caught: Int,
) -> Bool {
  if db.seasons.row(season)?.is_catching != true or closed <= opened { return caught == 0 }

  spec is_first = every other_id: Text { not ran_before(db, other_id, season, id, opened) }
  (not is_first or caught == 0) and every earlier_id: Text {
    if is_just_before(db, earlier_id, season, id, opened)
        and db.turns.row(earlier_id) is some(earlier) {
      caught == earlier.entry.passes_on(ledger.all_readings(db), miles, opened, closed)
    }
  }
}

pub spec fn is_right(db: State, id: Text) -> Bool {
  turn = db.turns.row(id) else return true
  Entry { miles, opened, closed, water: had, is_struck, .. } = turn.entry
  db.seasons.row(turn.season) is not none
    and (is_struck or is_catch(db, turn.season, id, miles, opened, closed, had.caught))
}

pub spec fn are_all_right(db: State) -> Bool {
  every id: Text { is_right(db, id) }
}

pub proof fn new_state_has_right_catches() { claim are_all_right(State {}) }

// A turn catches no more than the one before it left in the ditch, and no other turn catches from
// that one.
pub proof fn no_water_is_credited_twice(db: State, id: Text, earlier_id: Text, other_id: Text) {
  require db.is_valid() and are_all_right(db)

  claim if db.turns.row(id) is some(turn) and turn.entry.water.caught > 0 {
    any some_id: Text { ran_before(db, some_id, turn.season, id, turn.entry.opened) }
  }

  claim if catches_from(db, id, earlier_id) {
    (db.turns.row(id)?.entry.water.caught else 0)
        <= (db.turns.row(earlier_id)?.entry.water.in_ditch else 0)
      and (other_id == id or not catches_from(db, other_id, earlier_id))
  }
}

spec fn catches_from(db: State, id: Text, earlier_id: Text) -> Bool {
  db.turns.row(id) is some(turn)
    and turn.entry.water.caught > 0
    and is_just_before(db, earlier_id, turn.season, id, turn.entry.opened)
}

// ## Finding a turn's neighbors

pub fn is_on(db: State, season: Int) -> Bool { db.seasons.get(season)?.is_catching == true }

// The turn just before turn `id`, if that opens at this minute.
fn turn_before(db: State, season: Int, id: Str, opened: Minute) -> (Text, Turn)? {
  claim if result is some((earlier_id, earlier)) {
    db.turns.row(earlier_id) == earlier and is_just_before(db, earlier_id, season, id, opened)
  } else {
    every other_id: Text { not ran_before(db, other_id, season, id, opened) }
  }

  db.turns
    .all_with_key(it => it.season, season)
    .to_list()
    .filter(
      ((other_id, other)) => other_id != id
        and other.entry.has_run()
        and other.entry.closed <= opened
    )
    .max_by(((_, other)) => other.entry.closed)
}

spec fn ran_after(db: State, other_id: Text, season: Int, id: Text, closed: Minute) -> Bool {
  db.turns.row(other_id) is some(other)
    and other_id != id
    and other.season == season
    and not other.entry.is_struck
    and closed <= other.entry.opened < other.entry.closed
}

pub spec fn is_just_after(
  db: State,
  later_id: Text,
  season: Int,
  id: Text,
  closed: Minute,
) -> Bool {
  ran_after(db, later_id, season, id, closed) and every other_id: Text {
    if ran_after(db, other_id, season, id, closed) {
      other_id == later_id
        or (db.turns.row(later_id)?.entry.opened else 0)
          < (db.turns.row(other_id)?.entry.opened else 0)
    }
  }
}

// The finished turn just after turn `id`, if that closes at this minute.
pub fn turn_after(db: State, season: Int, id: Str, closed: Minute) -> (Text, Turn)? {
  claim if result is some((later_id, later)) {
    db.turns.row(later_id) == later and ran_after(db, later_id, season, id, closed)
  }

  claim every later_id: Text {
    if is_just_after(db, later_id, season, id, closed) { result?.0 == later_id }
  }

  db.turns
    .all_with_key(it => it.season, season)
    .to_list()
    .filter(
      ((other_id, other)) => other_id != id
        and other.entry.has_run()
        and other.entry.opened >= closed
    )
    .min_by(((_, other)) => other.entry.opened)
}

// The turn that this one caught water from, if it caught any.
pub fn giver_to(db: State, id: Str, turn: Turn) -> Turn? {
  if turn.entry.water.caught == 0 { return none }

  turn_before(db, turn.season, id, turn.entry.opened)?.1
}

// The finished turn that caught some of this one's water, if one did.
pub fn catcher_from(db: State, id: Str, turn: Turn) -> Turn? {
  if not is_on(db, turn.season) or not turn.entry.has_run() { return none }

  (_, next) = try turn_after(db, turn.season, id, turn.entry.closed)
  if next.entry.water.caught > 0 { next } else { none }
}

// ## Working out a catch

fn left_by(db: State, entry: Entry) -> Leftover {
  claim water.are_oldest_first(result.flows)
  claim every minute: Int {
    result.drawn_by(minute) == entry.left_over_by(ledger.all_readings(db), minute)
  }

  leftover.left_by(ledger.flows_of(db, entry), entry.miles, entry.opened, entry.closed, entry.water)
}

// What's left for turn `id`, if it opens at this minute of the current season.
fn left_for(db: State, id: Str, opened: Minute) -> Leftover {
  if not is_on(db, db.season_number) { return Leftover {} }

  (_, earlier) = turn_before(db, db.season_number, id, opened) else return Leftover {}
  left_by(db, earlier.entry)
}

// What's left for the running turn, or else for the next to open.
pub fn left_now(db: State) -> Leftover {
  left_for(db, db.open?.turn.id else "", db.open?.turn.opened else Int.max_value())
}

// What turn `id` of the current season catches, as the log stands.
pub fn amount(db: State, id: Str, miles: Miles, opened: Minute, closed: Minute) -> CubicFeet {
  claim if db.is_free_of_overlaps() {
    is_catch(db, db.season_number, id, miles, opened, closed, result)
  }

  claim result
    == if is_on(db, db.season_number)
        and turn_before(db, db.season_number, id, opened) is some((_, earlier)) {
          earlier.entry.passes_on(ledger.all_readings(db), miles, opened, closed)
        } else {
          0
        }

  left_for(db, id, opened).caught(miles, opened, closed)
}
