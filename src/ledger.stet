// Reads the saved rows as a Ditch, and writes water into the books. Callers check who is asking,
// and gate_refusals.stet decides when a gate can't open or close.
part proofs/ledger

import calls
import ../share/ditch { Ditch, Gate, Running }
import ../share/plan
import ../share/units { CubicFeet, Minute, MinutesAgo, cubic_feet_per_acre_foot }
import ../share/water
import ../share/water { Reading, Water }
import ./catches
import ./gate_refusals
import ./state { Entry, Farm, OpenTurn, PostedReading, Season, State, Turn }

// ## Reading

pub fn season(db: State) -> Season {
  db.seasons.get(db.season_number) else fail calls.invalid("The season hasn't started yet.")
}

pub fn ditch_of(db: State, now: Minute) -> Ditch {
  claim fails == (db.seasons.row(db.season_number) is none)
  claim if succeeds {
    result.books == db.seasons.row(db.season_number)?.books
      and result.running == db.open?.turn
      and result.is_catching == db.seasons.row(db.season_number)?.is_catching
      and are_the_farms(db, result.gates)
      and result.readings == readings_since(db, db.open?.turn.opened else now)
  }

  current = season(db)
  Ditch {
    books: current.books,
    turn_per_share: current.turn_size.units * cubic_feet_per_acre_foot / 100,
    gates: gates(db),
    readings: readings_since(db, db.open?.turn.opened else now),
    running: db.open?.turn,
    is_catching: current.is_catching,
    leftover: catches.left_now(db),
  }
}

// The farms that are on the ditch now, with their ids.
pub fn farms(db: State) -> List<(Text, Farm)> {
  db.farms.all().to_list().filter(((_, farm)) => not farm.is_removed)
}

pub spec fn logged_this_season(db: State) -> List<(Text, Turn)> {
  db.turns.entries().filter(((_, turn)) => turn.season == db.season_number)
}

fn turns_this_season(db: State) -> List<(Text, Turn)> {
  claim identical(result, logged_this_season(db))

  turns = db.turns.all_with_key(it => it.season, db.season_number).to_list()
  proof same_members_sorted(turns, logged_this_season(db), (a, b) => a.0 < b.0)
  turns
}

pub fn has_had_turn(db: State, farm_id: Str) -> Bool {
  claim result
    == (db.open?.turn.farm_id == farm_id
      or any (_, turn) in logged_this_season(db) { turn.farm_id == farm_id })

  db.open?.turn.farm_id == farm_id
    or turns_this_season(db).any(((_, turn)) => turn.farm_id == farm_id)
}

// It counts this season's finished turns, by when they opened.
pub fn turns_in_last_day(db: State, farm_id: Str, now: Minute) -> Int {
  claim result == logged_this_season(db)
    .count(((_, turn)) => { turn.farm_id == farm_id and now - turn.entry.opened < 1440 })

  turns_this_season(db).count(((_, turn)) => {
    turn.farm_id == farm_id and turn.entry.opened > now - 24 * 60
  })
}

// All that the log says a farm has had this season.
pub spec fn credited(db: State, farm_id: Str) -> Int {
  logged_this_season(db).sum(((_, turn)) => {
    if turn.farm_id == farm_id { turn.entry.water.delivered } else { 0 }
  })
}

// Each farm on the ditch has one gate, with its saved figures and its total from the log.
pub spec fn are_the_farms(db: State, gates: [Gate]) -> Bool {
  spec has_only_farms = every gate in gates {
    db.farms.row(gate.id) is some(farm)
      and not farm.is_removed
      and (gate.name, gate.miles, gate.shares) == (farm.name, farm.miles, farm.shares)
      and gate.is_standing_aside == farm.is_standing_aside
      and gate.delivered == credited(db, gate.id)
  }

  spec has_every_farm = every (id, farm) in db.farms.entries() {
    farm.is_removed or any gate in gates { gate.id == id }
  }

  has_only_farms and has_every_farm and gates.all_distinct(gate => gate.id)
}

fn gates(db: State) -> List<Gate> {
  claim are_the_farms(db, result)

  turns = turns_this_season(db)
  farms(db).map(((id, farm)) => Gate {
    id,
    name: farm.name,
    miles: farm.miles,
    shares: farm.shares,
    delivered: delivered_to(id, turns),
    is_standing_aside: farm.is_standing_aside,
  })
}

fn delivered_to(farm_id: Str, turns: [(Text, Turn)]) -> Int {
  turns.sum(((_, turn)) => if turn.farm_id == farm_id { turn.entry.water.delivered } else { 0 })
}

// Every reading that has been posted, oldest first.
pub spec fn all_readings(db: State) -> List<Reading> {
  db.readings.entries().map(((at, posted)) => Reading { at, flow: posted.flow })
}

// The reading that held at this time, and all the later ones.
pub fn readings_since(db: State, from: Minute) -> List<Reading> {
  claim water.are_oldest_first(result)
  claim every to: Minute {
    water.flowed(result, from, to) == water.flowed(all_readings(db), from, to)
  }

  all = db.readings.all().to_list().map(((at, posted)) => Reading { at, flow: posted.flow })
  first = all.find_last_where(reading => reading.at <= from) else 0
  prove every to: Minute {
    water.flowed(all[first..], from, to) == water.flowed(all, from, to)
  } by {
    water.earlier_readings_are_spent(all, first, from, to)
  }

  all[first..]
}

// What a turn is measured by: the rider's own figure if he gave one, and otherwise the readings.
pub fn flows_of(db: State, entry: Entry) -> List<Reading> {
  if entry.flow is some(flow) { return [Reading { at: entry.opened, flow }] }

  readings_since(db, entry.opened)
}

// What the running turn has had so far.
pub fn running_water(db: State, now: Minute) -> Water {
  claim if (db.open?.turn, db.seasons.row(db.season_number)?.books) is (some(turn), some(books)) {
    result.is_measured(all_readings(db), turn.miles, turn.opened, now, books.unshared())
      and result.caught == catches.amount(db, turn.id, turn.miles, turn.opened, now)
  } else {
    result == Water {}
  }

  turn = db.open?.turn else return Water {}
  books = db.seasons.get(db.season_number)?.books else return Water {}
  water.measure(readings_since(db, turn.opened), turn.miles, turn.opened, now, books.unshared())
    .with_catch(turn.miles, catches.amount(db, turn.id, turn.miles, turn.opened, now))
}

// If the supply ran out before this turn's gate was closed, this is all that the turn could draw.
pub fn ran_dry_after(db: State, turn: Turn) -> CubicFeet? {
  claim if turn.as_reported() is some(entry)
      and entry.water.drawn() < water.flowed(all_readings(db), entry.opened, entry.closed) {
    result == entry.water.drawn()
  } else {
    result is none
  }

  entry = try turn.as_reported()
  released = water.released(readings_since(db, entry.opened), entry.opened, entry.closed)
  if entry.water.drawn() < released { entry.water.drawn() } else { none }
}

// This is now, unless the server's clock has been set back to before the end of a turn.
pub fn first_free_minute(db: State, now: Minute) -> Minute {
  claim result >= now and every (_, turn) in db.turns.entries() { turn.entry.closed <= result }
  claim result == now or any (_, turn) in db.turns.entries() { turn.entry.closed == result }

  max(now, db.turns.all().values().map(turn => turn.entry.closed).max() else now)
}

// If water were added to the books while a gate stood open on an empty ditch, its farm would be
// credited for the hours in which it had none.
pub fn check_not_run_dry(db: State, now: Minute) {
  if db.open is not none and running_water(db, now).drawn() == season(db).books.unshared() {
    fail calls.invalid("The supply ran out during the turn that's running. Close its gate first.")
  }
}

// ## Writing

// A reading holds from now on. It replaces one from the same minute, and any that are dated later,
// as they can be once the clock has been set back.
pub fn post_reading(edit db: State, now: Minute, reading: PostedReading) {
  claim db.readings.row(first_free_minute(old db, now)) == reading

  // No water that has run by now is changed, whichever turn it went to.
  claim every from: Minute {
    every to: Minute {
      if to <= first_free_minute(old db, now) {
        water.flowed(all_readings(db), from, to) == water.flowed(all_readings(old db), from, to)
      }
    }
  } by {
    later_readings_change_nothing(old db, db, from, to)
  }

  at = first_free_minute(db, now)
  _ = db.readings.remove_range(:between(at, Int.max_value()))
  db.readings.put(at, reading)
}

pub fn open_gate(
  edit db: State,
  turn_id: Str,
  farm_id: Str,
  now: Minute,
  user_id: Str,
  minutes_ago: MinutesAgo = 0,
) {
  claim identical(db, State { ..old db, open: db.open })
  claim if (old db).is_valid() { db.is_valid() }

  // A farm that's called and reports on the spot is never refused while the ditch is free and
  // flowing.
  claim if ditch_of(old db, now) returns ditch {
    succeeds
      == (ditch.running is none
        and ditch.flow() > 0
        and ditch.gate(farm_id) is some(gate)
        and ditch.is_called(gate)
        and (minutes_ago == 0 or gate_refusals.could_have_opened(old db, now - minutes_ago)))
  }

  ditch = ditch_of(db, now)
  gate = ditch.gate(farm_id) else fail calls.not_found("That farm isn't on the ditch.")
  gate_refusals.check_opening(db, ditch, gate, now, minutes_ago)
  turn = Running {
    id: turn_id,
    farm_id,
    miles: gate.miles,
    opened: if minutes_ago > 0 { now - minutes_ago } else { first_free_minute(db, now) },
    goal: plan.goal(ditch, gate),
    opening_reported: if minutes_ago > 0 { now } else { none },
  }

  db.open = OpenTurn { turn, opened_by: user_id }
}

// Returns what the turn brought.
pub fn close_gate(edit db: State, now: Minute, user_id: Str, minutes_ago: MinutesAgo = 0) -> Water {
  claim identical(db, State { ..old db, open: db.open, seasons: db.seasons, turns: db.turns })
  claim if (old db).is_valid() and succeeds { db.is_valid() }
  claim if (old db).is_valid() and catches.are_all_right(old db) and succeeds {
    catches.are_all_right(db)
  }

  claim every id: Text {
    db.turns.row(id) == (old db).turns.row(id) or db.turns.row(id)?.corrections.size == 0
  }

  OpenTurn { turn, opened_by } = copy db.open else fail calls.invalid("No gate is open.")
  gate_refusals.check_closing(turn, now, minutes_ago)
  had = running_water(db, now - minutes_ago)
  entry = Entry {
    opened: turn.opened,
    closed: max(now - minutes_ago, turn.opened),
    miles: turn.miles,
    water: had,
  }

  var current = season(db)
  current.books = current.books.plus(had)
  db.seasons.put(db.season_number, current)
  db.turns.insert(turn.id, Turn {
    season: db.season_number,
    farm_id: turn.farm_id,
    entry,
    opened_by,
    closed_by: user_id,
    opening_reported: turn.opening_reported,
    closing_reported: if minutes_ago > 0 { now } else { none },
  })

  db.open = none
  had
}
