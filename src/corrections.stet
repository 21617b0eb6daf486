// How the rider puts the log right. Each correction keeps what the turn said before.
import calls
import calls { Edit }
import server/backend { Staff, Tx }
import ../share/units
import ../share/units { CubicFeet, Flow, Miles, Minute, Reason }
import ../share/water
import ../share/water { Reading, Water }
import ./access
import ./catches
import ./ledger
import ./state
import ./state { Correction, Entry, State, Turn }

// With a `flow`, the turn is measured by that and not by the readings.
pub data TurnDetails { opened: Moment, closed: Moment, flow: Flow? = none, is_struck: Bool = false }

pub fn details_of(entry: Entry) -> TurnDetails {
  (opened, closed) = (units.moment_of(entry.opened), units.moment_of(entry.closed))
  TurnDetails { opened, closed, flow: entry.flow, is_struck: entry.is_struck }
}

// All that a correction can change. An added turn has only details, and takes its farm's distance.
pub data Correctable { details: TurnDetails, miles: Miles }

fn Correctable.new(entry: Entry) -> Correctable {
  Correctable { details: details_of(entry), miles: entry.miles }
}

export mutation correct(
  _: Staff,
  edit db: State,
  edit tx: Tx,
  id: Text,
  change: Edit<Correctable>,
  reason: Reason,
) -> Correctable {
  // The rider saw the turn's own distance, and the turn ends up at the one that he sent.
  claim if succeeds {
    (old db).turns.row(id)?.entry is some(was)
      and change.over(Correctable { details: details_of(was), miles: was.miles }) returns typed
      and db.turns.row(id)?.entry.miles == typed.miles
  }

  claim identical(db.farms, (old db).farms)
  claim if not catches.is_on(old db, (old db).season_number) {
    db.turns.differs_only_at((old db).turns, id)
  }

  claim if succeeds and (old db).turns.row(id) is some(turn) {
    only_knocks_on(old db, db, id, Cause {
      at: units.minute_of(tx.now),
      by: tx.user_id,
      reason,
      farm_id: turn.farm_id,
    })
  }

  claim if succeeds and (old db).is_valid() and catches.are_all_right(old db) {
    catches.are_all_right(db)
  }

  (turn, now) = (access.turn(db, id), units.minute_of(tx.now))
  if turn.season != db.season_number { fail calls.invalid("That turn's season is over.") }

  Correctable { details, miles } = change.over(Correctable(turn.entry))
  _ = access.farm(db, turn.farm_id)
  entry = entry_for(db, id, miles, details, ledger.ran_dry_after(db, turn), now)
  if entry == turn.entry { fail calls.invalid("That's what the log already says.") }

  correction = Correction { at: now, by: tx.user_id, reason, was: turn.entry }
  save(edit db, id, Turn { ..turn, entry }, correction)
  Correctable(entry)
}

// Adds a turn that nobody reported to season `meant_for`, and returns its id.
export mutation add_missed(
  _: Staff,
  edit db: State,
  edit tx: Tx,
  meant_for: Int,
  farm_id: Text,
  details: TurnDetails,
  reason: Reason,
) -> Text {
  // It goes into the season that it was meant for, or nowhere.
  claim if meant_for != (old db).season_number { fails and identical(db, old db) }
  claim if succeeds {
    db.turns.row(result)?.season == meant_for
      and db.seasons.differs_only_at((old db).seasons, meant_for)
  }

  claim if succeeds {
    only_knocks_on(old db, db, result, Cause {
      at: units.minute_of(tx.now),
      by: tx.user_id,
      reason,
      farm_id,
    })
  }

  claim if succeeds and (old db).is_valid() and catches.are_all_right(old db) {
    catches.are_all_right(db)
  }

  if meant_for != db.season_number {
    fail calls.invalid(
      "A new season has started, so this turn wasn't added. The season that it was meant for can no longer be corrected."
    )
  }

  (id, now) = (tx.new_id(), units.minute_of(tx.now))
  entry = entry_for(db, id, access.farm(db, farm_id).miles, details, none, now)
  turn = Turn { season: meant_for, farm_id, entry, opened_by: tx.user_id, closed_by: tx.user_id }
  save(edit db, id, turn, Correction { at: now, by: tx.user_id, reason, was: none })
  id
}

// ## Working out the entry

// `limit` is where the supply ran out during this turn, if it did.
fn entry_for(
  db: State,
  id: Str,
  miles: Miles,
  details: TurnDetails,
  limit: CubicFeet?,
  now: Minute,
) -> Entry {
  claim if succeeds {
    result.is_struck or result.accounts_for(ledger.all_readings(db), limit)
  }

  claim if succeeds and db.is_valid() { catches.fits(db, id, result) }

  (opened, closed) = (units.minute_of(details.opened), units.minute_of(details.closed))
  if closed < opened {
    fail calls.invalid("A gate can't close before it opens.", field: "closed")
  }

  if closed > now {
    fail calls.invalid("That time hasn't come yet.", field: "closed")
  }

  if opened < ledger.season(db).started - minutes_in_a_year {
    fail calls.invalid("That's more than a year before the season started.", field: "opened")
  }

  var entry = Entry {
    opened,
    closed,
    miles,
    water: Water {},
    flow: details.flow,
    is_struck: details.is_struck,
  }

  if entry.is_struck { return entry }

  check_after_earlier_seasons(db, opened)
  check_ditch_was_free(db, id, entry)
  flows = ledger.flows_of(db, entry)
  check_flow_is_known(flows, opened)
  available = limit else (CubicFeet.of(water.released(flows, opened, closed)) else fail too_much())
  entry.water = water.measure(flows, miles, opened, closed, available)
    .with_catch(miles, catches.amount(db, id, miles, opened, closed))
  entry
}

const minutes_in_a_year = 366 * 24 * 60

// The rider may start a season late, so this goes by the earlier seasons' turns, and not by when
// this one started.
fn check_after_earlier_seasons(db: State, opened: Minute) {
  turns = db.turns.all().to_list()
  if turns.any(
    ((_, turn)) => turn.season < db.season_number and not turn.entry.is_over_by(opened)
  ) {
    fail calls.invalid("That time belongs to an earlier season.", field: "opened")
  }
}

fn check_ditch_was_free(db: State, id: Str, entry: Entry) {
  claim if succeeds and db.open is some(open) { entry.closed <= open.turn.opened }
  claim if succeeds {
    every other_id: Text {
      if db.turns.row(other_id) is some(other) { other_id == id or not other.entry.overlaps(entry) }
    }
  }

  for other_id, other in db.turns.all().to_map() {
    if other_id != id and other.entry.overlaps(entry) { fail clash_with(db, other.farm_id) }
  }

  if db.open is some(open) and entry.closed > open.turn.opened {
    fail clash_with(db, open.turn.farm_id)
  }
}

fn clash_with(db: State, farm_id: Str) -> calls.CallError {
  name = db.farms.get(farm_id)?.name else "Another farm"
  calls.invalid("{name} had the turn for part of that time, and only one gate can be open at once.")
}

fn check_flow_is_known(flows: [Reading], opened: Minute) {
  if not (flows.first() is some(first) and first.at <= opened) {
    fail calls.invalid("No reading had been posted by then, so enter the flow.", field: "flow")
  }
}

// ## Saving it

// Puts a corrected or added turn in the log, with this correction at the end of its history. The
// other turns' catches and the books then follow.
fn save(edit db: State, id: Str, turn: Turn, correction: Correction) {
  proved require turn.season == db.season_number
  proved require if correction.was is some(was) {
    db.turns.row(id) is some(logged) and logged.season == turn.season and logged.entry == was
  }

  proved require if db.is_valid() { catches.fits(db, id, turn.entry) }
  claim if succeeds { state.books_agree(old db, db) }
  claim if succeeds and (old db).is_valid() and catches.are_all_right(old db) {
    catches.are_all_right(db)
  }

  Correction { at, by, reason, was, .. } = correction
  (returned, taken) = (was?.water else Water {}, turn.entry.water)
  check_water_is_there(db, returned, taken, at)
  saved = Turn { ..turn, corrections: turn.corrections + [correction] }
  if was is none { db.turns.insert(id, saved) } else { db.turns.put(id, saved) }
  proof catches.only_followers_are_affected(old db, db, id, was?.closed, turn.entry)

  cause = Cause { at, by, reason, farm_id: turn.farm_id }
  gained = knock_on(edit db, id, was?.closed, turn.entry.closed, cause)
  prove if (old db).is_valid() { db.is_valid() }
  prove if (old db).is_valid() and catches.are_all_right(old db) { catches.are_all_right(db) }
  rebook(edit db, returned, taken, gained)
}

fn check_water_is_there(db: State, returned: Water, taken: Water, now: Minute) {
  ledger.check_not_run_dry(db, now)
  unshared = ledger.season(db).books.unshared() + returned.drawn()
  if taken.drawn() + ledger.running_water(db, now).drawn() > unshared { fail too_much() }
}

// The rider's change to a turn at this farm, as it's noted in each turn whose catch it changes.
data Cause { at: Minute, by: Text, reason: Reason, farm_id: Text }

// Works out the catches of the turn that followed turn `id` and the one that follows it now, and
// returns how much more they're credited. What a turn leaves doesn't depend on what it caught, so
// the change goes no further. An added turn has no `was_closed`, and nothing followed it.
fn knock_on(edit db: State, id: Str, was_closed: Minute?, closed: Minute, cause: Cause) -> Int {
  if not catches.is_on(db, db.season_number) { return 0 }

  followed = if was_closed is some(at) {
    catches.turn_after(db, db.season_number, id, at)?.0
  } else {
    none
  }

  follows = catches.turn_after(db, db.season_number, id, closed)?.0
  var gained = 0
  if followed is some(other_id) { gained += recatch(edit db, other_id, cause) }
  if follows is some(other_id) and follows != followed {
    gained += recatch(edit db, other_id, cause)
  }

  gained
}

spec fn only_knocks_on(before: State, after: State, id: Text, cause: Cause) -> Bool {
  every other_id: Text {
    other_id == id or is_same_or_recaught(before, after, other_id, cause)
  }
}

// Whether a turn is as it was, or else has another catch, and its cause in its history.
spec fn is_same_or_recaught(before: State, after: State, id: Text, cause: Cause) -> Bool {
  if after.turns.row(id) == before.turns.row(id) { return true }

  (some(was), some(turn)) = (before.turns.row(id), after.turns.row(id)) else return false
  (caught, Cause { at, by, reason, farm_id }) = (turn.entry.water.caught, cause)
  was.season == before.season_number
    and caught != was.entry.water.caught
    and turn == Turn {
      ..was,
      entry: Entry { ..was.entry, water: was.entry.water.with_catch(was.entry.miles, caught) },
      corrections: was.corrections
        + [Correction { at, by, reason, was: was.entry, knock_on_from: farm_id }],
    }
}

fn recatch(edit db: State, id: Str, cause: Cause) -> Int {
  proved require db.turns.row(id)?.season == db.season_number
  claim identical(db, State { ..old db, turns: db.turns })
    and db.turns.differs_only_at((old db).turns, id)
  claim is_same_or_recaught(old db, db, id, cause)
  claim (old db).turns.row(id) is some(was)
    and db.turns.row(id) is some(turn)
    and turn.season == was.season
    and turn.entry.water.delivered == was.entry.water.delivered + result
    and turn.entry.water.lost() == was.entry.water.lost() - result
  claim if (old db).is_valid() { db.is_valid() }
  claim if (old db).is_valid() and catches.is_on(old db, (old db).season_number) {
    every other_id: Text {
      if other_id == id or catches.is_right(old db, other_id) { catches.is_right(db, other_id) }
    }
  } by {
    catches.catch_goes_no_further(old db, db, id)
  }

  turn = db.turns.get(id) else panic("it was found in the log")
  was = turn.entry
  caught = catches.amount(db, id, was.miles, was.opened, was.closed)
  if caught == was.water.caught { return 0 }

  entry = Entry { ..was, water: was.water.with_catch(was.miles, caught) }
  Cause { at, by, reason, farm_id } = cause
  correction = Correction { at, by, reason, was, knock_on_from: farm_id }
  db.turns.put(id, Turn { ..turn, entry, corrections: turn.corrections + [correction] })
  entry.water.delivered - was.water.delivered
}

// Puts one turn's water back in the books, and takes another's out.
fn rebook(edit db: State, returned: Water, taken: Water, gained: Int) {
  proved require db.seasons.row(db.season_number)?.books is some(books)
    and taken.drawn() <= books.unshared() + returned.drawn()

  var season = ledger.season(db)
  season.books = season.books.corrected(returned, taken, gained)
  db.seasons.put(db.season_number, season)
}

fn too_much() -> calls.CallError {
  calls.invalid("That would take more water than is left in the season's supply.")
}
