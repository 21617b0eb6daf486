// The rules about saved data. They run after every change, and nothing is saved if one is broken.
// `stet prove` shows that no mutation can break one that has a `proved require`. Until the first
// season `season_number` is 0, which lets the sample bring a past of its own.
part of state

pub State is saved_state.Stored {
  keeps_members = true
  keeps_jobs = true
  staff_role = Role.rider.rank()

  fn rules(before: State, after: State, edit tx: saved_state.Tx) {
    // A new table won't compile until it's listed here, and so gets a thought about its rules.
    State {
      names,
      farms: _,
      season_number: _,
      seasons: _,
      supply_changes: _,
      readings: _,
      open: _,
      turns: _,
      questions,
    } = after

    (is_rider, user_id, now) = (roles.is_rider(tx.role), copy tx.user_id, units.minute_of(tx.now))

    kept_names = tx.keeps_rule(
      "only the rider can set someone else's name",
      is_rider or names.all_changes(before.names, (member_id, _, _) => member_id == user_id),
    )
    proved require kept_names

    kept_farms = tx.keeps_rule(
      "only the rider changes the farms",
      is_rider or only_stands_aside(before, after, user_id),
    )
    proved require kept_farms

    kept_supply = tx.keeps_rule(
      "only the rider posts the flow and sets the supply",
      is_rider or has_same_supply(before, after),
    )
    proved require kept_supply

    kept_readings = tx.keeps_rule(
      "a reading never changes the past",
      before.season_number == 0 or keeps_past_readings(before, after, now),
    )
    proved require kept_readings

    kept_own_gate = tx.keeps_rule(
      "a grower reports only for their own gate",
      is_rider or only_reports_own_gate(before, after, user_id),
    )
    proved require kept_own_gate

    kept_one_holder = tx.keeps_rule(
      "a farm holds the turn until that turn is in the log",
      holds_turn_until_logged(before, after),
    )
    proved require kept_one_holder

    kept_call = tx.keeps_rule(
      "only a farm that's called takes the turn",
      only_called_opens(before, after, now),
    )
    proved require kept_call

    kept_opening = tx.keeps_rule(
      "a turn starts as it's reported, at its farm's distance",
      opens_as_reported(before, after, user_id, now),
    )
    proved require kept_opening

    kept_late_water = tx.keeps_rule(
      "a late opening had its season's supply to draw on all along",
      had_supply_since_opening(before, after),
    )
    proved require kept_late_water

    kept_pace = tx.keeps_rule(
      "a grower opens a gate only so often in a day",
      is_rider or opens_within_limit(before, after, now),
    )
    proved require kept_pace

    kept_log = tx.keeps_rule(
      "only the rider corrects a finished turn",
      is_rider or only_logs_running_turn(before, after),
    )
    proved require kept_log

    kept_closing = tx.keeps_rule(
      "a turn is logged just as it ran",
      logs_turn_as_it_ran(before, after, user_id, now),
    )
    proved require kept_closing

    kept_history = tx.keeps_rule(
      "no turn is erased, and a correction keeps what it said before",
      keeps_history(before, after),
    )
    proved require kept_history

    kept_signed = tx.keeps_rule(
      "a correction says who made it, and when",
      before.season_number == 0 or signs_corrections(before, after, user_id, now),
    )
    proved require kept_signed

    kept_dry_hours = tx.keeps_rule(
      "a turn that ran dry never holds more than it drew",
      credits_no_dry_hours(before, after),
    )
    proved require kept_dry_hours

    // This is checked for the sample's turns too, but only proved once there's a season.
    is_measured = measures_corrections(before, after, now)
    tx.guard_rule("a corrected or added turn holds just the water that's measured", is_measured)
    if not tx.skips_proof {
      proved require if before.season_number != 0 { is_measured }
    }

    kept_knock_ons = tx.keeps_rule(
      "a correction changes another turn only in its catch",
      knock_ons_change_only_catches(before, after),
    )
    proved require kept_knock_ons

    tx.guard_rule(
      "a turn catches just what the one before left for it",
      keeps_catches(before, after),
    )

    kept_deliveries = tx.keeps_rule(
      "changing the supply leaves past deliveries untouched",
      supply_spares_deliveries(before, after),
    )
    proved require kept_deliveries

    kept_old_seasons = tx.keeps_rule(
      "a season that has ended stays as it was",
      only_changes_current_season(before, after),
    )
    proved require kept_old_seasons

    kept_option = tx.keeps_rule(
      "whether gates catch water is fixed for the season",
      after.seasons.all_changes(before.seasons, (_, old_season, new_season) => {
        old_season is none or new_season?.is_catching == old_season?.is_catching
      }),
    )
    proved require kept_option

    kept_seasons_apart = tx.keeps_rule(
      "no turn is dated into an earlier season",
      dates_after_earlier_seasons(before, after),
    )
    proved require kept_seasons_apart

    kept_watered_farms = tx.keeps_rule(
      "a farm that has had a turn stays for the season",
      keeps_farms_with_turns(before, after),
    )
    proved require kept_watered_farms

    only_asks = questions.all_changes(before.questions, (_, old_row, new_row) => {
      old_row is none and new_row?.owner == user_id
    })

    kept_questions = tx.keeps_rule(
      "a grower asks in their own name, and only the rider answers",
      is_rider or only_asks,
    )
    proved require kept_questions

    kept_askers = tx.keeps_rule(
      "a question stays its asker's",
      questions.all_changes(before.questions, (_, old_row, new_row) => {
        old_row is none or new_row?.owner == old_row?.owner
      }),
    )
    proved require kept_askers

    kept_running_water = tx.keeps_rule(
      "what a running turn has had is never changed",
      keeps_running_water(before, after, now),
    )
    proved require kept_running_water

    // No change makes two turns overlap. This is proved without the checks in `invariants`.
    if not tx.skips_proof {
      proved require if before.is_valid() { after.is_valid() }

      // Nor does any leave a turn with the wrong catch. This is proved without the guard above.
      proved require if before.is_valid() and catches.are_all_right(before) {
        catches.are_all_right(after)
      }
    }
  }

  // A release also tests these on all the rows that it starts with.
  fn invariants(before: State, after: State, edit checks: saved_state.Checks) {
    kept_books = checks.keeps_rule("the books agree with the log", books_agree(before, after))
    proved require kept_books

    no_overlap = has_no_overlap(before, after)
    checks.guard_rule("no two turns overlap", no_overlap)

    in_order = log_ends_before_running_turn(before, after)
    checks.guard_rule("the log ends before the running turn starts", in_order)

    // Those two checks are enough to show that the rows that a release starts with are valid.
    proved require if before.is_valid() and checks.have_passed() and no_overlap and in_order {
      after.is_valid()
    }
  }
}

// ## What a grower may change

fn only_stands_aside(before: State, after: State, user_id: Str) -> Bool {
  after.farms.all_changes(before.farms, (_, old_farm, new_farm) => {
    (some(was), some(farm)) = (old_farm, new_farm) else return false
    was.grower_id == user_id and farm == Farm { ..was, is_standing_aside: farm.is_standing_aside }
  })
}

fn has_same_supply(before: State, after: State) -> Bool {
  after.season_number == before.season_number
    and after.readings.all_changes(before.readings, (_, _, _) => false)
    and after.supply_changes.all_changes(before.supply_changes, (_, _, _) => false)
    and after.seasons.all_changes(before.seasons, (_, old_season, new_season) => {
      (some(was), some(season)) = (old_season, new_season) else return false
      season.books.supply == was.books.supply and Season { ..season, books: was.books } == was
    })
}

fn only_reports_own_gate(before: State, after: State, user_id: Str) -> Bool {
  before.open == after.open
    or (is_theirs(before, before.open, user_id) and is_theirs(before, after.open, user_id))
}

fn is_theirs(db: State, open: OpenTurn?, user_id: Str) -> Bool {
  farm_id = open?.turn.farm_id else return true
  db.farms.get(farm_id)?.grower_id == user_id
}

fn opens_within_limit(before: State, after: State, now: Minute) -> Bool {
  (none, some(open)) = (before.open, after.open) else return true
  ledger.turns_in_last_day(before, open.turn.farm_id, now) < max_turns_a_day
}

// All that a grower can put in the log is the turn that they're closing.
fn only_logs_running_turn(before: State, after: State) -> Bool {
  after.turns.all_changes(before.turns, (id, _, _) => is_closing(before, after, id))
}

fn is_closing(before: State, after: State, turn_id: Str) -> Bool {
  before.open?.turn.id == turn_id and after.open is none
}

// ## What nobody may change

fn holds_turn_until_logged(before: State, after: State) -> Bool {
  open = before.open else return true
  after.open == open or (after.open is none and after.turns.has(open.turn.id))
}

fn only_called_opens(before: State, after: State, now: Minute) -> Bool {
  (none, some(open)) = (before.open, after.open) else return true
  ditch = ledger.ditch_of(after, now) catch _ { return false }
  ditch.gate(open.turn.farm_id) is some(gate) and ditch.is_called(gate)
}

fn opens_as_reported(before: State, after: State, user_id: Str, now: Minute) -> Bool {
  (none, some(open)) = (before.open, after.open) else return true
  is_timely = if open.turn.opening_reported is some(reported) {
    reported == now and is_within_hour_before(open.turn.opened, now)
  } else {
    open.turn.opened == ledger.first_free_minute(before, now)
  }

  after.farms.get(open.turn.farm_id)?.miles == open.turn.miles
    and open.opened_by == user_id
    and (before.season_number == 0 or is_timely)
}

// All that had left the headgate by a change of supply fits both the old figure and the new one. So
// a cut takes none of the turn's water away, and a raise or a new season makes none up.
fn had_supply_since_opening(before: State, after: State) -> Bool {
  (none, some(OpenTurn { turn, .. })) = (before.open, after.open) else return true
  if turn.opening_reported is none { return true }

  Season { started, books, .. } = after.seasons.get(after.season_number) else return false
  readings = ledger.readings_since(after, turn.opened)
  started <= turn.opened
    and after.supply_changes.all().under(after.season_number).values().all(change => {
      gone = books.delivered + books.lost + water.released(readings, turn.opened, change.at)
      change.at <= turn.opened
        or gone <= min(change.was, change.supply) * units.cubic_feet_per_acre_foot
    })
}

// This compares the whole row, so a field that's added later is covered too.
fn logs_turn_as_it_ran(before: State, after: State, user_id: Str, now: Minute) -> Bool {
  (some(OpenTurn { turn, opened_by }), none) = (before.open, after.open) else return true
  logged = after.turns.get(turn.id) else return false
  is_late = is_within_hour_before(logged.entry.closed, now)
  closed = if is_late { logged.entry.closed } else { now }
  entry = Entry {
    opened: turn.opened,
    closed: max(closed, turn.opened),
    miles: turn.miles,
    water: ledger.running_water(before, closed),
  }

  not before.turns.has(turn.id)
    and logged == Turn {
      season: before.season_number,
      farm_id: turn.farm_id,
      entry,
      opened_by,
      closed_by: user_id,
      opening_reported: turn.opening_reported,
      closing_reported: if is_late { now } else { none },
    }
}

fn is_within_hour_before(moved: Minute, now: Minute) -> Bool { now - 60 <= moved < now }

fn keeps_past_readings(before: State, after: State, now: Minute) -> Bool {
  after.readings.all_changes(
    before.readings,
    (at, _, _) => at >= ledger.first_free_minute(after, now),
  )
}

fn keeps_history(before: State, after: State) -> Bool {
  after.turns.all_changes(before.turns, (_, old_turn, new_turn) => {
    was = old_turn else return true
    turn = new_turn else return false
    correction = turn.corrections.last() else return false
    correction.was == was.entry
      and turn == Turn { ..was, entry: turn.entry, corrections: was.corrections + [correction] }
  })
}

fn signs_corrections(before: State, after: State, user_id: Str, now: Minute) -> Bool {
  after.turns.all_changes(before.turns, (id, old_turn, new_turn) => {
    if is_closing(before, after, id) { return true }
    corrections = new_turn?.corrections else return false
    last = corrections.last() else return false
    (last.at, last.by) == (now, user_id)
      and (old_turn is not none or (corrections.size == 1 and last.was is none))
  })
}

fn measures_corrections(before: State, after: State, now: Minute) -> Bool {
  after.turns.all_changes(before.turns, (id, old_turn, new_turn) => {
    if is_closing(before, after, id) { return true }
    turn = new_turn else return false
    if is_knock_on(turn) { return true }
    limit = if old_turn is some(was) { ledger.ran_dry_after(before, was) } else { none }
    farm = after.farms.get(turn.farm_id) else return false
    not farm.is_removed
      and (old_turn is not none or farm.miles == turn.entry.miles)
      and turn.entry.closed <= now
      and (turn.entry.is_struck or holds_measured_water(after, turn.entry, limit))
  })
}

fn holds_measured_water(db: State, entry: Entry, limit: CubicFeet?) -> Bool {
  claim result == entry.accounts_for(ledger.all_readings(db), limit)

  Entry { opened, closed, miles, .. } = entry
  readings: List<Reading> = if entry.flow is some(flow) {
    [Reading { at: opened, flow }]
  } else {
    ledger.readings_since(db, opened)
  }

  available = limit else (CubicFeet.of(water.released(readings, opened, closed)) else return false)
  entry.water == water.measure(readings, miles, opened, closed, available)
    .with_catch(miles, entry.water.caught)
}

// Whether a turn's latest correction came from a change to another turn. Its times and its own
// water then stay as they were, by the next rule, so the rules about those pass over it.
fn is_knock_on(turn: Turn) -> Bool { turn.corrections.last()?.knock_on_from is not none }

fn knock_ons_change_only_catches(before: State, after: State) -> Bool {
  after.turns.all_changes(before.turns, (_, old_turn, new_turn) => {
    turn = new_turn else return true
    if not is_knock_on(turn) { return true }
    (was, caught) = (old_turn?.entry else return false, turn.entry.water.caught)
    caught != was.water.caught
      and turn.entry == Entry { ..was, water: was.water.with_catch(was.miles, caught) }
  })
}

// A changed turn can affect only the one that followed it, and the one that follows it now.
fn keeps_catches(before: State, after: State) -> Bool {
  after.turns.all_changes(before.turns, (id, old_turn, new_turn) => {
    turn = new_turn else return true
    has_its_catch(after, id, turn.entry)
      and next_has_its_catch(after, id, turn.entry.closed)
      and next_has_its_catch(after, id, old_turn?.entry.closed else turn.entry.closed)
  })
}

fn has_its_catch(db: State, id: Str, entry: Entry) -> Bool {
  entry.is_struck
    or entry.water.caught == catches.amount(db, id, entry.miles, entry.opened, entry.closed)
}

fn next_has_its_catch(db: State, id: Str, closed: Minute) -> Bool {
  if not catches.is_on(db, db.season_number) { return true }

  (next_id, next) = catches.turn_after(db, db.season_number, id, closed) else return true
  has_its_catch(db, next_id, next.entry)
}

// Only a change to the log can change its catch, and nothing changes its own water.
fn keeps_running_water(before: State, after: State, now: Minute) -> Bool {
  if after.open != before.open { return true }

  (was, had) = (ledger.running_water(before, now), ledger.running_water(after, now))
  had == was
    or ((had.drawn(), had.in_ditch) == (was.drawn(), was.in_ditch)
      and not after.turns.all_changes(before.turns, (_, _, _) => false))
}

fn credits_no_dry_hours(before: State, after: State) -> Bool {
  after.turns.all_changes(before.turns, (_, old_turn, new_turn) => {
    (some(was), some(turn)) = (old_turn, new_turn) else return true
    limit = ledger.ran_dry_after(before, was) else return true
    is_knock_on(turn) or turn.entry.water.drawn() <= limit
  })
}

fn supply_spares_deliveries(before: State, after: State) -> Bool {
  after.seasons.all_changes(before.seasons, (_, old_season, new_season) => {
    was = old_season else return true
    new_season?.books.supply == was.books.supply
      or (after.open == before.open and after.turns.all_changes(before.turns, (_, _, _) => false))
  })
}

// The change that starts a season can't touch the one that it ends, or carry a turn over from it.
fn only_changes_current_season(before: State, after: State) -> Bool {
  current = after.season_number
  (current == before.season_number or (current > before.season_number and before.open is none))
    and after.seasons.all_changes(before.seasons, (season, _, _) => season == current)
    and after.turns.all_changes(before.turns, (_, old_turn, new_turn) => {
      (old_turn?.season else current) == current and new_turn?.season == current
    })
    and after.supply_changes.all_changes(before.supply_changes, (key, _, _) => key.0 == current)
    and after.questions.all_changes(before.questions, (key, _, _) => key.0 == current)
}

// This looks only at the turns that are corrected or added, since older ones may have such a date.
fn dates_after_earlier_seasons(before: State, after: State) -> Bool {
  after.turns.all_changes(before.turns, (id, _, new_turn) => {
    turn = new_turn else return true
    if turn.entry.is_struck or is_knock_on(turn) or is_closing(before, after, id) { return true }
    before.turns.all().to_list().all(((_, other)) => {
      other.season >= turn.season or other.entry.is_over_by(turn.entry.opened)
    })
  })
}

// Otherwise its water would be nobody's. No farm's row is erased, since the old logs name it.
fn keeps_farms_with_turns(before: State, after: State) -> Bool {
  after.farms.all_changes(before.farms, (id, old_farm, new_farm) => {
    farm = new_farm else return false
    not farm.is_removed or old_farm?.is_removed == true or not ledger.has_had_turn(after, id)
  })
}

// ## How the rows agree

// That no more is delivered and lost than the supply is a rule of the type Books.
fn books_agree(before: State, after: State) -> Bool {
  delivered_agrees = after.turns.totals_match(
    before.turns,
    key: turn => turn.season,
    amount: turn => turn.entry.water.delivered,
    totals: after.seasons,
    totals_before: before.seasons,
    total: season => season.books.delivered,
  )
  lost_agrees = after.turns.totals_match(
    before.turns,
    key: turn => turn.season,
    amount: turn => turn.entry.water.seeped + turn.entry.water.in_ditch - turn.entry.water.caught,
    totals: after.seasons,
    totals_before: before.seasons,
    total: season => season.books.lost,
  )

  delivered_agrees and lost_agrees
}

fn has_no_overlap(before: State, after: State) -> Bool {
  // A release starts from no rows, and a proof follows a walk of them all more easily.
  if before.turns.size() == 0 { return whole_log_has_no_overlap(after) }

  after.turns.all_changes(before.turns, (id, _, changed) => {
    entry = changed?.entry else return true
    overlaps_no_other(after, id, entry)
  })
}

fn whole_log_has_no_overlap(db: State) -> Bool {
  claim if result { db.is_free_of_overlaps() }

  db.turns.all().to_list().all(((id, turn)) => overlaps_no_other(db, id, turn.entry))
}

fn overlaps_no_other(db: State, id: Str, entry: Entry) -> Bool {
  claim result == every other_id: Text {
    if db.turns.row(other_id) is some(other) { other_id == id or not other.entry.overlaps(entry) }
  }

  db.turns.all()
    .to_list()
    .all(((other_id, other)) => other_id == id or not other.entry.overlaps(entry))
}

fn log_ends_before_running_turn(before: State, after: State) -> Bool {
  opened = after.open?.turn.opened else return true
  if before.open?.turn.opened != opened { return log_is_over_by(after, opened) }

  after.turns.all_changes(before.turns, (_, _, changed) => {
    entry = changed?.entry else return true
    entry.is_over_by(opened)
  })
}

fn log_is_over_by(db: State, minute: Minute) -> Bool {
  claim result == every id: Text {
    if db.turns.row(id) is some(turn) { turn.entry.is_over_by(minute) }
  }

  db.turns.all().to_list().all(((_, turn)) => turn.entry.is_over_by(minute))
}

pub spec fn State.is_free_of_overlaps(self) -> Bool {
  every id: Text {
    every other_id: Text {
      if (@turns.row(id), @turns.row(other_id)) is (some(turn), some(other)) {
        id == other_id or not turn.entry.overlaps(other.entry)
      }
    }
  }
}

spec fn State.runs_after_its_log(self) -> Bool {
  every id: Text {
    if (@turns.row(id), @open) is (some(logged), some(open)) {
      logged.entry.is_over_by(open.turn.opened)
    }
  }
}

// What a proof may take for granted about the rows that a change starts from.
pub spec fn State.is_valid(self) -> Bool { @is_free_of_overlaps() and @runs_after_its_log() }

pub proof fn new_state_is_valid() { claim State {}.is_valid() }
