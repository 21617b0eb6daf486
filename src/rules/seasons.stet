// The seasons: rules 12 to 15 in NOTES.md. Rule 11 is in `invariants`. Rule 16 is about what a
// request asked for, so it's claimed by the mutations in src/seasons.stet and src/corrections.stet.
part of state

fn check_seasons(before: State, after: State, edit tx: saved_state.Tx) {
  now = units.minute_of(tx.now)

  // Rule 12.
  kept_readings = tx.keeps_rule(
    "a reading never changes the past",
    before.season_number == 0 or keeps_past_readings(before, after, now),
  )
  proved require kept_readings

  // Rule 12.
  kept_deliveries = tx.keeps_rule(
    "changing the supply leaves past deliveries untouched",
    supply_spares_deliveries(before, after),
  )
  proved require kept_deliveries

  // Rule 13.
  kept_old_seasons = tx.keeps_rule(
    "a season that has ended stays as it was",
    only_changes_current_season(before, after),
  )
  proved require kept_old_seasons

  // Rule 15.
  kept_option = tx.keeps_rule(
    "whether gates catch water is fixed for the season",
    keeps_catching_option(before, after),
  )
  proved require kept_option

  // Rule 14.
  kept_seasons_apart = tx.keeps_rule(
    "no turn is dated into an earlier season",
    dates_after_earlier_seasons(before, after),
  )
  proved require kept_seasons_apart

  // This is among the other rules in NOTES.md, under "The rider's work".
  kept_watered_farms = tx.keeps_rule(
    "a farm that has had a turn stays for the season",
    keeps_farms_with_turns(before, after),
  )
  proved require kept_watered_farms

  // Rule 12.
  kept_running_water = tx.keeps_rule(
    "what a running turn has had is never changed",
    keeps_running_water(before, after, now),
  )
  proved require kept_running_water
}

fn keeps_past_readings(before: State, after: State, now: Minute) -> Bool {
  after.readings.all_changes(
    before.readings,
    (at, _, _) => at >= ledger.first_free_minute(after, now),
  )
}

fn supply_spares_deliveries(before: State, after: State) -> Bool {
  after.seasons.all_changes(before.seasons, (_, old_season, new_season) => {
    was = old_season else return true
    new_season?.books.supply == was.books.supply
      or (after.open == before.open and is_unchanged(before.turns, after.turns))
  })
}

// The change that starts a season can't touch the one that it ends, or carry a turn over from it.
fn only_changes_current_season(before: State, after: State) -> Bool {
  current = after.season_number
  (current == before.season_number or (current > before.season_number and before.open is none))
    and after.seasons.all_changes(before.seasons, (season, _, _) => season == current)
    and after.turns.all_changes(before.turns, (_, old_turn, new_turn) => {
      (old_turn?.season else current) == current and new_turn?.season == current
    })
    and after.supply_changes.all_changes(before.supply_changes, (key, _, _) => key.0 == current)
    and after.questions.all_changes(before.questions, (key, _, _) => key.0 == current)
}

fn keeps_catching_option(before: State, after: State) -> Bool {
  after.seasons.all_changes(before.seasons, (_, old_season, new_season) => {
    old_season is none or new_season?.is_catching == old_season?.is_catching
  })
}

// This looks only at the turns that are corrected or added, since older ones may have such a date.
fn dates_after_earlier_seasons(before: State, after: State) -> Bool {
  after.turns.all_changes(before.turns, (id, _, new_turn) => {
    turn = new_turn else return true
    if turn.entry.is_struck or is_knock_on(turn) or is_closing(before, after, id) { return true }
    before.turns.all().to_list().all(((_, other)) => {
      other.season >= turn.season or other.entry.is_over_by(turn.entry.opened)
    })
  })
}

// Otherwise its water would be nobody's. No farm's row is erased, since the old logs name it.
fn keeps_farms_with_turns(before: State, after: State) -> Bool {
  after.farms.all_changes(before.farms, (id, old_farm, new_farm) => {
    farm = new_farm else return false
    not farm.is_removed or old_farm?.is_removed == true or not ledger.has_had_turn(after, id)
  })
}

// Only a change to the log can change its catch, and nothing changes its own water.
fn keeps_running_water(before: State, after: State, now: Minute) -> Bool {
  if after.open != before.open { return true }

  (was, had) = (ledger.running_water(before, now), ledger.running_water(after, now))
  had == was
    or ((had.drawn(), had.in_ditch) == (was.drawn(), was.in_ditch)
      and not is_unchanged(before.turns, after.turns))
}
