// Who may do what: rules 1 to 3 in NOTES.md. No rule about saved data can say who sees a row, so
// the rest of rule 3 is in src/access.stet and src/privacy.stet.
part of state

fn check_who_changed_it(before: State, after: State, edit tx: saved_state.Tx) {
  (is_rider, user_id, now) = (roles.is_rider(tx.role), copy tx.user_id, units.minute_of(tx.now))

  kept_names = tx.keeps_rule(
    "only the rider can set someone else's name",
    is_rider or after.names.all_changes(before.names, (member_id, _, _) => member_id == user_id),
  )
  proved require kept_names

  // Rule 2.
  kept_farms = tx.keeps_rule(
    "only the rider changes the farms",
    is_rider or only_stands_aside(before, after, user_id),
  )
  proved require kept_farms

  // Rule 2.
  kept_supply = tx.keeps_rule(
    "only the rider posts the flow and sets the supply",
    is_rider or has_same_supply(before, after),
  )
  proved require kept_supply

  // Rule 1.
  kept_own_gate = tx.keeps_rule(
    "a grower reports only for their own gate",
    is_rider or only_reports_own_gate(before, after, user_id),
  )
  proved require kept_own_gate

  // This is among the other rules in NOTES.md, under "Sharing the water".
  kept_pace = tx.keeps_rule(
    "a grower opens a gate only so often in a day",
    is_rider or opens_within_limit(before, after, now),
  )
  proved require kept_pace

  // Rule 2.
  kept_log = tx.keeps_rule(
    "only the rider corrects a finished turn",
    is_rider or only_logs_running_turn(before, after),
  )
  proved require kept_log

  // Rule 3.
  kept_questions = tx.keeps_rule(
    "a grower asks in their own name, and only the rider answers",
    is_rider or only_asks(before, after, user_id),
  )
  proved require kept_questions

  // Rule 3.
  kept_askers = tx.keeps_rule("a question stays its asker's", keeps_askers(before, after))
  proved require kept_askers
}

fn only_stands_aside(before: State, after: State, user_id: Str) -> Bool {
  after.farms.all_changes(before.farms, (_, old_farm, new_farm) => {
    (some(was), some(farm)) = (old_farm, new_farm) else return false
    was.grower_id == user_id and farm == Farm { ..was, is_standing_aside: farm.is_standing_aside }
  })
}

fn has_same_supply(before: State, after: State) -> Bool {
  after.season_number == before.season_number
    and is_unchanged(before.readings, after.readings)
    and is_unchanged(before.supply_changes, after.supply_changes)
    and after.seasons.all_changes(before.seasons, (_, old_season, new_season) => {
      (some(was), some(season)) = (old_season, new_season) else return false
      season.books.supply == was.books.supply and Season { ..season, books: was.books } == was
    })
}

fn only_reports_own_gate(before: State, after: State, user_id: Str) -> Bool {
  before.open == after.open
    or (is_theirs(before, before.open, user_id) and is_theirs(before, after.open, user_id))
}

fn is_theirs(db: State, open: OpenTurn?, user_id: Str) -> Bool {
  farm_id = open?.turn.farm_id else return true
  db.farms.get(farm_id)?.grower_id == user_id
}

fn opens_within_limit(before: State, after: State, now: Minute) -> Bool {
  (none, some(open)) = (before.open, after.open) else return true
  ledger.turns_in_last_day(before, open.turn.farm_id, now) < max_turns_a_day
}

// All that a grower can put in the log is the turn that they're closing.
fn only_logs_running_turn(before: State, after: State) -> Bool {
  after.turns.all_changes(before.turns, (id, _, _) => is_closing(before, after, id))
}

fn only_asks(before: State, after: State, user_id: Str) -> Bool {
  after.questions.all_changes(before.questions, (_, old_row, new_row) => {
    old_row is none and new_row?.owner == user_id
  })
}

fn keeps_askers(before: State, after: State) -> Bool {
  after.questions.all_changes(before.questions, (_, old_row, new_row) => {
    old_row is none or new_row?.owner == old_row?.owner
  })
}
