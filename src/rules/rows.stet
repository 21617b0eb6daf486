// How the rows agree with one another, for `invariants`: rule 11 in NOTES.md, and rule 5's
// overlaps.
part of state

// That no more is delivered and lost than the supply is a rule of the type Books.
pub fn books_agree(before: State, after: State) -> Bool {
  delivered_agrees = after.turns.totals_match(
    before.turns,
    key: turn => turn.season,
    amount: turn => turn.entry.water.delivered,
    totals: after.seasons,
    totals_before: before.seasons,
    total: season => season.books.delivered,
  )
  lost_agrees = after.turns.totals_match(
    before.turns,
    key: turn => turn.season,
    amount: turn => turn.entry.water.seeped + turn.entry.water.in_ditch - turn.entry.water.caught,
    totals: after.seasons,
    totals_before: before.seasons,
    total: season => season.books.lost,
  )

  delivered_agrees and lost_agrees
}

fn has_no_overlap(before: State, after: State) -> Bool {
  // A release starts from no rows, and a proof follows a walk of them all more easily.
  if before.turns.size() == 0 { return whole_log_has_no_overlap(after) }

  after.turns.all_changes(before.turns, (id, _, changed) => {
    entry = changed?.entry else return true
    overlaps_no_other(after, id, entry)
  })
}

fn whole_log_has_no_overlap(db: State) -> Bool {
  claim if result { db.is_free_of_overlaps() }

  db.turns.all().to_list().all(((id, turn)) => overlaps_no_other(db, id, turn.entry))
}

fn overlaps_no_other(db: State, id: Str, entry: Entry) -> Bool {
  claim result == every other_id: Text {
    if db.turns.row(other_id) is some(other) { other_id == id or not other.entry.overlaps(entry) }
  }

  db.turns.all()
    .to_list()
    .all(((other_id, other)) => other_id == id or not other.entry.overlaps(entry))
}

fn log_ends_before_running_turn(before: State, after: State) -> Bool {
  opened = after.open?.turn.opened else return true
  if before.open?.turn.opened != opened { return log_is_over_by(after, opened) }

  after.turns.all_changes(before.turns, (_, _, changed) => {
    entry = changed?.entry else return true
    entry.is_over_by(opened)
  })
}

fn log_is_over_by(db: State, minute: Minute) -> Bool {
  claim result == every id: Text {
    if db.turns.row(id) is some(turn) { turn.entry.is_over_by(minute) }
  }

  db.turns.all().to_list().all(((_, turn)) => turn.entry.is_over_by(minute))
}

pub spec fn State.is_free_of_overlaps(self) -> Bool {
  every id: Text {
    every other_id: Text {
      if (@turns.row(id), @turns.row(other_id)) is (some(turn), some(other)) {
        id == other_id or not turn.entry.overlaps(other.entry)
      }
    }
  }
}

spec fn State.runs_after_its_log(self) -> Bool {
  every id: Text {
    if (@turns.row(id), @open) is (some(logged), some(open)) {
      logged.entry.is_over_by(open.turn.opened)
    }
  }
}

// What a proof may take for granted about the rows that a change starts from.
pub spec fn State.is_valid(self) -> Bool { @is_free_of_overlaps() and @runs_after_its_log() }

pub proof fn new_state_is_valid() { claim State {}.is_valid() }
