// Lemmas about which catches a change can affect.
part of catches

// Whether a turn leaves the same water in the ditch in both, whatever it caught.
pub spec fn leaves_the_same(a: State, b: State, id: Text) -> Bool {
  (some(was), some(turn)) =
    (a.turns.row(id), b.turns.row(id)) else return a.turns.row(id) == b.turns.row(id)
  (x, y) = (was.entry, turn.entry)
  (was.season, x.opened, x.closed, x.miles, x.flow, x.is_struck, x.water.in_ditch)
    == (turn.season, y.opened, y.closed, y.miles, y.flow, y.is_struck, y.water.in_ditch)
}

// A change to one turn's catch makes no other wrong.
pub proof fn catch_goes_no_further(a: State, b: State, id: Text) {
  require identical(b, State { ..a, turns: b.turns })
  require b.turns.differs_only_at(a.turns, id) and leaves_the_same(a, b, id)
  claim every other_id: Text {
    if other_id != id and is_right(a, other_id) { is_right(b, other_id) }
  }

  claim if a.is_free_of_overlaps() { b.is_free_of_overlaps() }
}

// Whether an entry can go in this season's log under this id: the ditch was free, and it has its
// catch.
pub spec fn fits(db: State, id: Text, entry: Entry) -> Bool {
  spec overlaps_none = every other_id: Text {
    if db.turns.row(other_id) is some(other) { other_id == id or not other.entry.overlaps(entry) }
  }

  db.seasons.row(db.season_number) is not none
    and (entry.is_struck
      or (overlaps_none
        and entry.closed <= (db.open?.turn.opened else entry.closed)
        and is_catch(
          db, db.season_number, id, entry.miles, entry.opened, entry.closed, entry.water.caught,
        )))
}

// Such an entry affects only the turn that followed the one that it replaces, and the turn that
// follows it now.
pub proof fn only_followers_are_affected(
  a: State,
  b: State,
  id: Text,
  was_closed: Minute?,
  entry: Entry,
) {
  spec season = a.season_number

  require identical(b, State { ..a, turns: b.turns }) and b.turns.differs_only_at(a.turns, id)
  require b.turns.row(id) is some(turn) and turn.season == season and turn.entry == entry
  require if a.turns.row(id) is some(was) {
    was.season == season and was.entry.closed == was_closed
  }

  require if a.is_valid() { fits(a, id, entry) }

  claim if a.is_valid() { b.is_valid() and is_right(b, id) }
  claim every other_id: Text {
    if a.is_valid() and is_right(a, other_id) and not is_right(b, other_id) {
      is_on(a, season)
        and (is_just_after(b, other_id, season, id, entry.closed)
          or (was_closed is some(at) and is_just_after(b, other_id, season, id, at)))
    }
  }

  prove if a.is_valid() { b.is_valid() }
  prove if a.is_valid() { is_right(b, id) }
}
