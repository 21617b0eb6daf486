// Who may see and do what. An export that takes `Staff` is only for riders. Every other test of who
// the caller is belongs here.
import calls
import server/backend { Tx, User }
import server/private_rows
import server/private_rows { Private }
import ../share/units
import ./ledger
import ./roles
import ./state { Farm, Question, State, Turn, max_turns_a_day }

pub fn farm(db: State, id: Str) -> Farm {
  if db.farms.get(id) is some(saved) and not saved.is_removed { return saved }
  fail calls.not_found("That farm isn't on the ditch.")
}

pub fn turn(db: State, id: Str) -> Turn {
  db.turns.get(id) else fail calls.not_found("That turn isn't in the log.")
}

pub fn own_gates(db: State, user: User) -> List<Text> {
  db.farms.all().keys().filter(id => db.farms.get(id)?.grower_id == user.id)
}

// Returns the farm if the caller may report for its gate.
pub fn gate(db: State, tx: Tx, farm_id: Str) -> Farm {
  saved = farm(db, farm_id)
  if saved.grower_id != tx.user_id and not roles.is_rider(tx.role) {
    fail calls.forbidden("You can only report for your own gate.")
  }

  saved
}

pub fn check_may_open(db: State, tx: Tx, farm_id: Str) {
  _ = gate(db, tx, farm_id)
  turns = ledger.turns_in_last_day(db, farm_id, units.minute_of(tx.now))
  if turns >= max_turns_a_day and not roles.is_rider(tx.role) {
    fail calls.invalid("This gate has opened {turns} times in a day. Ask the rider to open it.")
  }
}

pub fn may_correct(db: State, user: User, season: Int) -> Bool {
  roles.is_rider(user.role) and season == db.season_number
}

// Returns why the user may not ask about this turn, or none if they may.
pub fn refusal_to_ask(db: State, user: User, saved: Turn) -> Str? {
  if db.farms.get(saved.farm_id)?.grower_id != user.id {
    return "You can only ask about your own turns."
  }

  if saved.season != db.season_number { "That turn's season is over." } else { none }
}

// This season's questions that the user may read, oldest first. Replies are made from these alone,
// so that no count or refusal can depend on anyone else's.
pub fn questions(db: State, user: User) -> List<((Int, Text), Private<Question>)> {
  claim identical(result, readable_questions(db, user))

  rows = db.questions.all().under(db.season_number).to_list()
  prove every (key, _) in rows { key.0 == db.season_number }
  prove every i in 1..rows.size { rows[i - 1].0 < rows[i].0 }
  prove rows.strictly_sorted((a, b) => a.0 < b.0)
  prove every row in rows { db.questions.entries().has(row) }
  prove every row in db.questions.entries() { row.0.0 != db.season_number or rows.has(row) }
  readable = rows.filter(((_, stored)) => stored.owner == user.id or roles.is_rider(user.role))
  prove every row in readable { readable_questions(db, user).has(row) }
  proof same_members_sorted(readable, readable_questions(db, user), (a, b) => a.0 < b.0)
  readable
}

pub spec fn readable_questions(db: State, user: User) -> List<((Int, Text), Private<Question>)> {
  db.questions.entries().filter((((season, _), stored)) => {
    season == db.season_number and (stored.owner == user.id or user.role >= roles.Role.rider.rank())
  })
}

// Returns none if the user may not read it.
pub fn question(user: User, stored: Private<Question>) -> read Question? {
  from stored

  claim if result is not none {
    stored.owner == user.id or user.role >= roles.Role.rider.rank()
  }

  if stored.owner != user.id and not roles.is_rider(user.role) { return none }
  stored.read(private_rows.read_as(stored.owner))
}
