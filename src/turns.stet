// The log of finished turns, which everyone with an account may read.
import server/backend { User }
import ../share/ditch { Books }
import ../share/units { CubicFeet, Miles, Minute }
import ../share/water { Water }
import ./access
import ./account
import ./catches
import ./corrections
import ./corrections { TurnDetails }
import ./state { Entry, Farm, State, Turn }
import ./ledger

pub table Remark | label: Str {
  as_reported    | "As reported"
  corrected      | "Corrected"
  added          | "Added later"
  struck         | "Struck out"
}

// One telling of a turn: the log's now, or what it said before a correction.
pub data Version { details: TurnDetails, miles: Miles, water: Water }

pub data LoggedTurn {
  key id: Text,
  farm: Text,
  version: Version,
  remark: Remark,
  passed_on: CubicFeet,  // How much of its water the next finished turn caught.
}

pub data ListedSeason { key number: Int, name: Text }

pub data Log {
  seasons: List<ListedSeason>,
  shown: Int,
  books: Books,
  turns: List<LoggedTurn>,
  may_correct: Bool,
}

pub data LoggedCorrection {
  at: Minute,
  by: Text,
  reason: Text,
  was: Version?,         // It's none if this is the correction that added the turn.
  knock_on_from: Text?,  // The farm whose turn the rider changed, if that changed this catch.
}

pub data TurnPage {
  turn: LoggedTurn,
  farm_miles: Miles,   // Where its gate is now.
  caught_from: Text?,  // These two farms are named only if some water was caught.
  caught_by: Text?,
  opened_by: Text,
  closed_by: Text,
  opening_reported: Minute?,  // These two are given only if the report was late.
  closing_reported: Minute?,
  has_run_dry: Bool,
  corrections: List<LoggedCorrection>,  // newest first
  may_correct: Bool,
  may_ask: Bool,
}

fn Version.new(entry: Entry) -> Version {
  Version { details: corrections.details_of(entry), miles: entry.miles, water: entry.water }
}

fn farm_of(db: State, farm_id: Str) -> Farm {
  db.farms.get(farm_id) else panic("a farm's row is never deleted")
}

fn LoggedTurn.new(db: State, id: Str, turn: Turn, passed_on: CubicFeet) -> LoggedTurn {
  LoggedTurn {
    id,
    farm: farm_of(db, turn.farm_id).name,
    version: Version(turn.entry),
    remark: remark_on(turn),
    passed_on,
  }
}

fn remark_on(turn: Turn) -> Remark {
  if turn.entry.is_struck { return :struck }
  last = turn.corrections.last() else return :as_reported
  if last.was is none { :added } else { :corrected }
}

// Gives a season's turns, newest first. It's none if there's no such season.
export query log(user: User, db: State, season: Int?) -> Log? {
  shown = season else db.season_number
  books = (try db.seasons.get(shown)).books
  turns = db.turns.all_with_key(it => it.season, shown).to_list()
  Log {
    seasons: db.seasons.all()
      .reversed()
      .to_list()
      .map(((number, it)) => ListedSeason { number, name: it.name }),
    shown,
    books,
    may_correct: access.may_correct(db, user, shown),
    turns: newest_first(db, turns),
  }
}

// What a turn passed on is what the next turn that ran caught. `one` finds that by
// `catches.catcher_from`, which searches the season's log, and doing so for every turn would be
// slow in a long season. So this carries each catch back in one pass. whole_season.tests compares
// both with the model.
fn newest_first(db: State, turns: [(Text, Turn)]) -> List<LoggedTurn> {
  var logged = List<LoggedTurn>(), next_catch: CubicFeet = 0
  for (id, turn) in turns.sorted_by(((_, it)) => it.entry.opened).reversed() {
    has_run = turn.entry.has_run()
    logged.push(LoggedTurn(db, id, turn, if has_run { next_catch } else { 0 }))
    if has_run { next_catch = turn.entry.water.caught }
  }

  logged
}

export query one(user: User, db: State, id: Text) -> TurnPage {
  turn = access.turn(db, id)
  (giver, catcher) = (catches.giver_to(db, id, turn), catches.catcher_from(db, id, turn))
  TurnPage {
    turn: LoggedTurn(db, id, turn, catcher?.entry.water.caught else 0),
    caught_from: giver.map(it => farm_of(db, it.farm_id).name),
    caught_by: catcher.map(it => farm_of(db, it.farm_id).name),
    farm_miles: farm_of(db, turn.farm_id).miles,
    opened_by: account.name_of(db, turn.opened_by),
    closed_by: account.name_of(db, turn.closed_by),
    opening_reported: turn.opening_reported,
    closing_reported: turn.closing_reported,
    has_run_dry: ledger.ran_dry_after(db, turn) == turn.entry.water.drawn(),
    corrections: turn.corrections.reversed().map(it => LoggedCorrection {
      at: it.at,
      by: account.name_of(db, it.by),
      reason: it.reason,
      was: it.was.map(entry => Version(entry)),
      knock_on_from: it.knock_on_from.map(farm_id => farm_of(db, farm_id).name),
    }),
    may_correct: access.may_correct(db, user, turn.season),
    may_ask: access.refusal_to_ask(db, user, turn) is none,
  }
}
