// What the rider sets for the whole ditch: the season, its supply, and the flow.
import calls
import calls { Edit, Seen }
import server/backend { Staff, Tx }
import ../share/ditch { Books }
import ../share/units
import ../share/units { Flow, Minute, Name, Reason, Supply, TurnSize, cubic_feet_per_acre_foot }
import ./account
import ./ledger
import ./state { PostedReading, Season, State, SupplyChange }

pub data SeasonDetails { name: Name, turn_size: TurnSize = 0.5 }
pub data ListedReading { key at: Minute, flow: Flow, posted_by: Text }

pub data Desk {
  season_number: Int,
  details: SeasonDetails,
  supply: Int,
  is_catching: Bool,
  latest_readings: List<ListedReading>,
}

fn SeasonDetails.new(season: Season) -> SeasonDetails {
  SeasonDetails { name: season.name, turn_size: season.turn_size }
}

fn supply_of(season: Season) -> Int { season.books.supply / cubic_feet_per_acre_foot }

// It's none until the first season starts.
export query desk(_: Staff, db: State) -> Desk? {
  season = try db.seasons.get(db.season_number)
  latest = db.readings.all().reversed().limit(5).to_list()
  Desk {
    season_number: db.season_number,
    details: SeasonDetails(season),
    supply: supply_of(season),
    is_catching: season.is_catching,
    latest_readings: latest.map(((at, posted)) => ListedReading {
      at,
      flow: posted.flow,
      posted_by: account.name_of(db, posted.posted_by),
    }),
  }
}

// `ending` is the number of the season that the rider means to end, or 0 if there's none yet.
export mutation start(
  _: Staff,
  edit db: State,
  edit tx: Tx,
  ending: Int,
  details: SeasonDetails,
  supply: Supply,
  is_catching: Bool = false,
) {
  if ending != db.season_number { fail calls.invalid("Someone has just started a new season.") }

  if db.open is not none { fail calls.invalid("A gate is still open. Close it first.") }

  db.season_number += 1
  db.seasons.insert(db.season_number, Season {
    name: details.name,
    started: units.minute_of(tx.now),
    turn_size: details.turn_size,
    books: Books { supply: supply * cubic_feet_per_acre_foot },
    is_catching,
  })
}

// Two seasons can have the same figures, so a change names the one that it's meant for.
fn season_to_change(db: State, meant_for: Int) -> Season {
  season = ledger.season(db)
  if meant_for != db.season_number {
    fail calls.invalid("A new season has started, so nothing was changed. Check it, and try again.")
      .with_code("new_season")
  }

  season
}

export mutation update(
  _: Staff,
  edit db: State,
  meant_for: Int,
  change: Edit<SeasonDetails>,
) -> SeasonDetails {
  claim db.seasons.differs_only_at((old db).seasons, meant_for)

  season = season_to_change(db, meant_for)
  details = change.over(SeasonDetails(season))
  db.seasons.put(db.season_number, Season {
    ..season,
    name: details.name,
    turn_size: details.turn_size,
  })

  details
}

// Only what's still unshared goes up or down.
export mutation set_supply(
  _: Staff,
  edit db: State,
  edit tx: Tx,
  meant_for: Int,
  seen_supply: Seen<Int>,
  supply: Supply,
  reason: Reason,
) {
  claim if meant_for != (old db).season_number { fails and identical(db, old db) }
  claim if succeeds {
    db.seasons.row(meant_for)?.books.supply == supply * cubic_feet_per_acre_foot
  }

  (season, now) = (season_to_change(db, meant_for), units.minute_of(tx.now))
  was = supply_of(season)
  seen_supply.check_unchanged(was, "Someone has just changed the supply. Check it, and try again.")
  if supply == was {
    fail calls.invalid("That's what the supply is now.", field: "supply")
  }

  ledger.check_not_run_dry(db, now)
  gone = season.books.delivered + season.books.lost + ledger.running_water(db, now).drawn()
  if supply * cubic_feet_per_acre_foot < gone {
    least = gone.ceil_div(cubic_feet_per_acre_foot).with_commas()
    fail calls.invalid(
      "That's less than has already left the headgate. The least that it can be is {least} acre-feet.",
      field: "supply",
    )
  }

  books = season.books.with_supply(supply * cubic_feet_per_acre_foot)
  db.seasons.put(db.season_number, Season { ..season, books })
  db.supply_changes.insert((db.season_number, tx.new_id()), SupplyChange {
    at: now,
    was,
    supply,
    reason,
  })
}

export mutation post_flow(_: Staff, edit db: State, edit tx: Tx, flow: Flow) {
  _ = ledger.season(db)
  ledger.post_reading(edit db, units.minute_of(tx.now), PostedReading {
    flow,
    posted_by: tx.user_id,
  })
}
