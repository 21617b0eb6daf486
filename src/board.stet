// What everyone sees, visitors included. So it names farms, and never people.
import server/backend { Now }
import ../share/ditch { Ditch }
import ../share/units
import ../share/units { Minute }
import ./ledger
import ./state { State }

pub data SupplyNotice { at: Minute, was: Int, supply: Int, reason: Text }

// The page works out the standings from `ditch`, a minute at a time, so that the board moves
// between one report and the next. It counts on from `as_of`, since its own clock may be wrong.
pub data Board { as_of: Moment, season: Text, ditch: Ditch, supply_notices: List<SupplyNotice> }

// It's none until the first season starts.
export query current(db: State, now: Now) -> Board? by anyone {
  changes = db.supply_changes.all().under(db.season_number).reversed().values()
  Board {
    as_of: now,
    season: (try db.seasons.get(db.season_number)).name,
    ditch: ledger.ditch_of(db, units.minute_of(now)),
    supply_notices: changes.map(it => SupplyNotice {
      at: it.at,
      was: it.was,
      supply: it.supply,
      reason: it.reason,
    }),
  }
}
