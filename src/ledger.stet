// Reads the saved rows as a Ditch, and writes water into the books. Callers check who is asking.
import calls
import ../share/ditch { Ditch, Gate }
import ../share/units { Minute, cubic_feet_per_acre_foot }
import ../share/water { Reading }
import ./state { Season, State }

pub fn season(db: State) -> Season {
  db.seasons.get(db.season_number) else fail calls.invalid("The season hasn't started yet.")
}

// It's none until the first season starts.
pub fn ditch_of(db: State, now: Minute) -> Ditch? {
  current = try db.seasons.get(db.season_number)
  Ditch {
    books: current.books,
    turn_per_share: current.turn_size.units * cubic_feet_per_acre_foot / 100,
    gates: gates(db),
    readings: readings_since(db, now),
  }
}

fn gates(db: State) -> List<Gate> {
  db.farms.all()
    .to_list()
    .map(((id, farm)) => Gate { id, name: farm.name, miles: farm.miles, shares: farm.shares })
}

// The reading that held at this time, and all the later ones.
pub fn readings_since(db: State, from: Minute) -> List<Reading> {
  first = db.readings.all().through(from).reversed().limit(1).keys().first() else from
  db.readings.all().from(first).to_list().map(((at, posted)) => Reading { at, flow: posted.flow })
}
