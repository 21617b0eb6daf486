// The farms on the ditch, as the rider keeps them.
import calls
import calls { Edit, Seen }
import unicode
import server/backend { Staff, Tx }
import ../share/ditch { max_farms }
import ../share/units { Miles, Name, Shares }
import ./access
import ./account
import ./ledger
import ./state { Farm, State }

pub data FarmDetails { name: Name, miles: Miles, shares: Shares, grower_id: Text? = none }
pub data ListedFarm { key id: Text, details: FarmDetails, grower_name: Text? }

fn FarmDetails.new(farm: Farm) -> FarmDetails {
  FarmDetails { name: farm.name, miles: farm.miles, shares: farm.shares, grower_id: farm.grower_id }
}

// Gives the farms from the head of the ditch to its tail.
export query list(_: Staff, db: State) -> List<ListedFarm> {
  listed = ledger.farms(db).map(((id, farm)) => ListedFarm {
    id,
    details: FarmDetails(farm),
    grower_name: farm.grower_id.map(grower_id => account.name_of(db, grower_id)),
  })

  listed.sorted_by(farm => farm.details.miles)
}

export mutation add(_: Staff, edit db: State, edit tx: Tx, details: FarmDetails) -> Text {
  if ledger.farms(db).size >= max_farms {
    fail calls.invalid("The board has room for {max_farms} farms, and it's full.")
  }

  id = tx.new_id()
  check_details(db, id, details)
  FarmDetails { name, miles, shares, grower_id } = details
  db.farms.insert(id, Farm { name, miles, shares, grower_id })
  id
}

export mutation update(
  _: Staff,
  edit db: State,
  id: Text,
  change: Edit<FarmDetails>,
) -> FarmDetails {
  saved = access.farm(db, id)
  details = change.over(FarmDetails(saved))
  check_details(db, id, details)
  FarmDetails { name, miles, shares, grower_id } = details
  db.farms.put(id, Farm { ..saved, name, miles, shares, grower_id })
  details
}

// A farm that has had a turn stays until the season is over, or its water would be nobody's.
export mutation remove(_: Staff, edit db: State, id: Text, seen: Seen<FarmDetails>) {
  saved = access.farm(db, id)
  seen.check_unchanged(FarmDetails(saved))
  if ledger.has_had_turn(db, id) {
    fail calls.invalid("{saved.name} has had a turn this season, so it stays until the next.")
  }

  db.farms.put(id, Farm { ..saved, grower_id: none, is_removed: true })
}

fn check_details(db: State, id: Str, details: FarmDetails) {
  name_key = unicode.name_key(details.name)
  for (other_id, other) in ledger.farms(db) {
    if other_id != id and unicode.name_key(other.name) == name_key {
      fail calls.invalid("Another farm already has that name.", field: "name")
    }
  }

  if details.grower_id is some(grower_id) and not db.names.has(grower_id) {
    fail calls.invalid("That person no longer has an account.", field: "grower_id")
  }
}

// Takes every gate away from someone whose account is being deleted.
pub fn release_gates(edit db: State, grower_id: Str) {
  for id, farm in db.farms.all().to_map() {
    invariant every key: Text {
      db.farms.row(key)?.is_removed == (old db).farms.row(key)?.is_removed
    }

    if farm.grower_id == grower_id { db.farms.put(id, Farm { ..farm, grower_id: none }) }
  }
}
