// These tests break each rule on purpose. The mutations never do, so nothing else would notice if a
// rule were weakened or removed.

import ../share/ditch { acre_foot }

const noon = 12 * 60  // Each edit is made at this time.

// Ann farms at the head of the ditch, and Bo at its tail.
fn two_farms() -> State {
  var db = State {}
  db.farms.insert("head", Farm { name: "Head", miles: 0, shares: 10, grower_id: "ann" })
  db.farms.insert("tail", Farm { name: "Tail", miles: 9, shares: 10, grower_id: "bo" })
  db.season_number = 1
  books = Books { supply: 100 * acre_foot }
  db.seasons.insert(1, Season { name: "Summer", started: 0, turn_size: 0.5, books })
  db.readings.insert(0, PostedReading { flow: 12.1, posted_by: "rider" })
  db
}

// Returns the name of the first rule that the edit breaks, or "" if it's allowed.
fn broken_by(user_id: Str, before: State, make_edit: fn(edit State)) -> Text {
  role = if user_id == "rider" { Role.rider } else { Role.grower }
  var after = copy before, tx = saved_state.fake_tx(user_id, units.moment_of(noon), role.rank())
  make_edit(edit after)
  saved_state.run_rules(before, after, edit tx)
  if tx.broken_rule is some(rule) { "{rule.text()}" } else { "" }
}

test "only the rider can set someone else's name" {
  expect broken_by(each("ann", "rider"), two_farms(), db => db.names.put("ann", "Ann")) == ""
  expect broken_by("bo", two_farms(), db => db.names.put("ann", "Ann"))
    == "only the rider can set someone else's name"
}

test "only the rider changes the farms" {
  (id, bigger) =
    (each("head", "new"), Farm { name: "Head", miles: 0, shares: 99, grower_id: "ann" })
  expect broken_by("rider", two_farms(), db => db.farms.put(id, bigger)) == ""
  expect broken_by("ann", two_farms(), db => db.farms.put(id, bigger))
    == "only the rider changes the farms"
}

fn set_supply(edit db: State, acre_feet: Int) {
  _ = db.seasons.update(1, season => { season.books.supply = acre_feet * acre_foot })
}

test "only the rider posts the flow and sets the supply" {
  (user_id, rule) =
    each(("rider", ""), ("ann", "only the rider posts the flow and sets the supply"))
  reading = PostedReading { flow: 1, posted_by: user_id }
  expect broken_by(user_id, two_farms(), db => db.readings.put(noon, reading)) == rule
  expect broken_by(user_id, two_farms(), db => set_supply(edit db, 200)) == rule
  expect broken_by(user_id, two_farms(), db => { db.season_number = 2 }) == rule
}

test "a reading never changes the past" {
  reading = PostedReading { flow: 1, posted_by: "rider" }
  expect broken_by("rider", two_farms(), db => db.readings.put(each(0, noon - 1), reading))
    == "a reading never changes the past"
}
