// These tests break each rule on purpose. The mutations never do, so nothing else would notice if a
// rule were weakened or removed.

// Ann farms at the head of the ditch, and Bo at its tail.
fn two_farms() -> State {
  var db = State {}
  db.farms.insert("head", Farm { name: "Head", miles: 0, shares: 10, grower_id: "ann" })
  db.farms.insert("tail", Farm { name: "Tail", miles: 9, shares: 10, grower_id: "bo" })
  db
}

// Returns the name of the first rule that the edit breaks, or "" if it's allowed.
fn broken_by(user_id: Str, before: State, make_edit: fn(edit State)) -> Text {
  role = if user_id == "rider" { Role.rider } else { Role.grower }
  var after = copy before, tx = saved_state.fake_tx(user_id, Moment.epoch(), role.rank())
  make_edit(edit after)
  saved_state.run_rules(before, after, edit tx)
  if tx.broken_rule is some(rule) { "{rule.text()}" } else { "" }
}

test "only the rider can set someone else's name" {
  expect broken_by(each("ann", "rider"), two_farms(), db => db.names.put("ann", "Ann")) == ""
  expect broken_by("bo", two_farms(), db => db.names.put("ann", "Ann"))
    == "only the rider can set someone else's name"
}

test "only the rider changes the farms" {
  (id, bigger) =
    (each("head", "new"), Farm { name: "Head", miles: 0, shares: 99, grower_id: "ann" })
  expect broken_by("rider", two_farms(), db => db.farms.put(id, bigger)) == ""
  expect broken_by("ann", two_farms(), db => db.farms.put(id, bigger))
    == "only the rider changes the farms"
}
