// These tests break each rule on purpose. The mutations never do, so nothing else would notice if a
// rule were weakened or removed.

import ../share/fixtures { acre_foot }

const noon = 12 * 60  // Each edit is made at this time.

// Ann farms at the head of the ditch, and Bo at its tail.
fn two_farms() -> State {
  var db = State {}
  db.farms.insert("head", Farm { name: "Head", miles: 0, shares: 10, grower_id: "ann" })
  db.farms.insert("tail", Farm { name: "Tail", miles: 9, shares: 10, grower_id: "bo" })
  db.season_number = 1
  books = Books { supply: 100 * acre_foot }
  db.seasons.insert(1, Season { name: "Summer", started: 0, turn_size: 0.5, books })
  db.readings.insert(0, PostedReading { flow: 12.1, posted_by: "rider" })
  db
}

// Returns the name of the first rule that the edit breaks, or "" if it's allowed.
fn broken_by(user_id: Str, before: State, make_edit: fn(edit State)) -> Text {
  role = if user_id == "rider" { Role.rider } else { Role.grower }
  var after = copy before, tx = saved_state.fake_tx(user_id, units.moment_of(noon), role.rank())
  make_edit(edit after)
  saved_state.run_rules(before, after, edit tx)
  if tx.broken_rule is some(rule) { "{rule.text()}" } else { "" }
}

test "only the rider can set someone else's name" {
  expect broken_by(each("ann", "rider"), two_farms(), db => db.names.put("ann", "Ann")) == ""
  expect broken_by("bo", two_farms(), db => db.names.put("ann", "Ann"))
    == "only the rider can set someone else's name"
}

test "only the rider changes the farms" {
  (id, bigger) =
    (each("head", "new"), Farm { name: "Head", miles: 0, shares: 99, grower_id: "ann" })
  expect broken_by("rider", two_farms(), db => db.farms.put(id, bigger)) == ""
  expect broken_by("ann", two_farms(), db => db.farms.put(id, bigger))
    == "only the rider changes the farms"
}

fn set_supply(edit db: State, acre_feet: Int) {
  _ = db.seasons.update(1, season => { season.books.supply = acre_feet * acre_foot })
}

test "only the rider posts the flow and sets the supply" {
  (user_id, rule) =
    each(("rider", ""), ("ann", "only the rider posts the flow and sets the supply"))
  reading = PostedReading { flow: 1, posted_by: user_id }
  expect broken_by(user_id, two_farms(), db => db.readings.put(noon, reading)) == rule
  expect broken_by(user_id, two_farms(), db => set_supply(edit db, 200)) == rule
  expect broken_by(user_id, two_farms(), db => { db.season_number = 2 }) == rule
}

test "a reading never changes the past" {
  reading = PostedReading { flow: 1, posted_by: "rider" }
  expect broken_by("rider", two_farms(), db => db.readings.put(each(0, noon - 1), reading))
    == "a reading never changes the past"
}

test "a reading never changes a finished turn, even one that the clock says is still to end" {
  var before = two_farms()
  force_open(edit before, "head", 0)
  _ = ledger.close_gate(edit before, noon + 60, "ann")

  (at, rule) = each((noon + 60, ""), (noon + 59, "a reading never changes the past"))
  reading = PostedReading { flow: 1, posted_by: "rider" }
  expect broken_by("rider", before, db => db.readings.put(at, reading)) == rule
}

test "a grower may stand their own farm aside, and no other" {
  stand_aside = each("head", "tail")
  broken = broken_by("ann", two_farms(), db => {
    _ = db.farms.update(stand_aside, farm => { farm.is_standing_aside = true })
  })

  expect broken == if stand_aside == "head" { "" } else { "only the rider changes the farms" }
}

// Opens a gate with none of the ledger's checks.
fn force_open(edit db: State, farm_id: Str, opened: Minute, by: Str = "rider") {
  miles = db.farms.get(farm_id)?.miles else panic("there's no such farm")
  turn = Running { id: "{farm_id} at {opened}", farm_id, miles, opened, goal: 0 }
  db.open = OpenTurn { turn, opened_by: by }
}

// Ann had an hour's turn, under the id "head at 0", and Bo has had nothing.
fn after_a_turn() -> State {
  var db = two_farms()
  force_open(edit db, "head", 0)
  _ = ledger.close_gate(edit db, 60, "ann")
  db
}

// Bo's gate has since been open for two hours.
fn during_a_turn() -> State {
  var db = after_a_turn()
  force_open(edit db, "tail", noon - 120)
  db
}

// Rewrites a turn, by default Ann's, and keeps its history and the books in step.
fn rewrite_turn(edit db: State, make_edit: fn(edit Turn), id: Str = "head at 0") {
  var turn = db.turns.get(id) else panic("that turn is in the log")
  was = copy turn.entry
  turn.corrections.push(Correction { at: noon, by: "rider", reason: "Why", was })
  make_edit(edit turn)
  _ = db.seasons.update(turn.season, season => {
    season.books.delivered += turn.entry.water.delivered - was.water.delivered
    season.books.lost += turn.entry.water.lost() - was.water.lost()
  })

  db.turns.put(id, turn)
}

// Cuts Ann's turn to half an hour, as a proper correction would.
fn halve_turn(edit db: State) {
  rewrite_turn(edit db, turn => {
    turn.entry.closed = 30
    turn.entry.water.delivered = acre_foot / 2
  })
}

test "a grower reports only for their own gate" {
  (user_id, rule) =
    each(("bo", ""), ("rider", ""), ("ann", "a grower reports only for their own gate"))
  expect broken_by(user_id, after_a_turn(), db => force_open(edit db, "tail", noon, by: user_id))
    == rule
  expect broken_by(user_id, during_a_turn(), db => {
    _ = ledger.close_gate(edit db, noon, user_id)
  }) == rule
}

test "a farm holds the turn until that turn is in the log" {
  rule = "a farm holds the turn until that turn is in the log"
  expect broken_by("rider", during_a_turn(), db => force_open(edit db, "head", noon)) == rule
  expect broken_by("bo", during_a_turn(), db => force_open(edit db, "tail", noon)) == rule
  expect broken_by("bo", during_a_turn(), db => { db.open = none }) == rule
}

test "only a farm that's called takes the turn" {
  expect broken_by(each("ann", "rider"), after_a_turn(), db => force_open(edit db, "head", noon))
    == "only a farm that's called takes the turn"
}

test "a grower opens a gate only so often in a day" {
  rule = "a grower opens a gate only so often in a day"
  (user_id, count, at, broken) = each(
    ("ann", 48, noon - 1439, rule),
    ("ann", 48, noon - 1440, ""),
    ("ann", 47, noon, ""),
    ("rider", 48, noon, ""),
  )

  var before = two_farms()
  entry = Entry { opened: at, closed: at, miles: 0, water: Water {} }
  turn = Turn { season: 1, farm_id: "head", entry, opened_by: "ann", closed_by: "ann" }
  for id in 0..count { before.turns.insert("{id}", turn) }
  expect broken_by(user_id, before, db => force_open(edit db, "head", noon, by: user_id)) == broken
}

test "only the rider corrects a finished turn" {
  rule = "only the rider corrects a finished turn"
  expect broken_by("rider", after_a_turn(), db => halve_turn(edit db)) == ""
  expect broken_by("ann", after_a_turn(), db => halve_turn(edit db)) == rule

  // Bo tries it while closing his own gate.
  broken = broken_by("bo", during_a_turn(), db => {
    _ = ledger.close_gate(edit db, noon, "bo")
    halve_turn(edit db)
  })

  expect broken == rule
}

test "a turn starts as it's reported, at its farm's distance" {
  (user_id, slip) = (each("bo", "rider"), each("", "earlier", "later", "nearer", "someone else"))
  broken = broken_by(user_id, after_a_turn(), db => {
    force_open(edit db, "tail", noon, by: user_id)
    if edit db.open is some(open) {
      match slip {
        "earlier" => open.turn.opened -= 1
        "later" => open.turn.opened += 1
        "nearer" => open.turn.miles = 0
        "someone else" => open.opened_by = "ann"
        else => {}
      }
    }
  })

  expect broken
    == if slip == "" { "" } else { "a turn starts as it's reported, at its farm's distance" }
}

test "a late opening goes back no more than an hour, and says when it was reported" {
  rule = "a turn starts as it's reported, at its farm's distance"
  (opened, reported, expected) = each(
    (noon - 1, noon, ""),
    (noon - 60, noon, ""),
    (noon - 61, noon, rule),
    (noon, noon, rule),
    (noon + 1, noon, rule),
    (noon - 30, noon - 1, rule),
  )

  user_id = each("bo", "rider")
  broken = broken_by(user_id, after_a_turn(), db => {
    force_open(edit db, "tail", opened, by: user_id)
    if edit db.open is some(open) { open.turn.opening_reported = reported }
  })

  expect broken == expected
}

// Bo reports that his gate opened this long before noon.
fn open_late(edit db: State, minutes_ago: Int) {
  force_open(edit db, "tail", noon - minutes_ago, by: "bo")
  if edit db.open is some(open) { open.turn.opening_reported = noon }
}

test "a late opening had its season's supply to draw on all along" {
  rule = "a late opening had its season's supply to draw on all along"
  (minutes_ago, expected) = each((30, ""), (31, rule))

  // Ann has drawn one acre-foot, and each half hour at this flow draws another.
  var before = after_a_turn()
  before.readings.put(60, PostedReading { flow: 24.2, posted_by: "rider" })
  cut = SupplyChange { at: noon, was: 100, supply: 2, reason: "Dry" }
  match each("cut", "raise", "new season") {
    "cut" => before.supply_changes.put((1, "c"), cut)
    "raise" => before.supply_changes.put((1, "c"), SupplyChange { ..cut, was: 2, supply: 100 })
    else => _ = before.seasons.update(1, season => { season.started = noon - 30 })
  }

  expect broken_by("bo", before, db => open_late(edit db, minutes_ago)) == expected
}

test "a turn is logged just as it ran" {
  (user_id, rule) = (each("bo", "rider"), "a turn is logged just as it ran")

  // Bo tries to be charged for one hour in place of two, with no sign of a late report.
  expect broken_by(user_id, during_a_turn(), db => {
    _ = ledger.close_gate(edit db, noon - 60, user_id)
  }) == rule

  slip = each(0..12)
  broken = broken_by(user_id, during_a_turn(), db => {
    _ = ledger.close_gate(edit db, noon, user_id)
    _ = db.turns.update("tail at {noon - 120}", turn => match slip {
      0 => turn.entry.opened += 1
      1 => turn.entry.closed -= 1
      2 => turn.entry.miles = 0
      3 => turn.entry.water = Water { seeped: turn.entry.water.drawn() }
      4 => turn.entry.flow = 1
      5 => turn.season = 2
      6 => turn.farm_id = "head"
      7 => turn.opened_by = "ann"
      8 => turn.closed_by = "ann"
      9 => turn.closing_reported = noon
      10 => turn.opening_reported = noon
      else => turn.corrections.push(Correction { at: noon, by: "rider", reason: "Why", was: none })
    })
  })

  expect broken == rule
}

test "a late closing goes back no more than an hour, and says when it was reported" {
  rule = "a turn is logged just as it ran"
  (closed, reported, expected) = each(
    (noon - 1, noon, ""),
    (noon - 60, noon, ""),
    (noon - 61, noon, rule),
    (noon + 1, noon, rule),
    (noon - 30, noon - 1, rule),
  )

  user_id = each("bo", "rider")
  broken = broken_by(user_id, during_a_turn(), db => {
    _ = ledger.close_gate(edit db, closed, user_id)
    _ = db.turns.update("tail at {noon - 120}", turn => { turn.closing_reported = reported })
  })

  expect broken == expected
}

test "no turn is erased, and a correction keeps what it said before" {
  rule = "no turn is erased, and a correction keeps what it said before"
  expect broken_by("rider", after_a_turn(), db => db.turns.remove("head at 0")) == rule

  slip = each("no record", "wrong record", "opening's report", "closing's report", "another farm")
  broken = broken_by("rider", after_a_turn(), db => {
    halve_turn(edit db)
    _ = db.turns.update("head at 0", turn => match slip {
      "no record" => turn.corrections.clear()
      "wrong record" => turn.corrections[0].was = turn.entry
      "opening's report" => turn.opening_reported = 1
      "closing's report" => turn.closing_reported = 61
      else => turn.farm_id = "tail"
    })
  })

  expect broken == rule
}

const measured_rule = "a corrected or added turn holds just the water that's measured"

test "a corrected turn holds just the water that's measured" {
  slip = each(0..7)
  broken = broken_by("rider", after_a_turn(), db => {
    rewrite_turn(edit db, turn => match slip {
      0 => turn.entry.water.delivered += 1
      1 => turn.entry.water.delivered -= 1
      2 => turn.entry.water = Water { delivered: acre_foot - 1, seeped: 1 }
      3 => turn.entry.closed = 30
      4 => turn.entry.flow = 24.2
      5 => turn.entry.miles = 1

      // This adds up, but for a minute that hasn't come.
      else => turn.entry = Entry { ..turn.entry, opened: noon - 59, closed: noon + 1 }
    })
  })

  expect broken == measured_rule
}

test "a turn may be struck out, or measured by the rider's own flow" {
  entry = each(
    Entry { opened: 0, closed: 60, miles: 0, water: Water {}, is_struck: true },
    Entry { opened: 0, closed: 60, miles: 0, water: Water { delivered: 3_600 }, flow: 1 },
  )

  expect broken_by("rider", after_a_turn(), db => {
    rewrite_turn(edit db, turn => { turn.entry = entry })
  }) == ""
}

test "a turn that ran dry never holds more than it drew" {
  var before = two_farms()
  set_supply(edit before, 1)
  force_open(edit before, "head", 0)
  _ = ledger.close_gate(edit before, 180, "ann")
  set_supply(edit before, 100)

  (acre_feet, rule) =
    each((1, ""), (2, "a turn that ran dry never holds more than it drew"), (0, measured_rule))
  entry = Entry {
    opened: 0,
    closed: 120,
    miles: 0,
    water: Water { delivered: acre_feet * acre_foot },
  }

  expect broken_by("rider", before, db => rewrite_turn(edit db, turn => { turn.entry = entry }))
    == rule
}

// Adds an hour's turn for Ann.
fn add_turn(
  edit db: State,
  opened: Minute,
  delivered: Int,
  corrections: List<Correction>,
  season: Int = 1,
) {
  entry = Entry { opened, closed: opened + 60, miles: 0, water: Water { delivered } }
  turn = Turn {
    season,
    farm_id: "head",
    entry,
    opened_by: "rider",
    closed_by: "rider",
    corrections,
  }

  db.turns.insert("added", turn)
  _ = db.seasons.update(season, it => { it.books.delivered += delivered })
}

const adding = Correction { at: noon, by: "rider", reason: "She forgot", was: none }

test "an added turn holds just the water that's measured" {
  (delivered, rule) = each((acre_foot, ""), (acre_foot + 1, measured_rule), (0, measured_rule))
  expect broken_by("rider", after_a_turn(), db => add_turn(edit db, 60, delivered, [adding]))
    == rule
}

test "an added turn takes its farm's distance, and a corrected one needn't" {
  var before = after_a_turn()
  _ = before.farms.update("head", farm => { farm.miles = 1 })
  expect broken_by("rider", before, db => add_turn(edit db, 60, acre_foot, [adding]))
    == measured_rule
  expect broken_by("rider", before, db => halve_turn(edit db)) == ""
}

test "no turn is added for a farm that's off the ditch" {
  var before = two_farms()
  take_off(edit before, "head")
  expect broken_by("rider", before, db => add_turn(edit db, 60, acre_foot, [adding]))
    == measured_rule
}

test "a correction says who made it, and when" {
  rule = "a correction says who made it, and when"
  histories: List<List<Correction>> = [
    [],
    [Correction { ..adding, by: "ann" }],
    [Correction { ..adding, at: 0 }],
    [adding, adding],
  ]

  for history in histories {
    expect broken_by("rider", after_a_turn(), db => add_turn(edit db, 60, acre_foot, history))
      == rule
  }

  broken = broken_by("rider", after_a_turn(), db => {
    rewrite_turn(edit db, turn => { turn.corrections[0].by = "ann" })
  })

  expect broken == rule
}

test "changing the supply leaves past deliveries untouched" {
  expect broken_by("rider", during_a_turn(), db => set_supply(edit db, 3)) == ""
  expect broken_by("rider", during_a_turn(), db => set_supply(edit db, 2))
    == "what a running turn has had is never changed"

  broken = broken_by("rider", after_a_turn(), db => {
    set_supply(edit db, 50)
    halve_turn(edit db)
  })

  expect broken == "changing the supply leaves past deliveries untouched"
}

fn start_fall(edit db: State) {
  db.season_number = 2
  books = Books { supply: 50 * acre_foot }
  db.seasons.insert(2, Season { name: "Fall", started: 100, turn_size: 0.5, books })
}

fn meddle_with_summer(edit db: State, how: Int) {
  match how {
    0 => halve_turn(edit db)
    1 => add_turn(edit db, 60, acre_foot, [adding])
    2 => set_supply(edit db, 50)
    3 => _ = db.seasons.update(1, season => { season.name = "Spring" })
    4 => db.supply_changes.put((1, "c"), SupplyChange { at: 0, was: 9, supply: 8, reason: "Dry" })
    else => {
      asked = Question { turn_id: "head at 0", at: noon, text: "Why?" }
      db.questions.put((1, "q"), Private("ann", asked))
    }
  }
}

test "a season that has ended stays as it was" {
  (rule, how) = ("a season that has ended stays as it was", each(0..6))
  expect broken_by("rider", after_a_turn(), db => meddle_with_summer(edit db, how)) == ""
  expect broken_by("rider", after_a_turn(), db => start_fall(edit db)) == ""
  expect broken_by("rider", during_a_turn(), db => start_fall(edit db)) == rule
  expect broken_by("rider", after_a_turn(), db => {
    meddle_with_summer(edit db, how)
    start_fall(edit db)
  }) == rule

  var in_fall = after_a_turn()
  start_fall(edit in_fall)
  expect broken_by("rider", in_fall, db => meddle_with_summer(edit db, how)) == rule
  expect broken_by("rider", in_fall, db => { db.season_number = 1 }) == rule
}

fn set_catching(edit db: State, is_catching: Bool) {
  _ = db.seasons.update(1, season => { season.is_catching = is_catching })
}

test "whether gates catch water is fixed for the season" {
  was_catching = each(true, false)
  var before = two_farms()
  set_catching(edit before, was_catching)
  expect broken_by("rider", before, db => set_catching(edit db, not was_catching))
    == "whether gates catch water is fixed for the season"
}

// Bo had the first four hours, and left three acre-feet in the ditch. Then Ann, whose gate has been
// moved to mile 3, opened at once.
fn catching_from_bo() -> State {
  var db = two_farms()
  set_catching(edit db, true)
  _ = db.farms.update("head", farm => { farm.miles = 3 })
  force_open(edit db, "tail", -240)
  db.readings.insert(-240, PostedReading { flow: 12.1, posted_by: "rider" })
  _ = ledger.close_gate(edit db, 0, "bo")
  force_open(edit db, "head", 0)
  db
}

// Ann has since closed, after two hours, having caught one acre-foot.
fn after_a_catch() -> State {
  var db = catching_from_bo()
  _ = ledger.close_gate(edit db, 120, "ann")
  db
}

// Strikes out Bo's turn, and does nothing about Ann's catch.
fn strike_bos_turn(edit db: State) {
  rewrite_turn(edit db, turn => {
    turn.entry = Entry { ..turn.entry, water: Water {}, is_struck: true }
  }, id: "tail at -240")
}

// Gives Ann's turn this catch, as a knock-on from Bo's.
fn recatch(edit db: State, caught: CubicFeet) {
  rewrite_turn(edit db, turn => {
    turn.entry.water = turn.entry.water.with_catch(3, caught)
    turn.corrections[turn.corrections.size - 1].knock_on_from = "tail"
  })
}

test "a correction changes another turn only in its catch" {
  (rule, slip) = ("a correction changes another turn only in its catch", each(0..6))
  broken = broken_by("rider", after_a_catch(), db => {
    recatch(edit db, if slip == 1 { acre_foot } else { 0 })
    strike_bos_turn(edit db)
    _ = db.turns.update("head at 0", turn => match slip {
      2 => turn.entry.closed += 1
      3 => turn.entry.miles = 2
      4 => turn.entry.water.in_ditch += 1
      5 => turn.entry.water = Water { delivered: acre_foot, in_ditch: acre_foot }
      else => {}
    })
  })

  expect broken == if slip == 0 { "" } else { rule }
  expect broken_by("rider", after_a_turn(), db => {
    add_turn(edit db, 60, 9 * acre_foot, [Correction { ..adding, knock_on_from: "tail" }])
  }) == rule
}

const catching_rule = "a turn catches just what the one before left for it"

test "a turn catches just what the one before left for it" {
  expect broken_by(
    "rider",
    after_a_catch(),
    db => recatch(edit db, each(0, acre_foot - 1, acre_foot + 1)),
  ) == catching_rule

  // Bo's turn is struck out, or moved to after Ann's, and she keeps her catch.
  expect broken_by("rider", after_a_catch(), db => strike_bos_turn(edit db)) == catching_rule
  expect broken_by("rider", after_a_catch(), db => {
    rewrite_turn(edit db, turn => {
      turn.entry = Entry { ..turn.entry, opened: 400, closed: 640 }
    }, id: "tail at -240")
  }) == catching_rule
}

test "a turn that's brought back has to be caught from, but only with the option" {
  (is_catching, caught, rule) = each(
    (true, acre_foot, ""),
    (true, 0, catching_rule),
    (false, acre_foot, catching_rule),
    (false, 0, ""),
  )

  var before = after_a_catch()
  entry = before.turns.get("tail at -240")?.entry else panic("Bo has had a turn")
  recatch(edit before, 0)
  strike_bos_turn(edit before)
  set_catching(edit before, is_catching)
  expect broken_by("rider", before, db => {
    rewrite_turn(edit db, turn => { turn.entry = entry }, id: "tail at -240")
    if caught > 0 { recatch(edit db, caught) }
  }) == rule
}

test "a correction may change a running turn's catch, but not its own water" {
  (acre_feet, rule) = each((100, ""), (12, "what a running turn has had is never changed"))
  var before = catching_from_bo()
  set_supply(edit before, acre_feet)
  expect broken_by("rider", before, db => strike_bos_turn(edit db)) == rule
}

const dating_rule = "no turn is dated into an earlier season"

// Bo's turn, from two o'clock to three, was the summer's last.
fn in_fall_after_a_late_turn() -> State {
  var db = two_farms()
  force_open(edit db, "tail", 120)
  _ = ledger.close_gate(edit db, 180, "bo")
  start_fall(edit db)
  db
}

test "no turn is added before the end of an earlier season's last, unless that was struck out" {
  (season, opened, is_last_struck) = (each(2, 3), each(60, 179, 180), each(true, false))
  var before = in_fall_after_a_late_turn()
  before.season_number = season
  before.seasons.put(season, before.seasons.get(2) else panic("the fall has started"))
  if is_last_struck {
    _ = before.turns.update("tail at 120", turn => {
      turn.entry = Entry { ..turn.entry, water: Water {}, is_struck: true }
    })
  }

  expect broken_by(
    "rider",
    before,
    db => add_turn(edit db, opened, acre_foot, [adding], season: season),
  ) == if opened < 180 and not is_last_struck { dating_rule } else { "" }
}

test "a turn that was saved with an earlier season's date can only be struck out, or moved on" {
  var before = in_fall_after_a_late_turn()
  force_open(edit before, "head", 0)
  _ = ledger.close_gate(edit before, 60, "ann")
  expect broken_by("rider", before, db => halve_turn(edit db)) == dating_rule

  entry = each(
    Entry { opened: 0, closed: 60, miles: 0, water: Water {}, is_struck: true },
    Entry { opened: 180, closed: 240, miles: 0, water: Water { delivered: acre_foot } },
  )

  expect broken_by("rider", before, db => rewrite_turn(edit db, turn => { turn.entry = entry }))
    == ""
}

fn take_off(edit db: State, farm_id: Str) {
  _ = db.farms.update(farm_id, farm => { farm.is_removed = true })
}

test "a farm that has had a turn stays for the season" {
  rule = "a farm that has had a turn stays for the season"
  expect broken_by("rider", after_a_turn(), db => take_off(edit db, "tail")) == ""
  expect broken_by("rider", after_a_turn(), db => take_off(edit db, "head")) == rule
  expect broken_by("rider", during_a_turn(), db => take_off(edit db, "tail")) == rule

  var in_fall = after_a_turn()
  start_fall(edit in_fall)
  expect broken_by("rider", in_fall, db => take_off(edit db, "head")) == ""
  expect broken_by("rider", in_fall, db => db.farms.remove("head")) == rule
}

test "the books agree with the log" {
  (delivered, lost) = each((0, 0), (acre_foot, 1))
  broken = broken_by("rider", after_a_turn(), db => {
    _ = db.seasons.update(1, season => { season.books = Books { ..season.books, delivered, lost } })
  })

  expect broken == "the books agree with the log"
}

test "no two turns overlap" {
  (opened, rule) = each((60, ""), (59, "no two turns overlap"))
  var before = after_a_turn()
  force_open(edit before, "tail", opened)
  expect broken_by("bo", before, db => { _ = ledger.close_gate(edit db, noon, "bo") }) == rule
}

test "the log ends before the running turn starts" {
  // Bo's gate opened at ten.
  rule = "the log ends before the running turn starts"
  (opened, broken) = each((noon - 180, ""), (noon - 179, rule))
  expect broken_by("rider", during_a_turn(), db => add_turn(edit db, opened, acre_foot, [adding]))
    == broken
}

test "a grower asks in their own name, and only the rider answers" {
  rule = "a grower asks in their own name, and only the rider answers"
  key = (1, "q")
  asked = Question { turn_id: "head at 0", at: noon, text: "Why?" }
  var before = after_a_turn()
  expect broken_by("ann", before, db => db.questions.put(key, Private("ann", asked))) == ""
  expect broken_by("bo", before, db => db.questions.put(key, Private("ann", asked))) == rule

  before.questions.put(key, Private("ann", asked))
  answered = Private("ann", Question { ..asked, answer: "Because." })
  expect broken_by("rider", before, db => db.questions.put(key, answered)) == ""
  expect broken_by("ann", before, db => db.questions.put(key, answered)) == rule
}

test "a question stays its asker's" {
  rule = "a question stays its asker's"
  key = (1, "q")
  asked = Question { turn_id: "head at 0", at: noon, text: "Why?" }
  var before = after_a_turn()
  before.questions.put(key, Private("ann", asked))
  expect broken_by("rider", before, db => db.questions.put(key, Private("bo", asked))) == rule
  expect broken_by("rider", before, db => db.questions.remove(key)) == rule
}
