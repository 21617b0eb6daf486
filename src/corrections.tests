import server/scenarios { wait }
import ../share/ditch { Books }
import ../share/fixtures { acre_foot }
import ./helpers {
  at, correct_as, correct_distance, deliveries, ditch_shown, hours, in_second_season, logged,
  new_season, running_id, supply_change, valley,
}
import ./main { play }

with scenarios

test "a correction measures the turn again, and gives the difference back to the season" {
  play(() => {
    v = valley()
    id = v.cy.take_turn(13h)
    correct_as(v.rider, id, hours(9, 22), hours(9, 17))
    expect deliveries() == [0, 0, 178_596]
    expect ditch_shown().books
      == Books { supply: 100 * acre_foot, delivered: 178_596, lost: 169_884 }
  })
}

test "the rider's own flow stands in for a wrong reading" {
  play(() => {
    v = valley()
    id = v.ann.take_turn(2h)
    correct_as(v.rider, id, hours(9, 11), TurnDetails { ..hours(9, 11), flow: 24.2 })
    expect deliveries() == [4 * acre_foot, 0, 0]
  })
}

test "a struck turn counts for nothing, and frees its hours" {
  play(() => {
    v = valley()
    (id, struck) = (v.cy.take_turn(4h), TurnDetails { ..hours(9, 13), is_struck: true })
    correct_as(v.rider, id, hours(9, 13), struck)
    expect ditch_shown().books.unshared() == 100 * acre_foot
    _ = v.rider.send(v.ann.missed_turn(hours(10, 12)))
    expect deliveries() == [2 * acre_foot, 0, 0]
    expect correct_as(v.rider, id, struck, hours(9, 13)) fails e
      and e.message.starts_with("Head had the turn for part of that time")
  })
}

test "a grower can't correct even their own turn, or add one" {
  play(() => {
    v = valley()
    id = v.ann.take_turn(5h)
    expect correct_as(v.ann.client, id, hours(9, 14), hours(9, 10)) fails e and e.kind is :forbidden
    expect v.ann.client.send(v.bo.missed_turn(hours(1, 2))) fails e and e.kind is :forbidden
    expect deliveries() == [5 * acre_foot, 0, 0]
  })
}

test "a correction from a stale screen doesn't undo another" {
  play(() => {
    v = valley()
    id = v.ann.take_turn(5h)
    correct_as(v.rider, id, hours(9, 14), hours(9, 12))
    expect correct_as(v.rider, id, hours(9, 14), hours(10, 14)) fails e
      and e.code == "changed_elsewhere"
    expect deliveries() == [3 * acre_foot, 0, 0]
  })
}

test "a turn that can't have happened is refused, with the reason" {
  play(() => {
    // Middle had 10 to 12, and Tail has been open since 14. It's now 16.
    v = valley(supply: 10)
    wait(1h)
    _ = v.bo.take_turn(2h)
    wait(2h)
    v.cy.open()
    wait(2h)
    for (details, reason) in [
      (hours(13, 12), "A gate can't close before it opens."),
      (hours(12, 17), "That time hasn't come yet."),
      (hours(-9_000, -8_999), "That's more than a year before"),
      (hours(11, 13), "Middle had the turn"),
      (hours(13, 15), "Tail had the turn"),
      (hours(8, 10), "No reading had been posted by then"),
      (TurnDetails { ..hours(1, 8), flow: 12.1 }, "That would take more water than is left"),
      (TurnDetails { ..hours(-8_000, 8), flow: 500 }, "That would take more water than is left"),
    ] {
      expect v.rider.send(v.ann.missed_turn(details)) fails e and e.message.starts_with(reason)
    }

    // These fit exactly, in the gap between the turns and in what's left of the supply.
    _ = v.rider.send(v.ann.missed_turn(hours(12, 14)))
    _ = v.rider.send(v.ann.missed_turn(TurnDetails { ..hours(1, 5), flow: 12.1 }))
    expect deliveries()[0] == 6 * acre_foot
  })
}

test "a new season starts everyone level, and closes the old one's books" {
  play(() => {
    v = valley()
    starting = new_season(ending: 1, supply: 50)
    v.ann.open()
    id = running_id()
    wait(2h)
    expect v.rider.send(starting) fails e and e.message == "A gate is still open. Close it first."
    v.ann.close()
    v.rider.send(starting)
    expect deliveries() == [0, 0, 0] and ditch_shown().books == Books { supply: 50 * acre_foot }
    expect correct_as(v.rider, id, hours(9, 11), hours(9, 10)) fails e
      and e.message == "That turn's season is over."
  })
}

test "a correction waits while a gate stands open on an empty ditch" {
  play(() => {
    v = valley(supply: 3)
    id = v.ann.take_turn(2h)
    v.cy.open()
    wait(5h)
    expect correct_as(v.rider, id, hours(9, 11), hours(9, 10)) fails e
      and e.message.ends_with("Close its gate first.")
  })
}

test "shortening a turn that ran dry doesn't credit the hours in which the ditch was empty" {
  play(() => {
    v = valley(supply: 3)
    id = v.ann.take_turn(10h)
    if each(true, false) { v.rider.send(supply_change(3, 100)) }

    correct_as(v.rider, id, hours(9, 19), hours(9, 18))
    expect deliveries() == [3 * acre_foot, 0, 0]
  })
}

test "a turn that ran dry is mended by striking it out and adding it whole" {
  play(() => {
    v = valley(supply: 10)
    id = v.cy.take_turn(15h)
    v.rider.send(supply_change(10, 100))
    correct_as(v.rider, id, hours(9, 24), TurnDetails { ..hours(9, 24), is_struck: true })
    _ = v.rider.send(v.cy.missed_turn(hours(9, 24)))
    expect units.acre_feet(deliveries()[2]) == 9.84
  })
}

type Few = Int where 1 <= it <= 12

// An acre-foot leaves the headgate each hour, for as long as there's any left.
test "whatever the supply becomes, a turn that ran dry holds the water that ran in its hours" (
  supply: Few,
  dry_hours: Few,
  steps: [(Few?, Few, Bool); 6],
) {
  set_time_limit(120s)
  play(() => {
    (v, length) = (valley(supply: supply), supply + dry_hours)
    id = v.cy.take_turn(1h * length)
    var supply_now: Int = supply, logged = hours(9, 9 + length)
    for (rain, hours_off, is_struck) in steps {
      if rain is some(more) {
        v.rider.send(supply_change(supply_now, supply_now + more))
        supply_now += more
      }

      shortened = max(0, length - hours_off)
      corrected = TurnDetails { ..hours(9, 9 + shortened), is_struck }
      if corrected != logged { correct_as(v.rider, id, logged, corrected) }
      logged = corrected
      ran = if is_struck { 0 } else { min(shortened, supply) }
      expect ditch_shown().books.unshared() == (supply_now - ran) * acre_foot
    }
  })
}

// ## A turn's distance

test "a correction keeps the turn's distance after the gate has moved" {
  play(() => {
    v = valley()
    id = v.cy.take_turn(13h)
    v.move_gate(v.cy, 1)
    correct_as(v.rider, id, hours(9, 22), hours(9, 21))
    shortened = Water { delivered: 321_472, seeped: 70_568, in_ditch: 3 * acre_foot }
    expect logged(v.rider, id).water == shortened

    struck = TurnDetails { ..hours(9, 21), is_struck: true }
    correct_as(v.rider, id, hours(9, 21), struck)
    correct_as(v.rider, id, struck, hours(9, 21))
    expect logged(v.rider, id).water == shortened
    expect ditch_shown().books.unshared() == 88 * acre_foot
  })
}

test "correcting only a turn's distance changes neither its farm nor another turn" {
  play(() => {
    v = valley()
    id = v.cy.take_turn(13h)
    wait(5h)
    other = v.rider.send(v.cy.missed_turn(hours(22, 27)))
    expect correct_distance(v.rider, id, 9) fails e
      and e.message == "That's what the log already says."
    expect correct_distance(v.cy.client, id, 10) fails e and e.kind is :forbidden
    correct_distance(v.rider, id, 10)
    expect logged(v.rider, id).water.delivered == 336_864
    expect logged(v.rider, other).water.delivered == 71_438 and logged(v.rider, other).miles == 9
    expect ditch_shown().gate(v.cy.farm_id)?.miles == 9
  })
}

test "a turn that ran dry holds no more than it drew, at any distance" {
  play(() => {
    v = valley(supply: 5)
    id = v.cy.take_turn(10h)
    expect units.acre_feet(logged(v.rider, id).water.delivered) == 4.10
    v.rider.send(supply_change(5, 100))
    correct_distance(v.rider, id, 1)
    expect units.acre_feet(logged(v.rider, id).water.delivered) == 4.90
    expect ditch_shown().books.unshared() == 95 * acre_foot
  })
}

test "a correction from a stale screen doesn't put an old distance back" {
  play(() => {
    v = valley()
    id = v.cy.take_turn(13h)
    correct_distance(v.rider, id, 1)
    was = Correctable { details: hours(9, 22), miles: 9 }
    change = Edit.of(was, Correctable { ..was, details: hours(9, 21) })
    expect v.rider.send(Server.corrections.correct(id, change, "Late")) fails e
      and e.code == "changed_elsewhere"
    expect logged(v.rider, id).miles == 1
  })
}

test "an added turn takes its farm's distance as it is now" {
  play(() => {
    v = valley()
    wait(13h)
    v.move_gate(v.cy, 1)
    id = v.rider.send(v.cy.missed_turn(hours(9, 21)))
    expect logged(v.rider, id).miles == 1 and logged(v.rider, id).water.delivered == 498_036
  })
}

test "wherever the gate goes, taking time off a turn never raises its credit" (
  moves: [(Miles, Few); 4],
) {
  set_time_limit(120s)
  play(() => {
    v = valley()
    id = v.cy.take_turn(50h)
    var closed = 59
    for (miles, hours_off) in moves {
      credit = logged(v.rider, id).water.delivered
      v.move_gate(v.cy, miles)
      correct_as(v.rider, id, hours(9, closed), hours(9, closed - hours_off))
      closed -= hours_off
      expect logged(v.rider, id).water.delivered <= credit and logged(v.rider, id).miles == 9
    }
  })
}

// ## A turn's season

const earlier_season = "That time belongs to an earlier season."

test "a missed turn can't date from before the old season's last turn closed" {
  play(() => {
    v = in_second_season()
    for details in [
      hours(14, 24),
      hours(28, 39),
      TurnDetails { ..hours(29, 39), opened: at(29) - 1m },
    ] {
      expect v.rider.send(v.cy.missed_turn(details, season: 2)) fails e
        and e.message == earlier_season
        and e.field == "opened"
    }

    expect ditch_shown().books.unshared() == 100 * acre_foot
    _ = v.rider.send(v.cy.missed_turn(hours(29, 39), season: 2))
    expect deliveries() == [0, 0, 250_034] and ditch_shown().books.unshared() == 90 * acre_foot
  })
}

test "a turn can't be moved into the old season" {
  play(() => {
    v = in_second_season()
    id = v.ann.take_turn(5h)
    expect correct_as(v.rider, id, hours(81, 86), hours(14, 24)) fails e
      and e.message == earlier_season
    expect deliveries() == [5 * acre_foot, 0, 0]
  })
}

test "a turn that's struck out may have an old season's date, but can't be brought back with it" {
  play(() => {
    v = in_second_season()
    (id, struck) = (v.ann.take_turn(5h), TurnDetails { ..hours(14, 24), is_struck: true })
    correct_as(v.rider, id, hours(81, 86), struck)
    expect correct_as(v.rider, id, struck, hours(14, 24)) fails e and e.message == earlier_season
    expect ditch_shown().books.unshared() == 100 * acre_foot
  })
}

test "a season that had no turns doesn't open up the one before it" {
  play(() => {
    v = in_second_season()
    v.rider.send(new_season(ending: 2))
    expect v.rider.send(v.cy.missed_turn(hours(14, 24), season: 3)) fails e
      and e.message == earlier_season
  })
}

test "the old season doesn't reach as far as a turn that was struck out" {
  play(() => {
    v = in_second_season(is_middle_struck: true)
    _ = v.rider.send(v.cy.missed_turn(hours(14, 24), season: 2))
    expect deliveries() == [0, 0, 250_034]
  })
}
