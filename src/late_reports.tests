// A report says how many minutes ago the gate moved. The figures were worked out by hand.
import tasks
import server/scenarios { move_clock, wait }
import ../share/fixtures { acre_foot }
import ../share/units
import ../share/water { Water }
import ./corrections { TurnDetails }
import ./gates
import ./helpers {
  SupplyUpTo3, after_a_cut, at, correct_as, credits, deliveries, ditch_shown, due_after, hours,
  new_season, running_id, so_far, supply_change, too_late_for_cut, totals, valley,
}
import ./main { play }
import ./turns
import ./seasons

with scenarios

test "a late closing ends the turn at that minute, and isn't a correction" {
  play(() => {
    v = valley()
    v.cy.open()
    id = running_id()
    wait(13h + 20m)
    v.cy.close(minutes_ago: 20)
    logged = copy v.ann.client.send(Server.turns.one(id)).turn
    expect logged.version.details == hours(9, 22) and logged.remark is :as_reported
    expect totals() == (8.20, 4.80, 87.00)
  })
}

test "a closing of 0 minutes ago counts up to the report" {
  play(() => {
    _ = valley().cy.take_turn(13h + 20m)
    expect credits() == [0, 0, 8.47]
  })
}

test "a reading that's posted after the gate closed doesn't count" {
  play(() => {
    v = valley()
    v.ann.open()
    wait(2h)
    v.rider.send(Server.seasons.post_flow(24.2))
    wait(30m)
    v.ann.close(minutes_ago: 45)
    expect credits() == [1.75, 0, 0]
  })
}

test "a turn can close in the minute that it opened, but not before" {
  play(() => {
    v = valley()
    v.ann.open()
    wait(10m)
    (id, before) = (running_id(), ditch_shown())
    expect v.ann.close(minutes_ago: 11) fails e
      and e.message == "A gate can't close before it opened. Enter no more than 10 minutes."
    expect ditch_shown() == before

    v.ann.close(minutes_ago: 10)
    logged = copy v.ann.client.send(Server.turns.one(id)).turn.version
    expect logged.details == hours(9, 9) and logged.water == Water {}
    expect totals() == (0, 0, 100)
  })
}

test "a turn that closed before the supply ran out gives the rest back" {
  play(() => {
    v = valley(supply: 2)
    v.ann.open()
    id = running_id()
    wait(150m)
    v.ann.close(minutes_ago: 60)
    expect totals() == (1.50, 0, 0.50) and not v.rider.send(Server.turns.one(id)).has_run_dry
  })
}

test "once the clock is set back to before a turn opened, it can only be closed on the spot" {
  play(() => {
    v = valley()
    v.ann.open()
    move_clock(-10m)
    expect v.ann.close(minutes_ago: 1) fails e and e.message.ends_with("no more than 0 minutes.")
    v.ann.close()
    expect totals() == (0, 0, 100)
  })
}

fn running_since() -> Moment? { units.moment_of(try ditch_shown().running?.opened) }

test "a late opening starts the turn at that minute, with the usual goal" {
  play(() => {
    v = valley()
    wait(2h)
    v.ann.open(minutes_ago: 60)
    expect running_since() == at(10) and so_far() == (0, 1.00) and due_after() == 5h
    expect ditch_shown().running?.opening_reported == units.minute_of(at(11))
  })
}

test "a late opening catches what reached the gate before it was reported" {
  play(() => {
    v = valley(is_catching: true)
    v.cy.open()
    wait(13h + 20m)
    v.cy.close(minutes_ago: 20)
    wait(25m)
    v.bo.open(minutes_ago: 30)
    expect so_far() == (0.50, 0.47)
    expect running_since() == at(22) + 15m and due_after() == 10h + 54m  // at 9:09 AM

    wait(9h + 30m)
    had = v.bo.client.send(Server.gates.close(v.bo.farm_id, running_id()))
    expect units.acre_feet(had.caught) == 0.75 and deliveries()[1] == 399_227
    expect totals().2 == 77.00
  })
}

test "a late opening goes by the readings that held then" {
  play(() => {
    v = valley()
    wait(30m)
    v.rider.send(Server.seasons.post_flow(24.2))
    wait(15m)
    v.ann.open(minutes_ago: 30)
    expect so_far() == (0, 0.75)
  })
}

test "a gate can't have opened before the last turn closed, even in an earlier season" {
  play(() => {
    v = valley()
    wait(1h)
    _ = v.cy.take_turn(each(4h, 0s))
    if each(true, false) { v.rider.send(new_season(ending: 1)) }

    wait(20m)
    before = ditch_shown()
    expect v.ann.open(minutes_ago: 21) fails e
      and e.message == "That's before the turn at Tail closed. Enter no more than 20 minutes."
    expect ditch_shown() == before
    v.ann.open(minutes_ago: 20)
    expect so_far() == (0, 0.33)
  })
}

test "a struck turn doesn't stand in a late opening's way" {
  play(() => {
    v = valley()
    id = v.cy.take_turn(4h)
    correct_as(v.rider, id, hours(9, 13), TurnDetails { ..hours(9, 13), is_struck: true })
    v.ann.open(minutes_ago: 60)
    expect running_since() == at(12)
  })
}

test "a gate can't have opened on a dry ditch, or before the first reading" {
  play(() => {
    v = valley()
    if each(true, false) {
      v.rider.send(Server.seasons.post_flow(0))
      wait(1h)
      v.rider.send(Server.seasons.post_flow(12.1))
    }

    wait(1m)
    expect v.ann.open(minutes_ago: 2) fails e
      and e.message == "The ditch was dry then. Enter no more than 1 minute."
    v.ann.open(minutes_ago: 1)
  })
}

test "a late opening isn't credited for minutes in which the supply had run out" {
  play(() => {
    v = valley(supply: 4)
    _ = v.cy.take_turn(3h + 50m)  // This leaves ten minutes' water.
    wait(30m)
    v.rider.send(supply_change(4, 100))
    wait(5m)
    expect v.ann.open(minutes_ago: 16) fails e
      and e.message.starts_with("The supply ran out before it was raised.")
    v.ann.open(minutes_ago: 15)
    expect so_far() == (0, 0.25)
  })
}

test "a late opening is refused if it had drawn more than a cut left" {
  play(() => {
    v = after_a_cut(4)
    for minutes_ago in [60, 16] {
      expect v.ann.open(minutes_ago: minutes_ago) fails e and e.message == too_late_for_cut
      expect ditch_shown().running is none and totals().2 == 0.25
    }

    v.ann.open(minutes_ago: 15)
    expect so_far() == (0, 0.25)
    v.ann.close()
    expect credits()[0] == 0.25 and totals().2 == 0
  })
}

test "a late opening is taken if a cut left enough for it" {
  play(() => {
    after_a_cut(5).ann.open(minutes_ago: 60)
    expect so_far() == (0, 1.00)
  })
}

test "she's sent to the rider even if the cut left nothing, or has been undone" {
  play(() => {
    v = valley()
    _ = v.cy.take_turn(4h)
    wait(30m)
    v.rider.send(supply_change(100, 4))
    if each(false, true) { v.rider.send(supply_change(4, 100)) }

    expect v.ann.open(minutes_ago: 30) fails e and e.message == too_late_for_cut
  })
}

test "a late opening can't be dated before its season started, but the rider can add such a turn" {
  play(() => {
    v = valley(supply: 2)
    _ = v.ann.take_turn(2h)
    wait(2h)
    v.rider.send(new_season(ending: 1))
    wait(20m)
    expect v.ann.open(minutes_ago: 21) fails e
      and e.message == "That's before this season started. Enter no more than 20 minutes."
    v.ann.open(minutes_ago: 20)
    expect so_far() == (0, 0.33)

    _ = v.rider.send(v.bo.missed_turn(hours(12, 13), season: 2))
    expect totals() == (0, 1.00, 99.00)
  })
}

type UpToTwenty = Int where 0 <= it <= 20

// The rider changes the supply, or starts a season, three times in the hour before the report.
test "however the supply changes, a late opening that's taken has just the water that ran for it" (
  drawn_before: UpToTwenty,
  changes: [(UpToTwenty, SupplyUpTo3); 3],
  starts_season: UpToTwenty,  // This picks one of the changes, or more often none.
) {
  set_time_limit(120s)
  play(() => {
    v = valley(supply: 2)
    _ = v.cy.take_turn(40m + 4m * drawn_before)
    var season = 1, minutes = List<(Int, Int)>()  // The season of each, and what it had unshared.
    for i, (pause, supply) in changes {
      books = ditch_shown().books
      minutes.grow_by(pause, (season, books.unshared()))
      wait(1m * pause)
      if i == starts_season {
        v.rider.send(new_season(ending: season, supply: supply))
        season += 1
      } else if books.lost <= supply * acre_foot and supply * acre_foot != books.supply {
        v.rider.send(supply_change(books.supply / acre_foot, supply, season: season))
      }
    }

    v.ann.open(minutes_ago: minutes.size) catch refusal {
      expect refusal.kind is :invalid
      return
    }

    var ran = 0
    for (its_season, unshared) in minutes {
      expect its_season == season
      ran += min(acre_foot / 60, unshared - ran)
    }

    v.ann.close()
    expect deliveries()[0] == ran
  })
}

test "a late closing and a late opening that come together never overlap" {
  play(() => {
    (v, minutes_ago) = (valley(), each(20, 21))
    v.cy.open()
    wait(4h + 20m)
    reports = [
      v.cy.client.new_call(Server.gates.close(v.cy.farm_id, running_id(), 20)),
      v.ann.client.new_call(Server.gates.open(v.ann.farm_id, minutes_ago)),
    ]

    simulate(only: [], () => {
      statuses = tasks.map_index(2, i => reports[i].send().status())
      expect statuses[0] == 200 and credits() == [0, 0, 0.82]
      if statuses[1] == 200 {
        expect minutes_ago == 20 and running_since() == at(13)
      } else {
        expect statuses[1] == 400 and running_since() is none
      }
    })
  })
}

test "the server itself refuses minutes that aren't a whole number from 0 to 60" {
  play(() => {
    v = valley()
    wait(2h)
    for route in ["open", "close"] {
      turn = if route == "close" { `"turn_id":"` + running_id() + `",` } else { "" }
      for (minutes, status) in [
        ("61", 400),
        ("-1", 400),
        ("1.5", 400),
        (`"soon"`, 400),
        ("60", 200),
      ] {
        body = `{"farm_id":"` + v.ann.farm_id + `",` + turn + `"minutes_ago":` + minutes + "}"
        expect v.ann.client.post("/_calls/gates/{route}", body).status() == status
      }

      wait(2h)
    }

    expect credits() == [2, 0, 0]
  })
}
