// A report says how many minutes ago the gate moved. The figures were worked out by hand.
import server/scenarios { move_clock, wait }
import ../share/water { Water }
import ./catches { credits, totals }
import ./corrections { hours }
import ./helpers { ditch_shown, running_id, valley }
import ./main { play }
import ./seasons
import ./turns

with scenarios

test "a late closing ends the turn at that minute, and isn't a correction" {
  play(() => {
    v = valley()
    v.cy.open()
    id = running_id()
    wait(13h + 20m)
    v.cy.close(minutes_ago: 20)
    logged = copy v.ann.client.send(Server.turns.one(id)).turn
    expect logged.version.details == hours(9, 22) and logged.remark is :as_reported
    expect totals() == (8.20, 4.80, 87.00)
  })
}

test "a closing of 0 minutes ago counts up to the report" {
  play(() => {
    _ = valley().cy.take_turn(13h + 20m)
    expect credits() == [0, 0, 8.47]
  })
}

test "a reading that's posted after the gate closed doesn't count" {
  play(() => {
    v = valley()
    v.ann.open()
    wait(2h)
    v.rider.send(Server.seasons.post_flow(24.2))
    wait(30m)
    v.ann.close(minutes_ago: 45)
    expect credits() == [1.75, 0, 0]
  })
}

test "a turn can close in the minute that it opened, but not before" {
  play(() => {
    v = valley()
    v.ann.open()
    wait(10m)
    (id, before) = (running_id(), ditch_shown())
    expect v.ann.close(minutes_ago: 11) fails e
      and e.message == "A gate can't close before it opened. Enter no more than 10 minutes."
    expect ditch_shown() == before

    v.ann.close(minutes_ago: 10)
    logged = copy v.ann.client.send(Server.turns.one(id)).turn.version
    expect logged.details == hours(9, 9) and logged.water == Water {}
    expect totals() == (0, 0, 100)
  })
}

test "a turn that closed before the supply ran out gives the rest back" {
  play(() => {
    v = valley(supply: 2)
    v.ann.open()
    id = running_id()
    wait(150m)
    v.ann.close(minutes_ago: 60)
    expect totals() == (1.50, 0, 0.50) and not v.rider.send(Server.turns.one(id)).has_run_dry
  })
}

test "once the clock is set back to before a turn opened, it can only be closed on the spot" {
  play(() => {
    v = valley()
    v.ann.open()
    move_clock(-10m)
    expect v.ann.close(minutes_ago: 1) fails e and e.message.ends_with("no more than 0 minutes.")
    v.ann.close()
    expect totals() == (0, 0, 100)
  })
}
