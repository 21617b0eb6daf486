// The next gate catches the water left in the ditch. The figures were worked out by hand.
import server/scenarios { wait }
import ../share/ditch { acre_foot }
import ../share/plan
import ../share/units
import ../share/units { AcreFeet }
import ../share/water { Water }
import ./helpers { Valley, deliveries, ditch_shown, valley }
import ./main { play }
import ./seasons { SeasonDetails }
import ./turns

with scenarios

// What Head, Middle and Tail have had in finished turns, in acre-feet.
pub fn credits() -> List<AcreFeet> { deliveries().map(it => units.acre_feet(it)) }

// What's delivered, lost and unshared.
pub fn totals() -> (AcreFeet, AcreFeet, AcreFeet) { ditch_shown().books.in_acre_feet() }

// What the running turn has caught so far, and what it's credited.
pub fn so_far() -> (AcreFeet, AcreFeet) {
  had = ditch_shown().running_water(units.minute_of(Clock.now()))
  (units.acre_feet(had.caught), units.acre_feet(had.delivered))
}

// How long after it opened the running turn is due.
pub fn due_after() -> Duration? {
  shown = ditch_shown()
  1m * ((try plan.due(shown)) - (try shown.running?.opened))
}

fn Valley.water_of(self, id: Str) -> Water { @rider.send(Server.turns.one(id)).turn.version.water }

test "Middle catches an hour of what Tail left, which moves from lost to delivered" {
  play(() => {
    v = valley(is_catching: true)
    tails = v.cy.take_turn(13h)
    v.bo.open()
    expect due_after() == 10h + 39m
    wait(30m)
    expect so_far() == (0.50, 0.47)
    wait(9h + 30m)
    v.bo.close()
    expect deliveries() == [0, 409_464, 357_192] and totals() == (17.60, 5.40, 77.00)
    expect v.water_of(tails)
      == Water { delivered: 357_192, seeped: 78_408, in_ditch: 3 * acre_foot }
  })
}

test "without the option, Middle catches nothing" {
  play(() => {
    v = valley()
    _ = v.cy.take_turn(13h)
    v.bo.open()
    expect due_after() == 11h + 39m
    wait(10h)
    v.bo.close()
    expect credits() == [0, 8.46, 8.20] and totals() == (16.66, 6.34, 77.00)
  })
}

test "the later that Middle opens, the more has gone past" {
  play(() => {
    (v, (gap, delivered)) =
      (valley(is_catching: true), each((30m, 388_990), (59m, 369_200), (1h, 368_517)))
    _ = v.cy.take_turn(13h)
    wait(gap)
    _ = v.bo.take_turn(10h)
    expect deliveries()[1] == delivered  // 8.93, 8.48 and 8.46 acre-feet
  })
}

test "nothing is caught from an earlier season" {
  play(() => {
    v = valley(is_catching: true)
    _ = v.cy.take_turn(13h)
    v.rider.send(Server.seasons.start(1, SeasonDetails { name: "Fall" }, 100, true))
    _ = v.bo.take_turn(10h)
    expect credits() == [0, 8.46, 0]
  })
}

test "Tail is credited with Middle's water only as it arrives" {
  play(() => {
    v = valley(is_catching: true)
    _ = v.bo.take_turn(10h)
    v.cy.open()
    expect due_after() == 8h + 6m
    wait(2h)
    expect so_far() == (0, 0)
    wait(1h)
    expect so_far() == (1.00, 0.82)
    wait(7h)
    v.cy.close()
    expect credits() == [0, 8.46, 6.56]
  })
}

test "Tail can still catch Middle's water for three hours" {
  play(() => {
    v = valley(is_catching: true)
    _ = v.bo.take_turn(10h)
    is_too_late = each(false, true)
    wait(if is_too_late { 3h } else { 2h + 30m })
    _ = v.cy.take_turn(10h)
    expect credits()[2] == if is_too_late { 5.74 } else { 6.15 }
  })
}

test "a turn in between ends the chance, unless it has no length" {
  play(() => {
    (v, length) = (valley(is_catching: true), each(30m, 0m))
    _ = v.bo.take_turn(10h)
    _ = v.ann.take_turn(length)
    _ = v.cy.take_turn(10h)
    expect credits() == if length == 0m { [0, 8.46, 6.56] } else { [0.50, 8.46, 5.74] }
  })
}

test "a farm catches from its own last turn" {
  play(() => {
    v = valley(is_catching: true)
    _ = v.cy.take_turn(2h)
    _ = v.cy.take_turn(3h)
    expect credits() == [0, 0, 1.64] and totals() == (1.64, 3.36, 95.00)
  })
}

test "a new reading doesn't change the water that's already in the ditch" {
  play(() => {
    v = valley(is_catching: true)
    _ = v.cy.take_turn(13h)
    v.rider.send(Server.seasons.post_flow(24.2))
    expect v.water_of(v.bo.take_turn(4h)).caught == acre_foot
    expect credits()[1] == 6.58 and totals().2 == 79.00
  })
}

test "a catch doesn't count against what's left of the supply" {
  play(() => {
    v = valley(supply: 15, is_catching: true)
    _ = v.cy.take_turn(13h)
    had = v.water_of(v.bo.take_turn(5h))
    expect had.drawn() == 2 * acre_foot and had.caught == acre_foot
    expect credits()[1] == 2.82 and totals() == (11.02, 3.98, 0)
  })
}
