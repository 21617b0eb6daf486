// The next gate catches the water left in the ditch. The figures were worked out by hand.
import calls { Edit, ExportCall }
import tasks
import server/scenarios { wait }
import ../share/fixtures { acre_foot }
import ../share/units
import ../share/units { AcreFeet }
import ../share/water { Water }
import ./corrections { Correctable, TurnDetails }
import ./gates
import ./helpers {
  Valley, at, closed_earlier, correct_as, correct_distance, credits, deliveries, due_after, hours,
  new_season, running_id, so_far, totals, valley,
}
import ./main { play }
import ./seasons
import ./turns

with scenarios

fn Valley.water_of(self, id: Str) -> Water { @rider.send(Server.turns.one(id)).turn.version.water }

test "Middle catches an hour of what Tail left, which moves from lost to delivered" {
  play(() => {
    v = valley(is_catching: true)
    tails = v.cy.take_turn(13h)
    v.bo.open()
    expect due_after() == 10h + 39m
    wait(30m)
    expect so_far() == (0.50, 0.47)
    wait(9h + 30m)
    v.bo.close()
    expect deliveries() == [0, 409_464, 357_192] and totals() == (17.60, 5.40, 77.00)
    expect v.water_of(tails)
      == Water { delivered: 357_192, seeped: 78_408, in_ditch: 3 * acre_foot }
  })
}

test "without the option, Middle catches nothing" {
  play(() => {
    v = valley()
    _ = v.cy.take_turn(13h)
    v.bo.open()
    expect due_after() == 11h + 39m
    wait(10h)
    v.bo.close()
    expect credits() == [0, 8.46, 8.20] and totals() == (16.66, 6.34, 77.00)
  })
}

test "the later that Middle opens, the more has gone past" {
  play(() => {
    (v, (gap, delivered)) =
      (valley(is_catching: true), each((30m, 388_990), (59m, 369_200), (1h, 368_517)))
    _ = v.cy.take_turn(13h)
    wait(gap)
    _ = v.bo.take_turn(10h)
    expect deliveries()[1] == delivered  // 8.93, 8.48 and 8.46 acre-feet
  })
}

test "nothing is caught from an earlier season" {
  play(() => {
    v = valley(is_catching: true)
    _ = v.cy.take_turn(13h)
    v.rider.send(new_season(ending: 1, is_catching: true))
    _ = v.bo.take_turn(10h)
    expect credits() == [0, 8.46, 0]
  })
}

test "Tail is credited with Middle's water only as it arrives" {
  play(() => {
    v = valley(is_catching: true)
    _ = v.bo.take_turn(10h)
    v.cy.open()
    expect due_after() == 8h + 6m
    wait(2h)
    expect so_far() == (0, 0)
    wait(1h)
    expect so_far() == (1.00, 0.82)
    wait(7h)
    v.cy.close()
    expect credits() == [0, 8.46, 6.56]
  })
}

test "Tail can still catch Middle's water for three hours" {
  play(() => {
    v = valley(is_catching: true)
    _ = v.bo.take_turn(10h)
    is_too_late = each(false, true)
    wait(if is_too_late { 3h } else { 2h + 30m })
    _ = v.cy.take_turn(10h)
    expect credits()[2] == if is_too_late { 5.74 } else { 6.15 }
  })
}

test "a turn in between ends the chance, unless it has no length" {
  play(() => {
    (v, length) = (valley(is_catching: true), each(30m, 0m))
    _ = v.bo.take_turn(10h)
    _ = v.ann.take_turn(length)
    _ = v.cy.take_turn(10h)
    expect credits() == if length == 0m { [0, 8.46, 6.56] } else { [0.50, 8.46, 5.74] }
  })
}

test "a farm catches from its own last turn" {
  play(() => {
    v = valley(is_catching: true)
    _ = v.cy.take_turn(2h)
    _ = v.cy.take_turn(3h)
    expect credits() == [0, 0, 1.64] and totals() == (1.64, 3.36, 95.00)
  })
}

test "a new reading doesn't change the water that's already in the ditch" {
  play(() => {
    v = valley(is_catching: true)
    _ = v.cy.take_turn(13h)
    v.rider.send(Server.seasons.post_flow(24.2))
    expect v.water_of(v.bo.take_turn(4h)).caught == acre_foot
    expect credits()[1] == 6.58 and totals().2 == 79.00
  })
}

test "a catch doesn't count against what's left of the supply" {
  play(() => {
    v = valley(supply: 15, is_catching: true)
    _ = v.cy.take_turn(13h)
    had = v.water_of(v.bo.take_turn(5h))
    expect had.drawn() == 2 * acre_foot and had.caught == acre_foot
    expect credits()[1] == 2.82 and totals() == (11.02, 3.98, 0)
  })
}

// ## Corrections

// For each of a turn's corrections, newest first, the other farm that it names and the earlier
// credit.
fn Valley.history_of(self, id: Str) -> List<(Text?, AcreFeet?)> {
  @rider.send(Server.turns.one(id)).corrections.map(it => {
    (copy it.knock_on_from, it.was.map(was => units.acre_feet(was.water.delivered)))
  })
}

test "Middle's catch follows each correction of Tail's turn, and its history says so" {
  play(() => {
    v = valley(is_catching: true)
    (tails, middles) = (v.cy.take_turn(13h), v.bo.take_turn(10h))
    correct_as(v.rider, tails, hours(9, 22), closed_earlier())
    expect credits() == [0, 8.93, 7.79] and totals() == (16.72, 5.78, 77.50)

    struck = TurnDetails { ..closed_earlier(), is_struck: true }
    correct_as(v.rider, tails, closed_earlier(), struck)
    expect credits() == [0, 8.46, 0]

    correct_as(v.rider, tails, struck, TurnDetails { ..hours(9, 22), flow: 24.2 })
    expect credits() == [0, 10.34, 16.40] and totals().2 == 64.00
    expect v.history_of(middles) == [("Tail", 8.46), ("Tail", 8.93), ("Tail", 9.40)]
    expect v.history_of(tails) == [(none, 0), (none, 7.79), (none, 8.20)]
  })
}

test "striking out the turn in between lets Tail catch from Middle" {
  play(() => {
    v = valley(is_catching: true)
    (middles, heads, tails) = (v.bo.take_turn(10h), v.ann.take_turn(30m), v.cy.take_turn(10h))
    was = TurnDetails { opened: at(19), closed: at(19) + 30m }
    correct_as(v.rider, heads, was, TurnDetails { ..was, is_struck: true })
    expect credits() == [0, 8.46, 6.56]
    expect v.history_of(tails) == [("Head", 5.74)] and v.history_of(middles) == []
  })
}

test "a correction changes what the running turn has caught, and when it's due" {
  play(() => {
    v = valley(is_catching: true)
    tails = v.cy.take_turn(13h)
    v.bo.open()
    wait(2h)
    expect so_far() == (1.00, 1.88)
    correct_as(v.rider, tails, hours(9, 22), closed_earlier())
    expect so_far() == (0.50, 1.41) and due_after() == 11h + 9m
  })
}

test "a turn catches from a missed one that's added before it" {
  play(() => {
    v = valley(is_catching: true)
    wait(13h)
    middles = v.bo.take_turn(10h)
    expect credits() == [0, 8.46, 0]
    _ = v.rider.send(v.cy.missed_turn(hours(9, 22)))
    expect credits() == [0, 9.40, 8.20] and v.history_of(middles) == [("Tail", 8.46)]
  })
}

test "a turn that's moved changes the catch after its old place, and after its new one" {
  play(() => {
    v = valley(is_catching: true)
    (tails, first) = (v.cy.take_turn(4h), v.bo.take_turn(2h))
    wait(6h)
    second = v.rider.send(v.bo.missed_turn(hours(19, 21)))
    correct_as(v.rider, tails, hours(9, 13), hours(15, 19))
    expect [first, tails, second].map(id => Int(v.water_of(id).caught)) == [0, acre_foot, acre_foot]
    expect v.history_of(first) == [("Tail", 1.88)]
      and v.history_of(second) == [("Tail", 0.94), (none, none)]
    expect v.history_of(tails) == [(none, 0.82)]
  })
}

test "a turn doesn't catch from where it used to be" {
  play(() => {
    v = valley(is_catching: true)
    tails = v.cy.take_turn(4h)
    wait(4h)
    correct_as(v.rider, tails, hours(9, 13), hours(13, 17))
    expect credits() == [0, 0, 0.82]
  })
}

test "a correction that leaves a catch as it was adds nothing to that turn's history" {
  play(() => {
    v = valley(is_catching: true)
    (tails, middles) = (v.cy.take_turn(13h), v.bo.take_turn(10h))
    correct_distance(v.rider, tails, 3)
    expect credits()[1] == 9.40 and v.history_of(middles) == []
    expect correct_distance(v.rider, middles, 3) fails e
      and e.message == "That's what the log already says."
    correct_distance(v.rider, tails, 1.5)
    expect credits()[1] == 8.93 and v.history_of(middles) == [("Tail", 9.40)]
  })
}

test "a turn can be struck out after nearly all that it lost has been caught" {
  play(() => {
    v = valley(is_catching: true)
    tails = v.cy.take_turn(1h)
    v.bo.open()
    v.rider.send(Server.seasons.post_flow(0))
    wait(1h)
    v.bo.close()
    expect totals() == (0.94, 0.06, 99.00)
    correct_as(v.rider, tails, hours(9, 10), TurnDetails { ..hours(9, 10), is_struck: true })
    expect totals() == (0, 0, 100.00)
  })
}

test "a turn that ran dry can be given a larger catch, but a refused correction gives it none" {
  play(() => {
    v = valley(supply: 15, is_catching: true)
    tails = v.cy.take_turn(13h)
    middles = v.bo.take_turn(5h)
    expect correct_as(v.rider, tails, hours(9, 22), TurnDetails {
      ..hours(9, 22),
      flow: 24.2,
    }) fails e and e.message.starts_with("That would take more water")

    expect credits() == [0, 2.82, 8.20] and v.history_of(middles) == []

    correct_as(v.rider, tails, hours(9, 22), TurnDetails { ..hours(16, 22), flow: 24.2 })
    expect credits() == [0, 3.76, 4.92] and v.water_of(middles).drawn() == 2 * acre_foot
  })
}

fn Valley.shortening(self, tails: Str) -> ExportCall<Correctable> {
  was = Correctable { details: hours(9, 22), miles: 9 }
  change = Edit.of(was, Correctable { ..was, details: closed_earlier() })
  Server.corrections.correct(tails, change, "She closed it early")
}

test "a turn that closes as the one before is corrected has the right catch, whichever comes first" {
  play(() => {
    v = valley(is_catching: true)
    tails = v.cy.take_turn(13h)
    v.bo.open()
    wait(10h)
    changes = [
      v.rider.new_call(v.shortening(tails)),
      v.bo.client.new_call(Server.gates.close(v.bo.farm_id, running_id())),
    ]

    simulate(only: [], () => {
      expect tasks.map_index(2, i => changes[i].send().status()) == [200, 200]
      expect credits() == [0, 8.93, 7.79] and totals() == (16.72, 5.78, 77.50)
    })
  })
}

test "a correction and its knock-on are saved together or not at all, even in a crash" {
  set_time_limit(120s)
  play(() => {
    v = valley(is_catching: true)
    (tails, middles) = (v.cy.take_turn(13h), v.bo.take_turn(10h))
    _ = simulate(() => v.rider.post_call(v.shortening(tails)))
    outcome = (credits(), v.history_of(tails).size, v.history_of(middles).size)
    expect outcome == ([0, 9.40, 8.20], 0, 0) or outcome == ([0, 8.93, 7.79], 1, 1)
  })
}
