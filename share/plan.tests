import ./ditch { Books, max_farms }
import ./fixtures { acre_foot, ditch_of, gate }
import ./turn_length { ExplainedTurn }
import ./units { Flow, Miles, Shares, Supply, TurnSize }
import ./water { Reading }

fn with_tail_running(readings: List<Reading>) -> Ditch {
  running = Running { id: "1", farm_id: "tail", miles: 9, opened: 60, goal: 5 * acre_foot }
  Ditch { ..ditch_of([gate("head", 0, 10, 2), gate("tail", 9, 10)]), running, readings }
}

test "a turn brings the same for each share, wherever the gate is" {
  ditch = ditch_of([gate("head", 0, 10), gate("tail", 9, 10), gate("big", 4, 30)])
  expect ditch.gates.map(it => goal(ditch, it)) == [5 * acre_foot, 5 * acre_foot, 15 * acre_foot]
}

test "the last water is split, and doesn't all go to the farm that's called first" {
  ditch = ditch_of([gate("a", 0, 10, 48), gate("b", 0, 10, 48)])
  expect ditch.gates.map(it => goal(ditch, it)) == [2 * acre_foot, 2 * acre_foot]
}

test "a running turn is due later if the flow drops, and never if it stops" {
  at_first = Reading { at: 0, flow: 12.1 }
  expect due(with_tail_running([at_first])) == 60 + 366 + 180

  // After five hours, 47,810 cubic feet are still to be sent, at 366 a minute.
  expect due(with_tail_running([at_first, Reading { at: 360, flow: 6.1 }])) == 360 + 131 + 180
  expect due(with_tail_running([at_first, Reading { at: 360, flow: 0 }])) is none
}

test "the coming turns follow the running one, and count the water that it will have brought" {
  turns = coming_turns(with_tail_running([Reading { at: 0, flow: 12.1 }]), 100, 3)
  expect turns.map(it => (it.gate.id, it.opens, it.closes))
    == [("head", 606, 906), ("tail", 906, 1452), ("head", 1452, 1752)]
}

test "a turn that's overdue pushes the others back to now" {
  turns = coming_turns(with_tail_running([Reading { at: 0, flow: 12.1 }]), 700, 1)
  expect turns.map(it => it.opens) == [700]
}

test "nothing is planned while the ditch is dry" {
  expect coming_turns(Ditch { ..ditch_of([gate("head", 0, 10)]), readings: [] }, 0, 9).is_empty()
}

// Runs a season of 600 acre-feet to its end, and gives how far each farm is from its fair share.
fn misses_at_the_end(gates: List<Gate>, is_catching: Bool) -> List<Int> {
  var ditch = Ditch { ..ditch_of(gates), books: Books { supply: 600 * acre_foot }, is_catching }
  for turn in coming_turns(ditch, 0, 500) {
    (farm_id, miles) = (turn.gate.id, turn.gate.miles)
    ditch.running = Running { id: "", farm_id, miles, opened: turn.opens, goal: turn.goal }
    ditch = ditch.closed_at(turn.closes)
  }

  expect ditch.next() is none
  ditch.gates.map(farm => (farm.delivered - ditch.fair_share(farm)).abs())
}

test "on an ordinary ditch, a season that's run to plan leaves no farm out by an acre-foot" {
  misses = misses_at_the_end(
    [gate("head", 1, 10), gate("middle", 5, 25), gate("tail", 9, 15)],
    each(false, true),
  )
  expect misses.all(miss => miss < acre_foot)
}

// A smaller difference can't be evened out, since getting water to the gate would use it all.
test "on any ditch, no farm ends up out by more than one trip to the furthest gate loses" (
  a: Miles,
  b: Miles,
  c: Miles,
) {
  minutes = water.travel_minutes(max(a, max(b, c))) + 2  // Turns are rounded up to a minute.
  misses =
    misses_at_the_end([gate("a", a, 10), gate("b", b, 25), gate("c", c, 15)], each(false, true))
  expect misses.all(miss => miss <= minutes * acre_foot / 60)
}

test "a large supply can be planned for farms with many shares" {
  books = Books { supply: 100_000 * acre_foot }
  ditch = Ditch { ..ditch_of([gate("head", 0, 10_000), gate("tail", 25, 1)]), books }
  expect ditch.gates.map(it => goal(ditch, it)) == [5_000 * acre_foot, acre_foot / 2]
}

test "any ditch that the rider can set up has a plan, whose turns follow one another" (
  farms: List<(Miles, Shares)>,
  supply: Supply,
  flow: Flow,
  turn_size: TurnSize,
  is_catching: Bool,
) {
  ditch = Ditch {
    books: Books { supply: supply * acre_foot },
    turn_per_share: turn_size.units * acre_foot / 100,
    gates: List.filled_by(min(farms.size, max_farms), i => gate("{i}", farms[i].0, farms[i].1)),
    readings: [Reading { at: 0, flow }],
    is_catching,
  }

  turns = coming_turns(ditch, 0, 6)
  expect turns.is_empty() == (farms.is_empty() or flow == 0)
  for i, turn in turns {
    expect turn.opens == (if i == 0 { 0 } else { turns[i - 1].closes }) and turn.opens < turn.closes
  }
}

type UpToThirty = Int where 0 <= it <= 30

// The running turn's saved goal is any at all, as it is once the supply or the shares have changed.
test "at any point in a season, a turn that closes when it's due takes only what its farm is owed" (
  farms: [(Miles, Shares, UpToThirty); 3],
  unshared: UpToThirty,
  saved_goal: UpToThirty,
) {
  var ditch = ditch_of(List.filled_by(3, i => gate("{i}", farms[i].0, farms[i].1, farms[i].2)))
  ditch.books.supply = ditch.books.delivered + unshared * acre_foot
  ditch.running = Running {
    id: "",
    farm_id: "0",
    miles: farms[0].0,
    opened: 0,
    goal: saved_goal * acre_foot,
  }

  // Turns are rounded up to a minute.
  closes = due(ditch) else panic("the ditch is flowing")
  expect ditch.running_water(closes - 1).delivered <= ditch.owed(ditch.gates[0])
}

// ## Where the next gate catches the water left in the ditch

fn catching(gates: List<Gate>) -> Ditch { Ditch { ..ditch_of(gates), is_catching: true } }

test "each coming turn counts what it will catch from the one before" {
  turns =
    coming_turns(catching([gate("head", 0, 10), gate("middle", 3, 20), gate("tail", 9, 10)]), 0, 3)
  expect turns.map(it => (it.gate.id, it.closes - it.opens))
    == [("tail", 546), ("middle", 639), ("head", 300)]
}

test "a turn whose goal has been cut to nothing is due at once, but only where gates catch" {
  (is_catching, minute) = each((true, 60), (false, 60 + 180))
  var ditch = Ditch { ..with_tail_running([Reading { at: 0, flow: 12.1 }]), is_catching }
  ditch.gates[1].delivered = 50 * acre_foot
  expect due(ditch) == minute
}

// The goals are small, so that the catch alone often meets them.
test "a turn is due at the first minute by which its goal has arrived, as its explanation says" (
  miles: [Miles; 2],
  flows: [Flow; 3],
  changes_after: u8,
  earlier_length: u16,
  gap: u8,
  amount: u16,
) {
  var ditch = catching([gate("earlier", miles[0], 1), gate("later", miles[1], 1)])
  ended = Int(earlier_length % 1_000)
  ditch.books.supply = 10_000 * acre_foot
  ditch.readings = [Reading { at: -1, flow: flows[0] }, Reading { at: ended, flow: flows[1] }]
  ditch.running = Running { id: "", farm_id: "earlier", miles: miles[0], opened: 0, goal: 0 }
  ditch = ditch.closed_at(ended)

  (opened, wanted) = (ended + gap, Int(amount) + 1)
  ditch.readings.push(Reading { at: opened + changes_after + 1, flow: flows[2] })
  ditch.running = Running { id: "", farm_id: "later", miles: miles[1], opened, goal: wanted }
  turn = ExplainedTurn {
    goal: wanted,
    miles: miles[1],
    opens: opened,
    readings: ditch.readings,
    leftover: ditch.leftover,
  }

  closes = due(ditch) else {
    expect flows[2] == 0 and ditch.running_water(opened + 1_000).delivered < wanted
    expect turn.length() is none
    return
  }

  expect ditch.running_water(closes - 1).delivered < wanted <= ditch.running_water(closes).delivered
  explained = turn.length() else panic("a turn that's due has a length")
  expect (explained.total(), explained.caught)
    == (closes - opened, ditch.running_water(closes).caught)
  expect min(explained.saved, min(explained.watering, explained.making_up_seepage)) >= 0
  expect explained.caught > 0 or explained.saved == 0
}
