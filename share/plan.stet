// How much each turn is meant to bring, and so when the coming turns should fall.
import ./ditch { Ditch, Gate, Running }
import ./leftover { Leftover }
import ./units
import ./units { CubicFeet, Minute }
import ./water

// The water that a farm's next turn is meant to bring. It's the same for each share, until the
// season's last turns are shortened so that what's left goes round.
pub fn goal(ditch: Ditch, gate: Gate) -> CubicFeet {
  claim result <= ditch.turn_per_share * gate.shares and is_there_to_give(ditch, gate, result)

  shortened(ditch, gate, ditch.turn_per_share * gate.shares)
}

// The supply or the shares may have been cut since the running turn opened.
pub fn running_goal(ditch: Ditch, running: Running) -> CubicFeet {
  claim result <= running.goal
  claim ditch.gate(running.farm_id) is some(gate)
    and is_there_to_give(ditch, Gate { ..gate, miles: running.miles }, result)

  gate = ditch.gate(running.farm_id) else panic("a farm that holds the turn stays on the ditch")
  shortened(ditch, Gate { ..gate, miles: running.miles }, running.goal)
}

// The farm is owed this much, and what's left of the supply is enough to bring it, after seepage.
pub spec fn is_there_to_give(ditch: Ditch, gate: Gate, amount: Int) -> Bool {
  amount <= ditch.owed(gate)
    and amount * 1000 <= ditch.books.unshared() * (1000 - 2 * gate.miles.units)
}

fn shortened(ditch: Ditch, gate: Gate, full_turn: Size) -> CubicFeet {
  can_arrive = ditch.books.unshared() * water.kept_per_thousand(gate.miles) / 1000
  usual = min(full_turn, min(ditch.owed(gate), can_arrive))
  short_of_level = final_level(ditch) * gate.shares - gate.delivered
  if short_of_level > 0 { min(usual, short_of_level) } else { usual }
}

// The most for each share that every farm could be brought up to, with one more turn each.
fn final_level(ditch: Ditch) -> Int {
  var low = 0, high: Int = ditch.books.supply
  while low < high {
    middle = (low + high + 1) / 2
    cost = ditch.gates.sum(gate => cost_of_reaching(ditch, gate, middle))
    if cost <= ditch.books.unshared() { low = middle } else { high = middle - 1 }
  }

  low
}

fn cost_of_reaching(ditch: Ditch, gate: Gate, level: Int) -> Int {
  short = level * gate.shares - gate.delivered
  if short <= 0 { return 0 }
  water.needed_for(short, gate.miles)
    + water.travel_minutes(gate.miles) * units.per_minute(ditch.flow())
}

// When the running turn will have brought its goal. It's none if no turn is running, or if the flow
// has stopped short of that.
pub fn due(ditch: Ditch) -> Minute? {
  running = try ditch.running
  amount = running_goal(ditch, running)

  // A cut can leave a goal of nothing, and the two kinds of season differ on when that's due. Where
  // gates catch, a turn is due as soon as its goal has reached the gate, even ahead of its own
  // water, so that one is due at once. Elsewhere no turn is due before its own water has arrived.
  if amount == 0 and not ditch.is_catching {
    return running.opened + water.travel_minutes(running.miles)
  }

  ditch.leftover.time_brought(amount, ditch.readings, running.miles, running.opened)
}

// When the running turn was due, by the readings that had been posted by this minute.
pub fn due_as_of(ditch: Ditch, minute: Minute) -> Minute? {
  due(Ditch { ..ditch, readings: ditch.readings.filter(reading => reading.at <= minute) })
}

pub data PlannedTurn {
  gate: Gate,
  key opens: Minute,
  closes: Minute,
  goal: CubicFeet,
  leftover: Leftover,  // from the turn before it
}

// The turns to come, if the flow holds and every gate opens and closes on time.
pub fn coming_turns(ditch: Ditch, now: Minute, limit: Int) -> List<PlannedTurn> {
  var turns = List<PlannedTurn>()
  var opens = max(ditch.soonest_opening(now), due(ditch) else now)
  var ahead = ditch.closed_at(opens)
  while turns.size < limit and ditch.flow() > 0 {
    gate = ahead.next() else break
    running = Running {
      id: "",
      farm_id: gate.id,
      miles: gate.miles,
      opened: opens,
      goal: goal(ahead, gate),
    }

    ahead.running = running
    closes = due(ahead) else break
    turns.push(PlannedTurn { gate, opens, closes, goal: running.goal, leftover: ahead.leftover })
    ahead = ahead.closed_at(closes)
    opens = closes
  }

  turns
}
