// Which turn is explained for a farm. share/turn_length.stet then works out how long it takes.
import ../../share/ditch { Ditch, Gate }
import ../../share/plan
import ../../share/plan { PlannedTurn }
import ../../share/turn_length { ExplainedTurn }
import ./outlook { Outlook }

pub fn for_gate(outlook: Outlook, gate: Gate) -> ExplainedTurn? {
  // A running turn's length ends at its due time, and it has none if it's on hold.
  claim if outlook.saved.running is some(running) and running.farm_id == gate.id {
    result is some(turn)
      and turn.miles == running.miles
      and if turn.goal > 0
          and turn.length() returns length
          and plan.due(outlook.saved) returns due {
            if length is some(known) { due == running.opened + known.total() } else { due is none }
          }
  }

  ditch = outlook.saved
  if ditch.running is some(running) and running.farm_id == gate.id {
    return ExplainedTurn {
      goal: plan.running_goal(ditch, running),
      miles: running.miles,
      opens: running.opened,
      readings: ditch.readings,
      leftover: ditch.leftover,
    }
  }

  // On a dry ditch, only a turn that's already running is explained.
  if ditch.flow() == 0 { return none }

  // A called farm may open now, even if the plan has one that's level with it go first.
  if outlook.status(gate) is :called {
    return ExplainedTurn {
      goal: plan.goal(ditch, gate),
      miles: gate.miles,
      opens: ditch.soonest_opening(outlook.now),
      readings: ditch.readings,
      leftover: ditch.leftover,
    }
  }

  if outlook.next_turn_of(gate) is some(planned) { return as_planned(ditch, planned) }

  // The plan doesn't reach this farm, so it's shown a turn that opens now and catches nothing.
  goal = plan.goal(outlook.so_far, gate)
  ExplainedTurn { goal, miles: gate.miles, opens: outlook.now, readings: ditch.readings }
}

pub fn as_planned(ditch: Ditch, planned: PlannedTurn) -> ExplainedTurn {
  PlannedTurn { gate, opens, goal, leftover, .. } = planned
  ExplainedTurn { goal, miles: gate.miles, opens, readings: ditch.readings, leftover }
}
