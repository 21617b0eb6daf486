// A grower's own gate comes first on their board, with what they should do about it.
import ../../share/ditch { Gate }
import ../../share/plan
import ../../share/units
import ./gate_buttons { GateButtons }
import ./outlook { Outlook }
import ./wording

pub view OwnGate(outlook: Outlook, gate: Gate) {
  <section class="card own-gate" data-status={outlook.status(gate).name}>
    <div>
      <h2>"Your gate: {gate.name}"</h2>
      <p>
        <span>{advice(outlook, gate)}</span>
        " "
        <a href="/gates/{gate.id}">"See how the turn is worked out"</a>
      </p>
      <Hurry outlook={outlook} gate={gate}/>
    </div>
    <GateButtons outlook={outlook} gate={gate}/>
  </section>
}

pub view Hurry(outlook: Outlook, gate: Gate) {
  live amount = outlook.within_reach(gate)

  if units.acre_feet(@amount) > 0 {
    <p class="hurry">
      "{wording.volume(@amount)} left in the ditch could still reach this gate. Open soon to catch it."
    </p>
  }
}

pub fn advice(outlook: Outlook, gate: Gate) -> Text {
  if outlook.status(gate) is :running { return running_advice(outlook) }
  if outlook.so_far.books.unshared() == 0 { return "The season's supply has all been shared out." }

  match outlook.status(gate) {
    :standing_aside => "The call passes over this farm until it rejoins the line."
    :filled => "This farm has had its whole share."
    _ if outlook.saved.flow() == 0 => "The ditch is dry until the rider posts a flow."
    :called => "This farm is called. Report here when the gate opens."
    else => waiting_advice(outlook, gate)
  }
}

fn running_advice(outlook: Outlook) -> Text {
  due = plan.due(outlook.saved) else return "The flow has stopped, so this turn is on hold."
  if due > outlook.now {
    "Due to close at {wording.when(due, outlook.now)}, in {wording.length(due - outlook.now)}."
  } else if due == outlook.now {
    "It's time to close."
  } else {
    "It's time to close. This turn is {wording.length(outlook.now - due)} over."
  }
}

fn waiting_advice(outlook: Outlook, gate: Gate) -> Text {
  turn = outlook.next_turn_of(gate) else return why_no_turn(outlook)
  length = wording.length(turn.closes - turn.opens)
  "The next turn should start at about {wording.when(turn.opens, outlook.now)}, and run for {length}."
}

fn why_no_turn(outlook: Outlook) -> Text {
  if outlook.is_planned_to_end {
    "What's left of the supply isn't expected to stretch to a turn for this farm."
  } else {
    "Farms that are further behind have the next {outlook.coming.size} turns."
  }
}
