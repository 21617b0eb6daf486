// What can be reported for a gate just now. It's drawn only for its grower and the rider.
import widgets/dialog
import widgets/toasts
import ../../share/ditch { Gate, Running }
import ../../share/plan
import ../../share/units { MinutesAgo }
import ./outlook { Outlook }
import ./wording
import ../../src/gates

pub view GateButtons(outlook: Outlook, gate: Gate) {
  <div class="row gate-buttons">
    if outlook.saved.running is some(running) and running.farm_id == gate.id {
      <CloseForm outlook={outlook} gate={gate} running={running} key={running.id}/>
    } else {
      if outlook.status(gate) is :called and outlook.saved.flow() > 0 {
        <OpenForm gate={gate} key={gate.id}/>
      }
      label = if gate.is_standing_aside { "Rejoin the line" } else { "Stand aside" }
      <button
        aria-label="{label}: {gate.name}"
        on.click={await Server.gates.stand_aside(gate.id, not gate.is_standing_aside)}
      >
        {label}
      </button>
    }
  </div>
}

view OpenForm(gate: Gate) {
  fn report(minutes_ago: MinutesAgo) { await Server.gates.open(gate.id, minutes_ago) }

  // allow(unchecked-edit): the minutes always start at 0, and replace nothing that's saved
  <form class="row" on.submit={await report(form)}>
    <MinutesField gate={gate}/>
    <button class="primary" aria-label="Open the gate at {gate.name}">"Open the gate"</button>
  </form>
}

view CloseForm(outlook: Outlook, gate: Gate, running: Running) {
  fn report(minutes_ago: MinutesAgo) {
    (farm_id, turn_id) = (copy gate.id, copy running.id)
    if early_warning(outlook, running, minutes_ago) is some(detail) {
      accept = if minutes_ago == 0 { "Close it now" } else { "Close it anyway" }
      if not await dialog.confirm("Close the gate early?", detail, accept: accept) { return }
    }

    had = await Server.gates.close(farm_id, turn_id, minutes_ago)
    toasts.show("Closed. {wording.volume(had.delivered)} reached the gate.", kind: :success)
  }

  // allow(unchecked-edit): the minutes always start at 0, and replace nothing that's saved
  <form class="row" on.submit={await report(form)}>
    <MinutesField gate={gate}/>
    <button class="primary" aria-label="Close the gate at {gate.name}">"Close the gate"</button>
  </form>
}

// It's not stored, since what was typed for one report mustn't come back for a later one.
view MinutesField(gate: Gate) {
  <label>
    <input
      name="minutes_ago"
      value="0"
      inputmode="numeric"
      aria-label="Minutes ago: {gate.name}"
      autocomplete="off"
      data-never-store=""
    />
    "minutes ago"
  </label>
}

// A slip of the thumb would give the turn away, so closing this long before it's due is confirmed.
const early_minutes = 15

// There's none for a report that's going to be refused.
fn early_warning(outlook: Outlook, running: Running, minutes_ago: MinutesAgo) -> Text? {
  closed = outlook.now - minutes_ago

  // Even if the clock has been set back, a turn doesn't close before it opened.
  minutes_left = (try plan.due_as_of(outlook.saved, max(closed, running.opened))) - closed
  if minutes_left <= early_minutes or not running.can_have_closed(outlook.now, minutes_ago) {
    return none
  }

  left = wording.length(minutes_left)
  if minutes_ago == 0 { return "This turn has {left} still to run." }
  "At {wording.when(closed, outlook.now)}, this turn had {left} still to run."
}
