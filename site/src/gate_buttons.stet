// What can be reported for a gate just now. It's drawn only for its grower and the rider.
import widgets/dialog
import widgets/toasts
import ../../share/ditch { Gate, Running }
import ../../share/plan
import ./outlook { Outlook }
import ./wording
import ../../src/gates

pub view GateButtons(outlook: Outlook, gate: Gate) {
  <div class="row gate-buttons">
    if outlook.saved.running is some(running) and running.farm_id == gate.id {
      <CloseButton outlook={outlook} gate={gate} running={running}/>
    } else {
      if outlook.status(gate) is :called and outlook.saved.flow() > 0 {
        <button
          class="primary"
          aria-label="Open the gate at {gate.name}"
          on.click={await Server.gates.open(gate.id)}
        >
          "Open the gate"
        </button>
      }
      label = if gate.is_standing_aside { "Rejoin the line" } else { "Stand aside" }
      <button
        aria-label="{label}: {gate.name}"
        on.click={await Server.gates.stand_aside(gate.id, not gate.is_standing_aside)}
      >
        {label}
      </button>
    }
  </div>
}

// A slip of the thumb would give the turn away, so closing this long before it's due is confirmed.
const early_minutes = 15

view CloseButton(outlook: Outlook, gate: Gate, running: Running) {
  live minutes_left = (plan.due(outlook.saved) else outlook.now) - outlook.now

  <button
    class="primary"
    aria-label="Close the gate at {gate.name}"
    on.click={
      (farm_id, turn_id) = (copy gate.id, copy running.id)
      if @minutes_left > early_minutes {
        detail = "This turn has {wording.length(@minutes_left)} still to run."
        if not await dialog.confirm("Close the gate early?", detail, accept: "Close it now") {
          return
        }
      }

      had = await Server.gates.close(farm_id, turn_id)
      toasts.show("Closed. {wording.volume(had.delivered)} reached the gate.", kind: :success)
    }
  >
    "Close the gate"
  </button>
}
