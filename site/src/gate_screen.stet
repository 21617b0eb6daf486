// One farm: where it stands, and why its turn is as long as it is. Anyone may see it.
import ../../share/ditch { Gate }
import ../../share/plan
import ../../share/units
import ../../share/units { Flow, Tenths }
import ../../share/water
import ../../share/water { TurnLength }
import ../../src/account { Me }
import ../../src/board { Board }
import ./gate_buttons { GateButtons }
import ./layout { Shell }
import ./outlook
import ./outlook { Outlook }
import ./own_gate
import ./turn_cards { LengthBar, LengthParts }
import ./wording

view GateScreen(id: Text) at "/gates/{id}" in Shell {
  live current = await Server.board.current()
  live me = await Server.account.me()

  <main class="flow">
    if @current is some(current) and current.ditch.gate(id) is not none {
      <LiveGate board={current} id={id} me={@me}/>
    } else {
      <p class="empty">"That farm isn't on the board."</p>
    }
  </main>
}

view LiveGate(board: Board, id: Str, me: Me?) {
  live clock = outlook.follow(board)
  live seen = @clock.outlook

  gate = @seen.so_far.gate(id) else return

  <title>{gate.name}</title>
  <header>
    <hgroup><h1>{gate.name}</h1><p>{own_gate.advice(@seen, gate)}</p></hgroup>
    if me is some(known) and (known.is_rider or known.gate_ids.has(id)) {
      <GateButtons outlook={@seen} gate={gate}/>
    }
  </header>
  <Share outlook={@seen} gate={gate}/>

  goal = goal_to_explain(@seen, gate)

  if goal > 0 and water.turn_length(goal, gate.miles, @seen.saved.flow()) is some(length) {
    <div class="columns">
      <WhySoLong gate={gate} goal={goal} length={length} flow={@seen.saved.flow()}/>
      <AtEachGate outlook={@seen} own={gate} goal={goal}/>
    </div>
  }
}

fn goal_to_explain(outlook: Outlook, gate: Gate) -> Size {
  if outlook.saved.running is some(running) and running.farm_id == gate.id {
    return plan.running_goal(outlook.saved, running)
  }

  outlook.next_turn_of(gate)?.goal else plan.goal(outlook.so_far, gate)
}

view Share(outlook: Outlook, gate: Gate) {
  live ditch = outlook.so_far
  live share = @ditch.fair_share(gate)
  live books = @ditch.books

  // This is the difference of the two figures as they're shown, so that it matches a reader's sum.
  live owed = max(0, units.acre_feet(@share) - units.acre_feet(gate.delivered))

  <dl class="stats">
    <div>
      <dt>"Received"</dt>
      <dd>{wording.percent(gate.delivered, @share)}</dd>
      <dd>"{wording.volume(gate.delivered)} at the gate"</dd>
    </div>
    <div>
      <dt>"Fair share"</dt>
      <dd>{wording.volume(@share)}</dd>
      <dd>
        "{gate.shares} of {@ditch.gates.sum(other => other.shares)} shares in the "
        "{wording.volume(@books.supply - @books.lost)} not lost"
      </dd>
    </div>
    <div><dt>"Still owed"</dt><dd>"{wording.figure(@owed)} ac-ft"</dd></div>
  </dl>
}

view WhySoLong(gate: Gate, goal: Size, length: TurnLength, flow: Flow) {
  live seeping = Tenths.units(1000 - water.kept_per_thousand(gate.miles))

  <section class="card stack why">
    <h2>"Why the turn takes {wording.length(length.total())}"</h2>
    <p>
      "This gate is {gate.miles} miles below the headgate. Water takes "
      "{wording.length(length.travel)} to get here, and {@seeping}% of it seeps away. The farm is "
      "credited only with what arrives, so at {flow} cfs its turn is lengthened to cover both."
    </p>
    <LengthParts length={length} goal={goal}/>
    <p class="notice">
      "Each mile takes {water.minutes_per_mile} minutes and loses {water.percent_seeping_per_mile}%. "
      "All the farms bear those losses together, by their shares."
    </p>
  </section>
}

view AtEachGate(outlook: Outlook, own: Gate, goal: Size) {
  live lengths = outlook.saved.gates.sorted_by(gate => gate.miles).filter_map(gate => {
    (copy gate, try water.turn_length(goal, gate.miles, outlook.saved.flow()))
  })

  live longest = @lengths.last()?.1.total() else 0

  <section class="card stack">
    <h2>"The same {wording.volume(goal)} at each gate"</h2>
    <ol class="comparison">
      for (gate, length) in @lengths key gate.id {
        <li aria-current={if gate.id == own.id { "true" }}>
          <a href="/gates/{gate.id}">{gate.name}</a>
          <LengthBar length={length} longest={@longest}/>
          <span>{wording.length(length.total())}</span>
        </li>
      }
    </ol>
  </section>
}
