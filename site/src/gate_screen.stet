// One farm: where it stands, and why its turn is as long as it is. Anyone may see it.
import ../../share/ditch { Gate }
import ../../share/turn_length { ExplainedTurn, TurnLength }
import ../../share/units
import ../../share/units { Flow, Tenths }
import ../../share/water
import ../../src/account { Me }
import ../../src/board { Board }
import ./explained_turn
import ./gate_buttons { GateButtons }
import ./layout { Shell }
import ./length_views { LengthBar, LengthParts }
import ./outlook
import ./outlook { Outlook }
import ./own_gate
import ./own_gate { Hurry }
import ./wording

view GateScreen(id: Text) at "/gates/{id}" in Shell {
  live current = await Server.board.current()
  live me = await Server.account.me()

  <main class="flow">
    if @current is some(current) and current.ditch.gate(id) is not none {
      <LiveGate board={current} id={id} me={@me}/>
    } else {
      <p class="empty">"That farm isn't on the board."</p>
    }
  </main>
}

view LiveGate(board: Board, id: Str, me: Me?) {
  live clock = outlook.follow(board)
  live seen = @clock.outlook

  gate = @seen.so_far.gate(id) else return

  <title>{gate.name}</title>
  <header>
    <hgroup>
      <h1>{gate.name}</h1><p>{own_gate.advice(@seen, gate)}</p><Hurry outlook={@seen} gate={gate}/>
    </hgroup>
    if me is some(known) and (known.is_rider or known.gate_ids.has(id)) {
      <GateButtons outlook={@seen} gate={gate}/>
    }
  </header>
  <Share outlook={@seen} gate={gate}/>

  if explained_turn.for_gate(@seen, gate) is some(turn)
      and turn.goal > 0
      and turn.length() is some(length) {
    <div class="columns">
      <WhySoLong gate={gate} turn={turn} length={length}/>
      <AtEachGate gates={@seen.saved.gates} own={gate} turn={turn}/>
    </div>
  }
}

view Share(outlook: Outlook, gate: Gate) {
  live ditch = outlook.so_far
  live share = @ditch.fair_share(gate)
  live books = @ditch.books

  // This is the difference of the two figures as they're shown, so that it matches a reader's sum.
  live owed = max(0, units.acre_feet(@share) - units.acre_feet(gate.delivered))

  <dl class="stats">
    <div>
      <dt>"Received"</dt>
      <dd>{wording.percent(gate.delivered, @share)}</dd>
      <dd>"{wording.volume(gate.delivered)} at the gate"</dd>
    </div>
    <div>
      <dt>"Fair share"</dt>
      <dd>{wording.volume(@share)}</dd>
      <dd>
        "{gate.shares} of {@ditch.gates.sum(other => other.shares)} shares in the "
        "{wording.volume(@books.supply - @books.lost)} not lost"
      </dd>
    </div>
    <div><dt>"Still owed"</dt><dd>"{wording.figure(@owed)} ac-ft"</dd></div>
  </dl>
}

view WhySoLong(gate: Gate, turn: ExplainedTurn, length: TurnLength) {
  live seeping = Tenths.units(1000 - water.kept_per_thousand(turn.miles))

  <section class="card stack why">
    <h2>"Why the turn takes {wording.length(length.total())}"</h2>
    <p>
      if turn.miles == gate.miles { "This gate is " } else { "This turn is measured at " }
      "{turn.miles} miles below the headgate. Water takes "
      "{wording.length(length.travel)} to get here, and {@seeping}% of it seeps away. The farm is "
      "credited only with what arrives, so at {flow_range(turn.flows(length))} its turn is lengthened to cover both."
      if length.caught > 0 {
        " It also catches {wording.volume(length.caught)} that the turn before it leaves in the ditch."
      }
    </p>
    <LengthParts length={length} goal={turn.goal}/>
    <p class="notice">
      "Each mile takes {water.minutes_per_mile} minutes and loses {water.percent_seeping_per_mile}%. "
      "All the farms bear those losses together, by their shares."
    </p>
  </section>
}

fn flow_range(flows: [Flow]) -> Text {
  (least, most) = (flows.min() else 0, flows.max() else 0)
  if least == most { "{least} cfs" } else { "flows of {least} to {most} cfs" }
}

view AtEachGate(gates: [Gate], own: Gate, turn: ExplainedTurn) {
  live lengths = gates
    .map(gate => Gate { ..gate, miles: if gate.id == own.id { turn.miles } else { gate.miles } })
    .sorted_by(gate => gate.miles)
    .map(gate => (copy gate, ExplainedTurn { ..turn, miles: gate.miles }.length()))

  live longest = @lengths.filter_map(((_, length)) => length?.total()).max() else 0

  <section class="card stack">
    <h2>"The same {wording.volume(turn.goal)} at each gate"</h2>
    <ol class="comparison">
      for (gate, length) in @lengths key gate.id {
        <li aria-current={if gate.id == own.id { "true" }}>
          <a href="/gates/{gate.id}">{gate.name}</a>
          if length is some(known) {
            <LengthBar length={known} longest={@longest}/>
            <span>{wording.length(known.total())}</span>
          } else {
            <div class="meter thick"></div>
            <span>"On hold"</span>
          }
        </li>
      }
    </ol>
  </section>
}
