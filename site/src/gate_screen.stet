// One farm: where it stands, and why its turn is as long as it is. Anyone may see it.
import ../../share/ditch { Gate }
import ../../share/leftover { Leftover }
import ../../share/plan
import ../../share/units
import ../../share/units { CubicFeet, Flow, Minute, Tenths }
import ../../share/water
import ../../share/water { TurnLength }
import ../../src/account { Me }
import ../../src/board { Board }
import ./gate_buttons { GateButtons }
import ./layout { Shell }
import ./outlook
import ./outlook { Outlook }
import ./own_gate
import ./own_gate { Hurry }
import ./turn_cards { LengthBar, LengthParts }
import ./wording

view GateScreen(id: Text) at "/gates/{id}" in Shell {
  live current = await Server.board.current()
  live me = await Server.account.me()

  <main class="flow">
    if @current is some(current) and current.ditch.gate(id) is not none {
      <LiveGate board={current} id={id} me={@me}/>
    } else {
      <p class="empty">"That farm isn't on the board."</p>
    }
  </main>
}

view LiveGate(board: Board, id: Str, me: Me?) {
  live clock = outlook.follow(board)
  live seen = @clock.outlook

  gate = @seen.so_far.gate(id) else return

  <title>{gate.name}</title>
  <header>
    <hgroup>
      <h1>{gate.name}</h1><p>{own_gate.advice(@seen, gate)}</p><Hurry outlook={@seen} gate={gate}/>
    </hgroup>
    if me is some(known) and (known.is_rider or known.gate_ids.has(id)) {
      <GateButtons outlook={@seen} gate={gate}/>
    }
  </header>
  <Share outlook={@seen} gate={gate}/>

  turn = turn_to_explain(@seen, gate)

  if turn.goal > 0 and turn.length_at(gate, @seen.saved.flow()) is some(length) {
    <div class="columns">
      <WhySoLong gate={gate} goal={turn.goal} length={length} flow={@seen.saved.flow()}/>
      <AtEachGate outlook={@seen} own={gate} turn={turn}/>
    </div>
  }
}

data ExplainedTurn { goal: CubicFeet, opens: Minute, leftover: Leftover = Leftover {} }

fn ExplainedTurn.length_at(self, gate: Gate, flow: Flow) -> TurnLength? {
  @leftover.turn_length(@goal, gate.miles, flow, @opens)
}

fn turn_to_explain(outlook: Outlook, gate: Gate) -> ExplainedTurn {
  ditch = outlook.saved
  if ditch.running is some(running) and running.farm_id == gate.id {
    return ExplainedTurn {
      goal: plan.running_goal(ditch, running),
      opens: running.opened,
      leftover: ditch.leftover,
    }
  }

  planned = outlook.next_turn_of(gate)
  goal = planned?.goal else plan.goal(outlook.so_far, gate)

  // A called farm may open now, even if the plan has one that's level with it go first.
  if outlook.status(gate) is :called {
    return ExplainedTurn {
      goal,
      opens: ditch.soonest_opening(outlook.now),
      leftover: ditch.leftover,
    }
  }

  turn = planned else return ExplainedTurn { goal, opens: outlook.now }
  ExplainedTurn { goal, opens: turn.opens, leftover: turn.leftover }
}

view Share(outlook: Outlook, gate: Gate) {
  live ditch = outlook.so_far
  live share = @ditch.fair_share(gate)
  live books = @ditch.books

  // This is the difference of the two figures as they're shown, so that it matches a reader's sum.
  live owed = max(0, units.acre_feet(@share) - units.acre_feet(gate.delivered))

  <dl class="stats">
    <div>
      <dt>"Received"</dt>
      <dd>{wording.percent(gate.delivered, @share)}</dd>
      <dd>"{wording.volume(gate.delivered)} at the gate"</dd>
    </div>
    <div>
      <dt>"Fair share"</dt>
      <dd>{wording.volume(@share)}</dd>
      <dd>
        "{gate.shares} of {@ditch.gates.sum(other => other.shares)} shares in the "
        "{wording.volume(@books.supply - @books.lost)} not lost"
      </dd>
    </div>
    <div><dt>"Still owed"</dt><dd>"{wording.figure(@owed)} ac-ft"</dd></div>
  </dl>
}

view WhySoLong(gate: Gate, goal: Size, length: TurnLength, flow: Flow) {
  live seeping = Tenths.units(1000 - water.kept_per_thousand(gate.miles))

  <section class="card stack why">
    <h2>"Why the turn takes {wording.length(length.total())}"</h2>
    <p>
      "This gate is {gate.miles} miles below the headgate. Water takes "
      "{wording.length(length.travel)} to get here, and {@seeping}% of it seeps away. The farm is "
      "credited only with what arrives, so at {flow} cfs its turn is lengthened to cover both."
      if length.caught > 0 {
        " It also catches {wording.volume(length.caught)} that the turn before it leaves in the ditch."
      }
    </p>
    <LengthParts length={length} goal={goal}/>
    <p class="notice">
      "Each mile takes {water.minutes_per_mile} minutes and loses {water.percent_seeping_per_mile}%. "
      "All the farms bear those losses together, by their shares."
    </p>
  </section>
}

view AtEachGate(outlook: Outlook, own: Gate, turn: ExplainedTurn) {
  live lengths = outlook.saved.gates
    .sorted_by(gate => gate.miles)
    .filter_map(gate => { (copy gate, try turn.length_at(gate, outlook.saved.flow())) })

  live longest = @lengths.map(((_, length)) => length.total()).max() else 0

  <section class="card stack">
    <h2>"The same {wording.volume(turn.goal)} at each gate"</h2>
    <ol class="comparison">
      for (gate, length) in @lengths key gate.id {
        <li aria-current={if gate.id == own.id { "true" }}>
          <a href="/gates/{gate.id}">{gate.name}</a>
          <LengthBar length={length} longest={@longest}/>
          <span>{wording.length(length.total())}</span>
        </li>
      }
    </ol>
  </section>
}
