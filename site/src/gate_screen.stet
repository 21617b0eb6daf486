// One farm: where it stands, and why its turn is as long as it is. Anyone may see it.
import ../../share/ditch { Gate }
import ../../share/leftover { Leftover }
import ../../share/plan
import ../../share/units
import ../../share/units { CubicFeet, Miles, Minute, Tenths }
import ../../share/water
import ../../share/water { Reading, TurnLength }
import ../../src/account { Me }
import ../../src/board { Board }
import ./gate_buttons { GateButtons }
import ./layout { Shell }
import ./outlook
import ./outlook { Outlook }
import ./own_gate
import ./own_gate { Hurry }
import ./turn_cards { LengthBar, LengthParts }
import ./wording

view GateScreen(id: Text) at "/gates/{id}" in Shell {
  live current = await Server.board.current()
  live me = await Server.account.me()

  <main class="flow">
    if @current is some(current) and current.ditch.gate(id) is not none {
      <LiveGate board={current} id={id} me={@me}/>
    } else {
      <p class="empty">"That farm isn't on the board."</p>
    }
  </main>
}

view LiveGate(board: Board, id: Str, me: Me?) {
  live clock = outlook.follow(board)
  live seen = @clock.outlook

  gate = @seen.so_far.gate(id) else return

  <title>{gate.name}</title>
  <header>
    <hgroup>
      <h1>{gate.name}</h1><p>{own_gate.advice(@seen, gate)}</p><Hurry outlook={@seen} gate={gate}/>
    </hgroup>
    if me is some(known) and (known.is_rider or known.gate_ids.has(id)) {
      <GateButtons outlook={@seen} gate={gate}/>
    }
  </header>
  <Share outlook={@seen} gate={gate}/>

  if turn_to_explain(@seen, gate) is some(turn)
      and turn.goal > 0
      and turn.length() is some(length) {
    <div class="columns">
      <WhySoLong gate={gate} turn={turn} length={length}/>
      <AtEachGate gates={@seen.saved.gates} own={gate} turn={turn}/>
    </div>
  }
}

// All that a turn's length is worked out from.
data ExplainedTurn {
  goal: CubicFeet,
  miles: Miles,
  opens: Minute,
  readings: List<Reading>,
  leftover: Leftover,
}

// It's none if the turn is on hold.
fn ExplainedTurn.length(self) -> TurnLength? {
  @leftover.turn_length(@goal, @readings, @miles, @opens)
}

// On a dry ditch, only a turn that's already running is explained.
fn turn_to_explain(outlook: Outlook, gate: Gate) -> ExplainedTurn? {
  // A running turn's length ends at its due time, and it has none if it's on hold.
  claim if outlook.saved.running is some(running) and running.farm_id == gate.id {
    result is some(turn)
      and turn.miles == running.miles
      and if turn.goal > 0
          and turn.length() returns length
          and plan.due(outlook.saved) returns due {
            if length is some(known) { due == running.opened + known.total() } else { due is none }
          }
  }

  ditch = outlook.saved
  if ditch.running is some(running) and running.farm_id == gate.id {
    return ExplainedTurn {
      goal: plan.running_goal(ditch, running),
      miles: running.miles,
      opens: running.opened,
      readings: ditch.readings,
      leftover: ditch.leftover,
    }
  }

  if ditch.flow() == 0 { return none }

  // A called farm may open now, even if the plan has one that's level with it go first.
  (goal, opens, leftover) = if outlook.status(gate) is :called {
    (plan.goal(ditch, gate), ditch.soonest_opening(outlook.now), ditch.leftover)
  } else if outlook.next_turn_of(gate) is some(planned) {
    (planned.goal, planned.opens, planned.leftover)
  } else {
    (plan.goal(outlook.so_far, gate), outlook.now, Leftover {})
  }

  ExplainedTurn { goal, miles: gate.miles, opens, readings: ditch.readings, leftover }
}

view Share(outlook: Outlook, gate: Gate) {
  live ditch = outlook.so_far
  live share = @ditch.fair_share(gate)
  live books = @ditch.books

  // This is the difference of the two figures as they're shown, so that it matches a reader's sum.
  live owed = max(0, units.acre_feet(@share) - units.acre_feet(gate.delivered))

  <dl class="stats">
    <div>
      <dt>"Received"</dt>
      <dd>{wording.percent(gate.delivered, @share)}</dd>
      <dd>"{wording.volume(gate.delivered)} at the gate"</dd>
    </div>
    <div>
      <dt>"Fair share"</dt>
      <dd>{wording.volume(@share)}</dd>
      <dd>
        "{gate.shares} of {@ditch.gates.sum(other => other.shares)} shares in the "
        "{wording.volume(@books.supply - @books.lost)} not lost"
      </dd>
    </div>
    <div><dt>"Still owed"</dt><dd>"{wording.figure(@owed)} ac-ft"</dd></div>
  </dl>
}

view WhySoLong(gate: Gate, turn: ExplainedTurn, length: TurnLength) {
  live seeping = Tenths.units(1000 - water.kept_per_thousand(turn.miles))

  <section class="card stack why">
    <h2>"Why the turn takes {wording.length(length.total())}"</h2>
    <p>
      if turn.miles == gate.miles { "This gate is " } else { "This turn is measured at " }
      "{turn.miles} miles below the headgate. Water takes "
      "{wording.length(length.travel)} to get here, and {@seeping}% of it seeps away. The farm is "
      "credited only with what arrives, so at {flow_during(turn, length)} its turn is lengthened to cover both."
      if length.caught > 0 {
        " It also catches {wording.volume(length.caught)} that the turn before it leaves in the ditch."
      }
    </p>
    <LengthParts length={length} goal={turn.goal}/>
    <p class="notice">
      "Each mile takes {water.minutes_per_mile} minutes and loses {water.percent_seeping_per_mile}%. "
      "All the farms bear those losses together, by their shares."
    </p>
  </section>
}

// The flow at which the turn's own water leaves the headgate.
fn flow_during(turn: ExplainedTurn, length: TurnLength) -> Text {
  sent = turn.opens + length.total() - length.travel
  flows = water.readings_during(turn.readings, turn.opens, sent).map(reading => reading.flow)
  (least, most) = (flows.min() else 0, flows.max() else 0)
  if least == most { "{least} cfs" } else { "flows of {least} to {most} cfs" }
}

view AtEachGate(gates: [Gate], own: Gate, turn: ExplainedTurn) {
  live lengths = gates
    .map(gate => Gate { ..gate, miles: if gate.id == own.id { turn.miles } else { gate.miles } })
    .sorted_by(gate => gate.miles)
    .map(gate => (copy gate, ExplainedTurn { ..turn, miles: gate.miles }.length()))

  live longest = @lengths.filter_map(((_, length)) => length?.total()).max() else 0

  <section class="card stack">
    <h2>"The same {wording.volume(turn.goal)} at each gate"</h2>
    <ol class="comparison">
      for (gate, length) in @lengths key gate.id {
        <li aria-current={if gate.id == own.id { "true" }}>
          <a href="/gates/{gate.id}">{gate.name}</a>
          if length is some(known) {
            <LengthBar length={known} longest={@longest}/>
            <span>{wording.length(known.total())}</span>
          } else {
            <div class="meter thick"></div>
            <span>"On hold"</span>
          }
        </li>
      }
    </ol>
  </section>
}
