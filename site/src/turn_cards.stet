// The board's cards for the turn that's running, and the one that's next.
import ../../share/ditch { Gate, Running }
import ../../share/plan
import ../../share/water
import ./explained_turn
import ./gate_buttons { GateButtons }
import ./late_report { LateReport }
import ./length_views { LengthParts }
import ./outlook { Outlook }
import ./own_gate
import ./sums { Sum }
import ./wording

pub view RunningCard(outlook: Outlook, running: Running, gate: Gate, is_rider: Bool) {
  live had = outlook.saved.running_water(outlook.now)
  live goal = plan.running_goal(outlook.saved, running)
  live arrives = running.opened + water.travel_minutes(running.miles)
  live has_catch = outlook.saved.leftover.within_reach(running.miles, running.opened) > 0
  live is_over = plan.due(outlook.saved) is some(due) and due <= outlook.now

  <section class="card stack running-card">
    <hgroup>
      <p class="eyebrow">"Running since {wording.when(running.opened, outlook.now)}"</p>
      <h2>{gate.name}</h2>
      <p class.warning={@is_over}>
        if outlook.now < @arrives {
          if @has_catch { "Its own water" } else { "The water" }
          " gets there at {wording.when(@arrives, outlook.now)}. "
        }
        {own_gate.advice(outlook, gate)}
      </p>
      <LateReport what="opening" reported={running.opening_reported} seen_from={outlook.now}/>
    </hgroup>
    <div class="meter thick">
      <span
        class="delivered"
        style.width="{min(wording.percent_of(@had.delivered, @goal), 100.0)}%"
      ></span>
    </div>
    <dl class="sums">
      <Sum
        label="Reached the gate"
        figure="{wording.acre_feet(@had.delivered)} of {wording.volume(@goal)}"
      />
      if outlook.saved.is_catching {
        <Sum label="Caught, before seepage" figure={wording.volume(@had.caught)}/>
      }
      <Sum label="Seeped away" figure={wording.volume(@had.seeped)}/>
      <Sum label="Still in the ditch" figure={wording.volume(@had.in_ditch)}/>
    </dl>
    if is_rider { <GateButtons outlook={outlook} gate={gate}/> }
  </section>
}

pub view NextCard(outlook: Outlook, gate: Gate, is_rider: Bool) {
  live turn = outlook.next_turn_of(gate)
  live level = outlook.saved.gates.count(other => outlook.status(other) is :called)

  <section class="card stack next-card">
    <hgroup>
      <p class="eyebrow">
        if outlook.saved.running is none {
          "Called now"
        } else if @turn is some(turn) {
          "Up next, at about {wording.when(turn.opens, outlook.now)}"
        } else {
          "Up next"
        }
      </p>
      <h2>{gate.name}</h2>
      if @level > 1 {
        <p>"{@level} farms are level, and the first to open takes the turn."</p>
      }
    </hgroup>
    if @turn is some(turn)
        and explained_turn.as_planned(outlook.saved, turn).length() is some(length) {
      <LengthParts length={length} goal={turn.goal}/>
    } else {
      <p class="muted">"The ditch is dry until the rider posts a flow."</p>
    }
    if is_rider and outlook.saved.running?.farm_id != gate.id {
      <GateButtons outlook={outlook} gate={gate}/>
    }
  </section>
}
