// The ditch as a glowing line. It's bright as far as the running turn's water has got.
import page
import ../../share/ditch { Gate }
import ../../share/water
import ./ditch_line
import ./outlook { Outlook }
import ./wording

pub view DitchDrawing(outlook: Outlook) {
  live gates = outlook.so_far.gates.sorted_by(gate => gate.miles)
  live ranked = outlook.so_far.ranked()
  live front = water_front(outlook, @gates)
  live whole_line = ditch_line.all_points()

  <Scroller gate_count={@gates.size} turn_id={outlook.saved.running?.id}>
    <div class="ditch" style.min-width="{@gates.size * 2}rem" class.crowded={@gates.size > 14}>
      <svg viewBox="0 0 100 100" preserveAspectRatio="none" aria-hidden="true">
        <polyline class="bank" points={@whole_line}/>
        <polyline class="bed" points={@whole_line}/>
        if @front is some(front) {
          <polyline class="flowing" points={ditch_line.points_to(front)}/>
        }
      </svg>
      if @front is some(front) { <Glints front={front}/> }
      <span class="headgate" style.top="{ditch_line.y_at(1.5)}%"><small>"Headgate"</small></span>
      <ol
        aria-label="The gates, from the head of the ditch to its tail"
        style.--gate-spacing="{ditch_line.spacing(@gates.size)}"
      >
        for i, gate in @gates {
          rank = (@ranked.find_where(other => other.id == gate.id) else 0) + 1
          <GateMark
            outlook={outlook}
            gate={gate}
            rank={rank}
            x={ditch_line.gate_x(i, @gates.size)}
          />
        }
      </ol>
    </div>
  </Scroller>
}

// Brings the running gate into view as the board opens, and as each later turn does.
view Scroller(gate_count: Int, turn_id: Text?, children: view()) {
  // Scrolling clips the glow, so it's only for a ditch with too many gates to fit a phone.
  live scrolls = gate_count >= 10
  var first_turn_id = turn_id

  task show_running_gate {
    run while @scrolls
    restart on turn_id

    await next_draw()
    frame = page.rect("#ditch-scroller") else return
    drawing = page.rect("#ditch-scroller > *") else return
    gate = page.rect("#ditch-scroller [data-status=running]") else return

    // The server draws the first screen, so she may have scrolled before this could run.
    if turn_id == @first_turn_id and drawing.x < frame.x { return }

    // `Window.scroll_into_view` would move the page as well.
    left = gate.x - drawing.x + (gate.width - frame.width) / 2.0
    Window.scroll("ditch-scroller", left.to_int_clamped(0, Int.max_value()), 0)
  }

  <div id="ditch-scroller" class="ditch-scroller" class.scrolls={@scrolls}>children()</div>
}

// Each of these brightens just after the one upstream, so the water seems to run.
view Glints(front: F64) {
  for step in 1..60 if F64(step) * 1.6 < front {
    x = F64(step) * 1.6
    <i
      class="glint"
      style.left="{x}%"
      style.top="{ditch_line.y_at(x)}%"
      style.animation-delay="{step % 6 * 250}ms"
    ></i>
  }
}

// It's none unless water is running to a gate.
fn water_front(outlook: Outlook, gates: [Gate]) -> F64? {
  running = try outlook.saved.running
  if outlook.saved.flow() == 0 or outlook.so_far.books.unshared() == 0 { return none }
  target = try gates.find_where(gate => gate.id == running.farm_id)
  miles = F64(max(0, outlook.now - running.opened)) / F64(water.minutes_per_mile)
  ditch_line.front_x(gates.map(gate => F64(gate.miles.units) / 10.0), target, miles)
}

view GateMark(outlook: Outlook, gate: Gate, rank: Int, x: F64) {
  live percent = wording.percent_of(gate.delivered, outlook.so_far.fair_share(gate))

  <li data-status={outlook.status(gate).name} style.left="{x}%" style.top="{ditch_line.y_at(x)}%">
    <span class="dial" style.--filled="{min(@percent, 100.0)}%">"{rank}"</span>
    <span class="label"><b>{gate.name}</b><small>"{@percent.to_fixed(1)}%"</small></span>
  </li>
}
