// Every farm, ranked by the part of its fair share that has reached it.
import ../../share/ditch { Gate }
import ./outlook { Outlook }
import ./wording

pub view Standings(outlook: Outlook, own_ids: [Text]) {
  live books = outlook.so_far.books
  live average = wording.percent_of(@books.delivered, @books.supply - @books.lost)

  <section class="card standings">
    <header>
      <h2>"Standings"</h2>
      <p class="muted">
        "Furthest behind first, with when each turn should start. "
        "The tick is the whole ditch, at {@average.to_fixed(1)}%."
      </p>
    </header>
    <ol>
      for i, gate in outlook.so_far.ranked() {
        <Standing
          outlook={outlook}
          gate={gate}
          rank={i + 1}
          average={@average}
          is_own={own_ids.has(gate.id)}
        />
      }
    </ol>
  </section>
}

view Standing(outlook: Outlook, gate: Gate, rank: Int, average: F64, is_own: Bool) {
  live status = outlook.status(gate)
  live share = outlook.so_far.fair_share(gate)

  <li data-status={@status.name}>
    <span class="rank">"{rank}"</span>
    <div class="farm">
      <span>
        <a href="/gates/{gate.id}"><b>{gate.name}</b></a> if is_own {
          <span class="badge primary">"Yours"</span>
        }
      </span>
      <small>"Mile {gate.miles} · {gate.shares.with_noun("share", "shares")}"</small>
    </div>
    <div class="progress">
      <div class="meter">
        <span style.width="{min(wording.percent_of(gate.delivered, @share), 100.0)}%"></span>
        <i style.left="{average}%"></i>
      </div>
      <small class="received">
        "{wording.acre_feet(gate.delivered)} of {wording.volume(@share)}"
      </small>
    </div>
    <strong class="percent">{wording.percent(gate.delivered, @share)}</strong>
    <span class="turn">
      if @status is :waiting and outlook.next_turn_of(gate) is some(turn) {
        {wording.when(turn.opens, outlook.now)}
      } else {
        {@status.label}
      }
    </span>
  </li>
}
