// The board, which anyone may see.
import icons
import icons { Icon }
import ../../src/account { Me }
import ../../src/board { Board }
import ./ditch_drawing { DitchDrawing }
import ./layout { Shell }
import ./outlook
import ./outlook { Outlook }
import ./own_gate { OwnGate }
import ./season_water { SeasonWater }
import ./standings { Standings }
import ./turn_cards { NextCard, RunningCard }
import ./wording

view BoardScreen() at "/" in Shell {
  live current = await Server.board.current()
  live me = await Server.account.me()

  <main class="flow board">
    if @current is some(current) {
      <LiveBoard board={current} me={@me}/>
    } else {
      <div class="empty">
        <Icon name={icons.waves} class="still-ditch"/>
        <h2>"The season hasn't started yet."</h2>
        if @me?.is_rider == true {
          <a class="button primary" href="/desk">"Set up the ditch"</a>
        } else {
          <p>"The standings will be here once the ditch rider has set the supply."</p>
        }
      </div>
    }
  </main>
}

view LiveBoard(board: Board, me: Me?) {
  live clock = outlook.follow(board)
  live seen = @clock.outlook
  live own_ids = me?.gate_ids else []
  live is_rider = me?.is_rider == true

  <Headline season={board.season} outlook={@seen}/>
  for gate in @seen.so_far.gates if @own_ids.has(gate.id) { <OwnGate outlook={@seen} gate={gate}/> }
  if me is not none and @own_ids.is_empty() and not @is_rider {
    <p class="alert">"You don't have a gate yet. Ask the ditch rider to give you yours."</p>
  }
  <DitchDrawing outlook={@seen}/>
  <div class="turns">
    if @seen.saved.running is some(running) and @seen.so_far.gate(running.farm_id) is some(gate) {
      <RunningCard outlook={@seen} running={running} gate={gate} is_rider={@is_rider}/>
    }
    if @seen.next() is some(gate) {
      <NextCard outlook={@seen} gate={gate} is_rider={@is_rider}/>
    }
  </div>
  <div class="tallies">
    <Standings outlook={@seen} own_ids={@own_ids}/>
    <SeasonWater books={@seen.so_far.books} notices={board.supply_notices}/>
  </div>
}

view Headline(season: Str, outlook: Outlook) {
  <header>
    <hgroup>
      <p class="eyebrow">{season}</p>
      <h1>{headline(outlook)}</h1>
      if outlook.saved.is_catching { <p>"{wording.catching}."</p> }
    </hgroup>
    if outlook.saved.readings.last() is some(reading) {
      <p class="reading">
        <strong>"{reading.flow} cfs"</strong>
        <small class="muted">"at the headgate, read {wording.when(reading.at, outlook.now)}"</small>
      </p>
    }
  </header>
}

fn headline(outlook: Outlook) -> Text {
  ditch = outlook.saved
  if ditch.running is some(running) and ditch.gate(running.farm_id) is some(gate) {
    return "{gate.name} has the water"
  }

  if ditch.next() is some(gate) { return "{gate.name} is called next" }
  if ditch.gates.is_empty() { return "There are no farms on the ditch yet" }
  if ditch.books.unshared() == 0 {
    "The season's water is all shared out"
  } else {
    "No farm is waiting for water"
  }
}
