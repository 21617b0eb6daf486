// The board, which anyone may see.
import ../../src/account { Me }
import ../../src/board { Board }
import ./ditch_drawing { DitchDrawing }
import ./layout { Shell }
import ./outlook
import ./season_water { SeasonWater }
import ./standings { Standings }

view BoardScreen() at "/" in Shell {
  live current = await Server.board.current()
  live me = await Server.account.me()

  <main class="flow board">
    if @current is some(current) {
      <LiveBoard board={current} me={@me}/>
    } else {
      <p class="empty">"The season hasn't started yet."</p>
    }
  </main>
}

view LiveBoard(board: Board, me: Me?) {
  live clock = outlook.follow(board)

  <header><h1>{board.season}</h1></header>
  <DitchDrawing outlook={@clock.outlook}/>
  <div class="board-columns">
    <Standings outlook={@clock.outlook} own_ids={me?.gate_ids else []}/>
    <SeasonWater books={@clock.outlook.so_far.books} notices={board.supply_notices}/>
  </div>
}
