// The board, which anyone may see.
import ./layout { Shell }

view BoardScreen() at "/" in Shell {
  <main class="flow"><p class="empty">"The season hasn't started yet."</p></main>
}
