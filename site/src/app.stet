import ./board { Board }
import ./session

view Page() {
  <main class="dark">
    <Board/>
    <button on.click={session.end_turn()}>"Next turn"</button>
  </main>
}
