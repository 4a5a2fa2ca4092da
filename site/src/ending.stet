// The card that covers the empty canal when a game is over.
import ./rules/bout { Setup }
import ./rules/heap { Side }
import ./rules/scrap { pounds }
import ./session
import ./words

pub view Ending() {
  live setup = session.setup
  live winner = session.game.leader()
  live challenger = if @winner == :left { @setup.rival?.next_stronger() } else { none }

  <section class="ending" aria-label="Result">
    <h2>{words.outcome(@setup.rival, session.game)}</h2>
    <div class="pair">
      for side in Side.all { <Haul side={side}/> }
    </div>
    <footer>
      <button on.click={session.start(Setup { ..@setup, starter: @setup.starter.other() })}>
        "Replay, {words.player(@setup.rival, @setup.starter.other())} first"
      </button>
      <button class.primary={@challenger is none} on.click={session.start(@setup.on_next_heap())}>
        "Next heap"
      </button>
      if @challenger is some(rival) {
        <button class="primary" on.click={session.start(Setup { ..@setup.on_next_heap(), rival })}>
          "Take on {rival.label}"
        </button>
      }
    </footer>
  </section>
}

view Haul(side: Side) {
  <div class="haul {side.name}">
    <h3>
      <span>{words.player(session.setup.rival, side)}</span> " "
      <span>{pounds(session.game.heap.haul(side))}</span>
    </h3>
    <ul>
      for kind in session.game.heap.skip(side) {
        <li><span>{kind.label}</span> " " <span>{pounds(kind.value)}</span></li>
      }
    </ul>
  </div>
}
