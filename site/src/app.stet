import ./ending { Ending }
import ./new_game { NewGame }
import ./panel { Aids, Log, Scores, Trace }
import ./session
import ./stage { Stage }

var is_setting_up = false

view Page() {
  <div class="page dark">
    <header>
      <h1>"Fishing for Bicycles"</h1>
      <p class="heap-number muted">"Heap {session.setup.heap_number}"</p>
      <button on.click={@is_setting_up = true}>"New game"</button>
    </header>
    <main>
      <Scores/>
      <Stage/>
      if session.game.is_over() { <Ending/> }
      <Aids/>
      <Trace/>
      <Log/>
    </main>
    if @is_setting_up { <NewGame on.close={@is_setting_up = false}/> }
  </div>
}
