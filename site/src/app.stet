// Fishing for Bicycles: two players share a magnet crane over a tangled heap of canal scrap.
import icons { Icon }
import widgets/shortcuts
import widgets/tooltips { Tooltips }
import ./commands
import ./ending { Ending }
import ./help { Help }
import ./new_game { NewGame }
import ./panel { Aids, Announcements, Log, Scores, Trace }
import ./pressing
import ./rules/scrap { usual_limit }
import ./scrolling
import ./session
import ./sound { Speaker, WebAudio }
import ./stage { Stage }
import ./stage/steering

with Speaker = WebAudio {}

type Sheet = new_game | help

var open_sheet: Sheet? = none
var listener = shortcuts.Listener()

fn handle_key(event: KeyEvent) {
  sound.wake()
  pressing.key_down(event)
  match @listener.press(event, commands.all) {
    // Only the arrows repeat. A held U would take back the whole game.
    some(shortcut) => if not event.repeat { run(shortcut) }
    none => steering.steer(event)
  }
}

fn run(shortcut: commands.Action) {
  match shortcut {
    :safe_waits => session.toggle_safe_waits()
    :hint => session.hint()
    :put_down => session.put_down()
    :undo => session.undo()
    :new_game => @open_sheet = :new_game
    :mute => sound.toggle()
    :help => @open_sheet = :help
  }
}

view Page() {
  <div
    class="page dark"
    style.min-height="calc(100dvh + {scrolling.depth}px)"
    on.keydown={handle_key(event)}
    on.pointerdown={pressing.pointer_down(event)}
    on.pointerup={sound.wake()}
  >
    <Header/>
    <main>
      <Scores/>
      <Stage/>
      if session.game.is_over() { <Ending/> }
      <Aids/>
      <Trace/>
      <Log/>
    </main>
    <Announcements/>
    <Tooltips/>
    if @open_sheet == :new_game { <NewGame on.close={@open_sheet = none}/> }
    if @open_sheet == :help { <Help on.close={@open_sheet = none}/> }
  </div>
}

view Header() {
  <header>
    <hgroup>
      <h1>"Fishing for Bicycles"</h1>
      <p class="heap-number muted">
        "Heap {session.setup.heap_number}"
        if session.setup.limit != usual_limit { " " <span>"· {session.setup.limit} kg"</span> }
      </p>
    </hgroup>
    <button
      class="ghost icon"
      aria-label="Mute"
      aria-pressed={sound.is_muted}
      data-tip="Mute"
      on.click={sound.toggle()}
    >
      <Icon name={if sound.is_muted { icons.volume_x } else { icons.volume_2 }}/>
    </button>
    <button
      class="ghost icon"
      aria-label="How to play"
      data-tip="How to play"
      on.click={@open_sheet = :help}
    >
      <Icon name={icons.circle_question_mark}/>
    </button>
    <button on.click={@open_sheet = :new_game}>"New game"</button>
  </header>
}
