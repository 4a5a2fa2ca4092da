// What's written beside the picture: the score, the trace of a move, and the moves so far.
import icons { Icon }
import ./pressing
import ./rules/heap { Side }
import ./rules/scrap { pounds }
import ./session
import ./words { Remark }

pub view Scores() {
  <section class="scores" aria-label="Hauls">
    for side in Side.all {
      <p
        class="score {side.name}"
        class.to-move={session.game.turn == side and not session.game.is_over()}
      >
        <span>{words.player(session.setup.rival, side)}</span>
        " "
        <strong>{pounds(session.game.heap.haul(side))}</strong>
        if session.game.stock(side) is some(stock) {
          " "
          <small class="snips">"Snips left: {stock.snips} of {stock.ration}"</small>
        }
      </p>
    }
  </section>
}

pub view Trace() {
  <section id="trace" class="trace" aria-label="Trace">
    if session.game.is_over() {
      <h2>"Fished out"</h2>
      <p>"There’s no iron left in the canal."</p>
    } else if session.aim is some(move) {
      <p class="eyebrow {session.game.turn.name}">
        {words.whose_turn(session.setup.rival, session.game.turn)}
      </p>
      <h2>{words.order(session.game.heap, move)}</h2>
      if move is :lift(id) and session.game.heap.holds(id) { <Load id={id}/> }
      <Remarks remarks={words.forecast(session.setup.rival, session.game, move)}/>
      if session.offered == move {
        <button id="confirm" class="primary" on.click={pressing.click(:offer)}>
          if move is :lift(_) { "Lift it" } else { "Snip it" }
        </button>
      }
    } else {
      <h2>{words.whose_turn(session.setup.rival, session.game.turn)}</h2>
      if session.takes_input { <Guidance/> } else { <p class="muted">"Peering into the heap…"</p> }
    }
  </section>
}

view Guidance() {
  <p>
    <b>"Lift"</b>
    " a piece with a pale tag. All that hangs from it comes too, up to {session.game.limit} kg."
  </p>
  if not session.game.is_bound_to_lift() {
    <p>"Or " <b>"snip"</b> " a hook at its ring. The arrow points to what hangs."</p>
  }
  <p class="muted">"Point or tap once to trace a move first. The more valuable haul wins."</p>
  <hr/>
  <Remarks remarks={words.survey(session.game)}/>
}

view Load(id: Int) {
  live heap = session.game.heap
  live limit = session.game.limit
  live load = if @heap.holds(id) { @heap.load(id) } else { [] }
  live weight = @heap.weight(@load)

  <p class="totals" class.refused={@weight > @limit}>
    <strong>{pounds(@heap.value(@load))}</strong>
    " "
    <span>"{@weight} of {@limit} kg"</span>
    <span class="gauge"><span style.width="{min(100 * @weight / @limit, 100)}%"></span></span>
  </p>
  <ul class="load">
    for piece in @load {
      kind = @heap.pieces[piece].kind
      <li>"{kind.label} " <small>"{kind.weight} kg"</small></li>
    }
  </ul>
}

view Remarks(remarks: List<Remark>) {
  for at, remark in remarks key at {
    <p class="remark" data-tone={remark.tone?.name}>{remark.text}</p>
  }
}

pub view Aids() {
  <div class="aids">
    <button aria-pressed={session.marks_safe_waits} on.click={session.toggle_safe_waits()}>
      <Icon name={icons.scissors}/>"Safe waits"
    </button>
    <button
      disabled={not session.takes_input}
      aria-busy={session.hint.running}
      on.click={pressing.click(:hint)}
    >
      <Icon name={icons.lightbulb}/>"Hint"
    </button>
    <button disabled={not session.bout.can_undo()} on.click={session.undo()}>
      <Icon name={icons.undo_2}/>"Undo"
    </button>
  </div>
}

pub view Log() {
  <ol
    class="log"
    reversed
    aria-label="Moves so far"
    tabindex="0"
    on.keydown={if event.key.starts_with("Arrow") { event.stop_propagation() }}
  >
    for at, turn in reverse session.turns key at {
      <li class={turn.before.turn.name}>{words.report(session.setup.rival, turn)}</li>
    }
  </ol>
}

// This tells a screen reader what the picture has just shown.
pub view Announcements() {
  <p class="sr-only" role="status">
    if session.turns.last() is some(turn) { "{words.report(session.setup.rival, turn)} " }
    if session.game.is_over() {
      {words.outcome(session.setup.rival, session.game)}
    } else {
      {words.whose_turn(session.setup.rival, session.game.turn)}
    }
  </p>
}
