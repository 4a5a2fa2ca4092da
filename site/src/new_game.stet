// The dialog in which a game is set up.
import widgets/dialog { Dialog }
import ./rules/bout { Setup }
import ./rules/dealing { HeapNumber, last_heap }
import ./rules/heap { Side }
import ./rules/ration { Ration, largest_ration, usual_rations }
import ./rules/rival { Rival }
import ./rules/scrap { largest_limit, limit_step, smallest_limit }
import ./session
import ./words

table introduction(rival: Rival) -> Str {
  :nipper => "Checks what each move would leave you, and no more."
  :mags   => "Knows when to wait, and sets the odd trap."
  :keeper => "Has kept this lock for forty years, and sees a long way down."
}

pub view NewGame(on.close) {
  var rival = session.setup.rival
  var starter = Side.left
  var heap_number: HeapNumber? = 1 + Random.below(last_heap)
  var is_rationed = session.setup.rations is not none
  var rations = session.setup.rations else usual_rations
  var limit = session.setup.limit

  fn start() {
    number = @heap_number else return
    session.start(Setup {
      heap_number: number,
      rival: @rival,
      starter: @starter,
      rations: if @is_rationed { @rations } else { none },
      limit: @limit,
    })

    on.close()
  }

  <Dialog class="new-game" aria-label="New game" on.close={on.close()}>
    <form on.submit={start()}>
      <h2>"New game"</h2>
      <fieldset>
        <legend>"Play against"</legend>
        for choice in Rival.all {
          <Choice
            group="opponent"
            name={choice.label}
            is_chosen={@rival == choice}
            on.choose={@rival = choice}
          >
            {introduction(choice)}
          </Choice>
        }
        <Choice
          group="opponent"
          name="A friend"
          is_chosen={@rival is none}
          on.choose={@rival = none}
        >
          "Take turns on this screen, as Blue and Red."
        </Choice>
      </fieldset>
      <label class="limit">
        "Crane’s limit"
        <select value={edit @limit}>
          for weight in smallest_limit..=largest_limit by limit_step {
            <option value="{weight}">"{weight} kg"</option>
          }
        </select>
      </label>
      <fieldset>
        <legend>"Snips"</legend>
        <div class="pair">
          <Choice
            group="snips"
            name="Unlimited"
            is_chosen={not @is_rationed}
            on.choose={@is_rationed = false}
          >
            "Snip as often as you like."
          </Choice>
          <Choice
            group="snips"
            name="Rationed"
            is_chosen={@is_rationed}
            on.choose={@is_rationed = true}
          >
            "Lift when they run out."
          </Choice>
        </div>
      </fieldset>
      if @is_rationed {
        <div class="pair">
          <RationField owner={words.whose(@rival, :left)} ration={edit @rations.left}/>
          <RationField owner={words.whose(@rival, :right)} ration={edit @rations.right}/>
        </div>
      }
      <div class="pair">
        <label>"Heap number" <input inputmode="numeric" value={edit @heap_number}/></label>
        <label>
          "First move"
          <select value={edit @starter}>
            for side in Side.all {
              <option value={side.name}>{words.player(@rival, side)}</option>
            }
          </select>
        </label>
      </div>
      <p class="muted">"Heaps run from 1 to {last_heap}, and each is the same for everyone."</p>
      <footer>
        <button type="button" on.click={on.close()}>"Cancel"</button>
        <button class="primary" disabled={@heap_number is none}>"Start"</button>
      </footer>
    </form>
  </Dialog>
}

view Choice(group: HtmlName, name: Str, is_chosen: Bool, children: view(), on.choose) {
  <label>
    <input type="radio" name={group} aria-label={name} checked={is_chosen} on.change={on.choose()}/>
    <span><b>{name}</b> <small class="muted">children()</small></span>
  </label>
}

view RationField(owner: Str, edit ration: Ration) {
  <label>
    "{owner} ration"
    <select value={edit @ration}>
      for count in 0..=largest_ration { <option value="{count}">"{count}"</option> }
    </select>
  </label>
}
