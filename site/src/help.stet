// The rules, as the player reads them.
import widgets/dialog { Dialog }
import widgets/shortcuts
import ./commands
import ./rules/ration { big_load, largest_ration }
import ./rules/scrap { largest_limit, pounds, prize_value, smallest_limit }
import ./session

pub view Help(on.close) {
  <Dialog class="help" aria-label="How to play" on.close={on.close()}>
    <h2 tabindex="-1" autofocus>"How to play"</h2>
    <p>
      "Two of you share one crane. On your turn you lift or you snip, and when no iron is left, the more valuable haul wins."
    </p>
    <h3>"Lift"</h3>
    <p>
      "Pick an iron piece with nothing over it. Those have pale tags. Everything that hangs from it "
      "comes too, even if it’s buried or isn’t iron, and a loop of hooks is counted once. The crane "
      "refuses more than {session.game.limit} kg, and then it’s still your turn. Rubbish counts against you."
    </p>
    <p>
      "In New game, you can choose the crane’s limit, from {smallest_limit} to {largest_limit} kg. "
      "A heap is the same with any crane."
    </p>
    <h3>"Snip"</h3>
    <p>
      "Cut any one hook, at its ring. A hook only pulls the way that its arrow points. A snip can "
      "lighten a load, but your rival gets the first go at it."
    </p>
    <h3>"Wait"</h3>
    <p>
      "A prize is a load worth {pounds(prize_value)} or more, and the trace shows in amber the best one that a move would leave. "
      "A snip that leaves none is a safe wait. Try not to be the one who runs out of them."
    </p>
    <h3>"Rationed snips"</h3>
    <p>
      "In New game, you can give each player their own ration of snips, from 0 to {largest_ration}. "
      "A snip spends one. A lift of {big_load} or more pieces, of any kind, wins one back, but never "
      "above your ration. Unspent snips are worth nothing."
    </p>
    <p>
      "With none left you have to lift if you can, even at a loss, and the rings go dark. If you "
      "have none and can’t lift either, your snip is free. While you have any, you always pay."
    </p>
    <h3>"Keys"</h3>
    <p>"The arrow keys move around the heap, and Enter lifts or snips."</p>
    <shortcuts.Sheet commands={commands.all}/>
    <footer><button class="primary" on.click={on.close()}>"Back to the canal"</button></footer>
  </Dialog>
}
