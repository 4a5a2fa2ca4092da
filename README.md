# Fishing for Bicycles

A game for two, with one magnet crane and a tangled heap of canal scrap. Lift one thing, and up
comes everything that's hooked to it. Play one of three rivals or a friend, on any of 9,999 numbered
heaps. It's a web page that draws on a 2D canvas, written in Stet. Stet's pages are experimental,
and this one has only been tried in Chromium.

    stet run --watch    # serves it at http://127.0.0.1:8080
    stet test           # needs Node 22.15 or later, and Chromium
    stet prove
    stet release        # writes the site to site/dist

## How to play

Point at a piece or at a hook's ring to trace that move, and click to make it. On a touch screen,
tap once to trace and again to move. The arrow keys and Enter work too, and `?` lists the other keys.
The trace shows the load, what the move would uncover or lighten, and the best prize that it would
leave. **Safe waits** marks the snips that leave none, and **Hint** asks the strongest rival.

Nothing that a move took away is traced once that move has been acted out. If you were pointing at
it, the panel shows whose turn it is and how things stand. If you point at something that stays,
during your own move or the rival's, it's traced when a person's turn begins.

The game is kept across a reload. Two tabs play separately, and the one that moved last is kept.

## The rules

- On your turn you lift an exposed iron piece, or snip one hook. You can't pass.
- A lift brings up everything that's reachable through hooks, once each, even in a loop.
- A load of more than 100 kg is refused, and it's still your turn.
- When there's no exposed iron left, the more valuable haul wins. Equal hauls draw.

The brief left these open, so they were decided here.

- A piece is exposed if nothing lies anywhere above it. The heap settles after a lift.
- A hook pulls one way, as its arrow shows. It drags out even a buried piece, and it slips off if
  the piece that hangs from it is lifted without it.
- Any hook can be snipped, however deep it lies.
- Treasure and rubbish aren't iron, and only come up on a hook. Rubbish is worth less than nothing.
- A *prize* is a load that can be lifted and is worth £20 or more. A *safe wait* is a snip that
  leaves no prize. It looks one move ahead, so a safe wait can still be a poor move.

## What's proved

These hold for every heap, in any call that returns. The claims are in site/src/rules.

- A load has everything that's reachable through hooks, nothing else, and nothing twice.
- A piece can be lifted just when it's iron, it's exposed, and its load is within the limit.
- A lift takes exactly its load out of the canal, and adds that load's value to the lifter's haul.
  A snip removes that one hook and nothing else.
- No move brings up more than the limit, takes anything from a skip, or changes the other player's
  haul. A refused move changes nothing, and any other passes the turn.
- Until the game is over, the player to move has a move. The leader is whoever's haul is worth more.
- The safe waits are exactly the snips that leave no prize, and no lift is worth more than the one
  that's picked as best.
- A rival's search only picks a move that's allowed, and has one until the game is over.

## What's only tested

- The rivals' judgment. Each one's choice is compared with a plain search of the same depth, and
  each beats the one before over a few heaps.
- That a dealt heap fits the canal, has a loop, offers no prize on the first move, and has only iron
  above the mud, so that all of its iron comes up in the end.
- That every game ends, and that the stacking in the picture agrees with what's exposed.
- That the trace only names a piece or a hook that's still in the canal. It's a tested claim in
  stage.stet, which every page test tries.
- All else that the page shows and does: its words and figures, some pixels of the canvas, Undo,
  saving, touch and keys. The sounds are run in the tests, but nobody has listened to them.

## The code

| In site/src | What it has |
|-|-|
| rules/ | The heap, the turns, the advice, the rivals and the deal. It has no vars or views. |
| picture/ | A game becomes a `Scene`, which is a plain value, and the painter puts that on the canvas. |
| session.stet | The state: the bout, the move that's being traced, and the one that's being acted out. |
| stage.stet | The canvases, with a clear button over each piece and ring. |
| The rest | The panel, the dialogs, the words, saving and sound. |

It uses Stet's look, icons, dialogs, tooltips and shortcuts. It leaves extra/undo, since Undo has to
step back over a rival's reply and survive a reload, which the list of moves already gives it. It
leaves extra/zoomable, whose double click would clash with tapping twice to move, and
extra/data_table, since the hauls and the moves are short lists with no columns to sort or filter.
