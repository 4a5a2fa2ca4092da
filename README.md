# Fishing for Bicycles

A game for two, with one magnet crane and a tangled heap of canal scrap. Lift one thing, and up
comes everything that's hooked to it. Play one of three rivals or a friend, on any of 9,999 numbered
heaps, with a choice of cranes, and unlimited or rationed snips. It's a web page that draws on a 2D
canvas, written in Stet. Stet's pages are experimental, and this one has only been tried in Chromium.

    stet run --watch    # serves it at http://127.0.0.1:8080
    stet test           # needs Node 22.15 or later, and Chromium. --scripts needs Python 3 too
    stet prove
    stet release        # writes the site to site/dist

## How to play

Point at a piece or at a hook's ring to trace that move, and click to make it. On a touch screen,
tap once to trace and again to move. Every stylus takes two taps too, even one that can hover.
The arrow keys and Enter work as well, and `?` lists the other keys.
The trace shows the load, what the move would uncover or lighten, and the best prize that it would
leave. **Safe waits** marks the snips that leave none, and **Hint** asks the strongest rival.
Enter makes a hint whenever its button is shown, unless you've given another control the focus.

A move is only made if it was already traced when the press that makes it began, and still is. Any
other click, tap or key press on it only traces it. So it takes two clicks if a key has changed the
trace, or if a move has left a piece under a still mouse.
Escape, or a click on the sky, ends a trace. A shortcut runs once, however long its key is held.
A trace's colors cover those of the safe waits, but a safe ring keeps its second circle.

Where a finger or the mouse is within reach of more than one ring, it picks the one whose middle is
nearest, and an exact tie may go to either. So a ring's middle picks that ring at any window size.
A ring reaches at least 11 px from its middle, and within that it comes before a piece.

Tracing a move by a tap or by pointing never shifts the picture, however the page is scrolled. If a
short trace would shorten the page, there's a gap at its foot until you scroll up. The keys, and a
mouse's click on Hint, do scroll to the button that they give the focus to. A tap on Hint doesn't.

Nothing that a move took away is traced once that move has been acted out. If you were pointing at
it, the panel shows whose turn it is and how things stand. If you point at something that stays,
during your own move or the rival's, it's traced when a person's turn begins. A tap at that time
doesn't count as the first of the two.

**Undo** takes back your latest move, and the rival's reply to it.

If the browser resets its graphics, the whole picture comes back by itself.

Every heap number keeps its heap for good, since people save and share the numbers.

The game is kept across a reload. There's one saved game, and a new game replaces it for good:
pressing Start is confirmation enough. Two tabs play separately, and the one that moved last is kept.

## The rules

- On your turn you lift an exposed iron piece, or snip one hook. You can't pass.
- A lift brings up everything that's reachable through hooks, once each, even in a loop.
- A load that's over the crane's limit is refused, and it's still your turn. One of just that weight
  is lifted.
- When there's no exposed iron left, the more valuable haul wins. Equal hauls draw.
- The player to move has a move until then, and every game ends with all the iron lifted.

The brief left these open, so they were decided here.

- A piece is exposed if nothing lies anywhere above it. The heap settles after a lift.
- A hook pulls one way, as its arrow shows. It drags out even a buried piece, and it slips off if
  the piece that hangs from it is lifted without it.
- Any hook can be snipped, however deep it lies.
- Treasure and rubbish aren't iron, and only come up on a hook. Rubbish is worth less than nothing.
- A *prize* is a load that can be lifted and is worth £20 or more. A *safe wait* is a snip that
  leaves no prize. It looks one move ahead, so a safe wait can still be a poor move.

### The crane

In **New game**, the crane's limit is from 80 to 150 kg in steps of 10, with either kind of snips. Both
players share it, and it never changes during a game. The dialog opens with the current game's limit.
Replay, Next heap, Take on, Undo and a reload keep it. A first visit has 100 kg, and so does a game
that was saved before there was a choice. Start and Cancel stay in view while the dialog scrolls.
There's no smaller crane, since every heap has the 80 kg safe, and all the iron has to come up.

The trace and its gauge, the dial, the panel, How to play, prizes, safe waits, the rivals and Hint all
go by the chosen limit. One other than 100 kg is shown beside the heap's number, as in "Heap 7 · 150 kg".
A heap number gives the same heap with any crane, so a big one may offer a prize on the first move, and
a small one no lift.

### Rationed snips

In **New game**, snips are Unlimited or Rationed. For Rationed, each player has their own ration, from
0 to 5, and 2 unless it's changed. The dialog opens with the current game's choices of these. Replay,
Next heap and Take on keep them, and each ration stays with its player, whoever moves first. A first
visit is Unlimited, and so is a game that was saved before there were rations.

- Each player starts with their ration. A snip spends one.
- A lift of three or more pieces, of any kind, wins the lifter one back, but never above their ration.
- A player with none left must lift if any lift is allowed, even one that loses money. Their snip is
  refused, and it's still their turn.
- A player with none left and no allowed lift gets a free snip of any hook, and still has none. A
  player who has snips always pays, even when they can't lift.
- Unspent snips are worth nothing. Undo and a reload bring back both counts.

Each player's snips are shown by their score. They're also drawn on their bank, with the spent ones
faded, unless the window is so narrow that it leaves out the banks. A trace says when its move spends
a snip, wins one back, is free or is refused, and when it would leave the other player bound to lift.
While the player to move has to lift, even if that's a rival, the rings are dark and hollow, and can
still be traced. A refused snip is never a safe wait, though a free one can be. With nothing traced,
the panel tells a player who's out of snips that they have to lift, or that their snip is free. The
list of moves notes free snips and snips won back. How to play explains rations in either kind of
game.

The rivals and Hint reckon with both players' snips, and never count on a wait by a player who
couldn't snip then. In an Unlimited game they make the moves that they did before there were rations.

## What's proved

These rules hold for every heap and every crane. Most of their claims are in site/src/rules.

The proofs cover the game that's behind the page. They don't cover the page's words and drawing, or that
a click, tap or key picks the move that you meant. Those are only tested. Nor is it proved that the page
never stops on an error.

**The game**

- A load has everything that's reachable through hooks, nothing else, and nothing twice.
- A piece can be lifted just when it's iron, it's exposed, and its load is within the limit. If it
  can't, the reason is the first true one of: it has gone, it isn't iron, it's buried, it's too heavy.
- A lift takes exactly its load out of the canal, and adds that load's value to the lifter's haul.
  It leaves just the hooks whose ends both stay. A snip removes that one hook and nothing else.
- No move takes anything from a skip, or changes the other player's haul. A refused move changes
  nothing, and any other passes the turn.
- Whatever the rations, the player to move has a move until the game is over. Every game ends, within
  a move for each piece and each hook.
- All the iron has come up by the end, provided that the heap began with only iron on top of other
  things. That all 9,999 heaps begin so is only tested.
- A skip lists what its player took, and adds up to their haul. The more valuable haul wins.

**The crane**

- A game keeps the limit that it started with, through every move and Undo. No move brings up more.
- The smallest crane can bear any one piece.
- A heap number gives the same heap with any crane.
- A bigger crane makes any lift that a smaller one does, and brings up the same load.

**Rations**

- Each player starts with their own ration, whoever moves first. Their snips are never below zero or
  above it. Wherever that isn't proved, the page checks it as it runs.
- A snip spends one if its player has one, and a lift of three or more pieces wins one back, up to the
  ration. No move changes the other player's snips, or either ration.
- Until the game is over, any hook in the canal can be snipped, unless the player is out of snips and
  could lift. So nobody who could lift gets a free snip.
- Rations never refuse a lift, or change what an allowed move does to the heap and the hauls.

**The facts behind the trace**

- What the trace and the rivals foresee for a move is what making it does.
- A lift uncovers just the pieces that had nothing but its load over them, and a snip uncovers none.
- The trace finds every load of exposed iron that a snip would lighten, and no other. A snip never
  makes one heavier.
- A piece that isn't iron and hangs from nothing stays in the mud for good.
- The safe waits are exactly the allowed snips that leave no prize, and only their rings are marked safe.
- The best prize is the most valuable load that can be lifted.
- A move counts as spending a snip, winning one back or being a free snip just when it is so.
- Until the game is over, a ring is marked dark just when its snip would be refused.
- Each piece and hook in the canal has a button, and nothing else has. It isn't proved that a button
  is in the right place, or that no other covers it.
- A piece is stacked higher than any that it buries.

**Undo and saving**

- A game is always its numbered heap with its moves played in order, and each of them was allowed.
- Undo goes back to just before a person's latest move, and so takes back at most that and the
  rival's reply. If no person has moved, it changes nothing.
- The saved choices and moves rebuild the very same game. A save with a move that's against the rules
  is played up to that move. That the page saves after each change, and that the browser gives it
  back, are only tested.

**The rivals**

- A rival weighs up every lift and snip that's allowed, and has one to play until the game is over.
- Its thinking ends. How long that takes isn't proved.
- It picks the move that's sure of the greatest lead, as far ahead as it looks. That's always at least
  as far as the lifts that its move would leave you. On the last turns that it looks at, it plays out
  only lifts, and assumes that a player who's allowed to snip could wait there and lose nothing. So a
  rival's move, or a hint, may not be the best for the whole game.
- Hint only ever asks the rival that looks furthest. This proof rests on Stet's experimental model of
  a page. That the page lets a rival finish thinking and uses its answer, and that the chosen rival
  is the one who plays, are only tested.

## What's only tested

- The deal, on all 9,999 heaps. Each matches a recorded fingerprint, fits the canal, has a loop,
  offers no prize on the first move with the 100 kg crane, and has only iron on top of other things.
- The list of limits, the figures 100 kg and £20, and each piece's weight and value. The claims take
  them from the code.
- That each rival beats the one before, over a few heaps at 100 kg, with unlimited snips and with two
  each, and which of two equal moves it likes. Their moves in some Unlimited games at 100 kg match a
  record that was made before there were rations or a choice of cranes.
- That New game, Replay, Next heap and Take on pass on the rations and the limit, and that an older
  saved game opens as Unlimited if it has no rations, and at 100 kg if it has no limit.
- That a forecast's words are what making the move shows, for every move of some drawn games.
- That the arrow keys can get to every piece and ring, in some drawn games.
- That the trace only names what's still in the canal, that what's shown is the game but for the move
  that's being acted out, and that a hint, a tap or a rival's plan only stands on that player's turn.
  These are tested claims in stage.stet and session.stet, which every page test tries.
- That a press only makes the move that was traced when it began, for the mouse, a finger, Space and
  Enter, while the trace changes before and during it.
- That a point goes to the nearest ring, through some drawn games, and on the page at five sizes.
- That a trace leaves the picture still on a scrolled page, at four sizes. The tests' browser has no
  scroll bars, so the room that's kept for one was only tried by hand.
- That the same picture comes back when Chromium's GPU process restarts, by test/chromium.py.
- All else that the page shows and does: its words and figures, some pixels of the canvas, its
  buttons, reloading, touch and keys. Each move's tones are counted, but nobody has listened to
  them, and no real stylus has been tried.

As it runs, the page checks that each move it makes is the one that's traced, and that it only takes
a saved game whose heap number is from 1 to 9,999, whose rations are from 0 to 5, and whose limit is
one that New game offers. The deal throws away heaps until one fits and opens well, and only the tests
show that it finds one.

## The code

| In site/src | What it has |
|-|-|
| rules/ | The heap, the turns, the rations, the advice, the rivals and the deal. It has no vars or views. |
| picture/ | A game becomes a `Scene`, which is a plain value, and the painter puts that on the canvas. |
| session.stet | The state: the bout, the move that's being traced, and the one that's being acted out. |
| pressing.stet | What was traced when a press began, and whether it's a tap. |
| scrolling.stet | Keeps the page from getting too short for where it's scrolled to. |
| stage.stet | The canvases, with a clear button over each piece and ring. |
| The rest | The panel, the dialogs, the words, saving and sound. |

It uses Stet's look, icons, dialogs, tooltips and shortcuts. It leaves extra/undo, since Undo has to
step back over a rival's reply and survive a reload, which the list of moves already gives it. It
leaves extra/zoomable, whose double click would clash with tapping twice to move, and
extra/data_table, since the hauls and the moves are short lists with no columns to sort or filter.
