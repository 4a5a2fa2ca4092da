# Fishing for Bicycles

Fishing for Bicycles is a game for two, with one magnet crane and a tangled heap of canal scrap. Lift
one thing, and up comes everything that's hooked to it. You try to haul out more money's worth than
the other player, without leaving them anything good to lift. You can play a friend or one of three
computer rivals, on any of 9,999 numbered heaps.

## How to start it

The game is a web page that draws on a 2D canvas, and it's written in Stet. With Stet and Node 22.15
or later installed, run this in the project's folder, and open http://127.0.0.1:8080.

    stet run --watch

## How to play

On your turn you either **lift** an iron piece with a pale tag, along with all that hangs from it, or
**snip** one hook at its ring. Each tag gives its piece's value and weight, and the crane can only
bear so much. When there's no exposed iron left, the more valuable haul wins.

Point at a piece or a ring to *trace* that move, and click to make it. On a touch screen, tap once to
trace and again to move. You can also go about the heap with the arrow keys and move with Enter or
Space, and `?` lists the other keys.

The trace shows the load, what the move would uncover or lighten, and, in amber, the best prize that
it would leave the other player. A *prize* is a load that can be lifted and is worth £20 or more. A
*safe wait* is a snip that leaves no prize, though it can still be a poor move later on.

**Safe waits** marks those snips, and **Hint** asks the strongest rival for a move. **Undo** takes
back your latest move, and the rival's reply to it. In **New game** you choose the opponent, the heap
and who moves first. You can also choose the crane's limit there, and give each player a *ration* of
snips.

### An example on heap 1

A first visit opens heap 1 against Nipper, with you first, the 100 kg crane and Unlimited snips. If
you've played before, choose those in New game.

1. Point at the bedspring, at the top left of the heap. It's hooked to too much, so the panel says
   "That’s 55 kg more than the crane can bear."
2. Point at the ring between the blue tandem and the bathtub. The panel traces "Snip the bathtub from
   the tandem", and warns "Nipper could then lift the bedspring for £38." Leave that hook alone.
3. Point at the milk churn, to the right of the anchor. The two are worth £17, and weigh "70 of
   100 kg". The panel says "Nipper would have no prize to lift."
4. Click the churn. The list of moves says "You lifted the milk churn and the anchor for £17." A
   moment later it adds "Nipper snipped the tandem from the delivery bike.", and it's your turn again.

## What's proved

Stet's prover has checked that what follows holds for every heap and every crane. Most of the claims
that it checks are in site/src/rules.

The proofs cover the game that's behind the page. They don't cover the page's words and drawing, or that
a click, tap or key picks the move that you meant. Those are only tested. Nor is it proved that the page
never stops on an error.

**The game**

- A load has everything that's reachable through hooks, nothing else, and nothing twice.
- A piece can be lifted just when it's iron, it's exposed, and its load is within the limit. If it
  can't, the reason is the first true one of: it has gone, it isn't iron, it's buried, it's too heavy.
- A lift takes exactly its load out of the canal, and adds that load's value to the lifter's haul.
  It leaves just the hooks whose ends both stay. A snip removes that one hook and nothing else.
- No move takes anything from a skip, or changes the other player's haul. A refused move changes
  nothing, and any other passes the turn.
- Whatever the rations, the player to move has a move until the game is over. Every game ends, within
  a move for each piece and each hook.
- All the iron has come up by the end, provided that the heap began with only iron on top of other
  things. That all 9,999 heaps begin so is only tested.
- A skip lists what its player took, and adds up to their haul. The more valuable haul wins.

**The crane**

- A game keeps the limit that it started with, through every move and Undo. No move brings up more.
- The smallest crane can bear any one piece.
- A heap number gives the same heap with any crane.
- A bigger crane makes any lift that a smaller one does, and brings up the same load.

**Rations**

- Each player starts with their own ration, whoever moves first. Their snips are never below zero or
  above it. Wherever that isn't proved, the page checks it as it runs.
- A snip spends one if its player has one, and a lift of three or more pieces wins one back, up to the
  ration. No move changes the other player's snips, or either ration.
- Until the game is over, any hook in the canal can be snipped, unless the player is out of snips and
  could lift. So nobody who could lift gets a free snip.
- Rations never refuse a lift, or change what an allowed move does to the heap and the hauls.

**The facts behind the trace**

- What the trace and the rivals foresee for a move is what making it does.
- A lift uncovers just the pieces that had nothing but its load over them, and a snip uncovers none.
- The trace finds every load of exposed iron that a snip would lighten, and no other. A snip never
  makes one heavier.
- A piece that isn't iron and hangs from nothing stays in the mud for good.
- The safe waits are exactly the allowed snips that leave no prize, and only their rings are marked safe.
- There's a best prize just when a load that can be lifted is worth £20 or more, and it's the most
  valuable of those.
- A move counts as spending a snip, winning one back or being a free snip just when it is so.
- Until the game is over, a ring is marked dark just when its snip would be refused.
- Each piece and hook in the canal has a button, and nothing else has. It isn't proved that a button
  is in the right place, or that no other covers it.
- A piece is stacked higher than any that it buries.

**Undo and saving**

- A game is always its numbered heap with its moves played in order, and each of them was allowed.
- Undo goes back to just before a person's latest move, and so takes back at most that and the
  rival's reply. If no person has moved, it changes nothing.
- The saved choices and moves rebuild the very same game. A save with a move that's against the rules
  is played up to that move. That the page saves after each change, and that the browser gives it
  back, are only tested.

**The rivals**

- A rival weighs up every lift and snip that's allowed, and has one to play until the game is over.
- Its thinking ends. How long that takes isn't proved.
- It picks the move that's sure of the greatest lead, as far ahead as it looks. That's always at least
  as far as the lifts that its move would leave you. On the last turns that it looks at, it plays out
  only lifts, and assumes that a player who's allowed to snip could wait there and lose nothing. So a
  rival's move, or a hint, may not be the best for the whole game.
- Hint only ever asks the rival that looks furthest. This proof rests on Stet's experimental model of
  a page. That the page lets a rival finish thinking and uses its answer, and that the chosen rival
  is the one who plays, are only tested.

## What's only tested

Tests try these on examples, so they could still fail on a case that nobody has tried.

- Each of the 9,999 heaps matches a recorded fingerprint, fits the canal, has a loop, offers no prize
  on the first move with the 100 kg crane, and has only iron on top of other things. The deal throws
  away heaps until one fits and opens well, and only the tests show that it finds one.
- The list of limits, the figures 100 kg and £20, and each piece's weight and value are right. The
  claims take them from the code.
- Each rival beats the next weaker one over a few heaps at 100 kg, with unlimited snips and with two
  each. Their moves in some Unlimited games at 100 kg match a record. Which of two equal moves a
  rival likes, and which of two equal prizes is called the best, are only tested too.
- New game, Replay, Next heap and Take on pass on the rations and the limit, and older saves open.
- A trace's words are what making the move shows, for every move of some drawn games.
- The arrow keys can get to every piece and ring, in some drawn games.
- The trace only names what's still in the canal. What's shown is the game, but for the move that's
  being acted out. A hint, a tap or a rival's plan only stands on that player's turn. These are
  tested claims in stage/scenery.stet and session.stet, which every page test tries.
- A press only makes the move that was traced when it began. That's tried for the mouse, a finger,
  Space and Enter, while the trace changes before and during the press.
- A point goes to the nearest ring, through some drawn games, and on the page at five sizes.
- A trace leaves the picture still on a scrolled page, at four sizes. The room that's kept for a
  scroll bar was only tried by hand.
- The same picture comes back when Chromium's GPU process restarts, as test/chromium.py shows.
- All else that the page shows and does is only tested: its words and figures, the example above,
  some pixels of the canvas, its buttons, reloading, touch and keys. Each move's tones are counted,
  and a lift's are timed, but nobody has listened to them. No real stylus has been tried.

As it runs, the page checks that each move it makes is the one that's traced. It also checks that a
saved game's heap number, rations and limit are ones that New game offers.

## Known limits

- On a narrow phone, a second tap on Hint can land on the button that makes the move.
- A hint can lose a game that was won.
- A save that can't be read opens heap 1 without a word.
- Stet's pages are experimental, and this one has only been tried in Chromium.

## The rest of the rules

These add to "How to play". The brief in SPEC.md left many of them open, so they were decided here.

### Lifts and snips

- You can't pass, and you always have a move until the game is over. Every game ends with all the
  iron lifted, and equal hauls draw.
- Only exposed iron can be lifted, and a piece is exposed if nothing lies anywhere above it. The heap
  settles after a lift.
- A lift brings up everything that's reachable through hooks, once each, even in a loop.
- A hook pulls one way, as its arrow shows. It drags out even a buried piece, and it slips off if
  the piece that hangs from it is lifted without it.
- Treasure and rubbish aren't iron, and only come up on a hook. Rubbish is worth less than nothing.
- A load that's over the crane's limit is refused, and one of just that weight is lifted.
- Any hook can be snipped, however deep it lies.
- After a move is refused, it's still that player's turn.

### The crane and the heaps

- The crane's limit is from 80 to 150 kg in steps of 10, with either kind of snips. There's no smaller
  crane, since every heap has the 80 kg safe, and all the iron has to come up.
- Both players share the limit, and it never changes during a game. The trace and its gauge, the dial,
  the panel, the How to play dialog, prizes, safe waits, the rivals and Hint all go by it.
- A limit other than 100 kg is shown beside the heap's number, as in "Heap 7 · 150 kg".
- A heap number gives the same heap for good, and with any crane, since people save and share the
  numbers. So a big crane may offer a prize on the first move, and a small one no lift.

### Rationed snips

Snips are Unlimited or Rationed. When they're Rationed, each player has their own ration, from 0 to 5,
and it's 2 unless it's changed.

- Each player starts with their ration. A snip spends one, and unspent snips are worth nothing.
- A lift of three or more pieces, of any kind, wins the lifter one back, but never above their ration.
- A player with none left must lift if any lift is allowed, even one that loses money. Their snip is
  refused.
- A player with none left and no allowed lift gets a free snip of any hook, and still has none. A
  player who has snips always pays, even when they can't lift.
- A refused snip is never a safe wait, though a free one can be.
- The rivals and Hint reckon with both players' snips, and never count on a wait by a player who
  couldn't snip then.

Each player's snips are shown by their score. They're also drawn on their bank, with the spent ones
faded, unless the window is so narrow that it leaves out the banks. A trace says when its move spends
a snip, wins one back, is free or is refused, and when it would leave the other player bound to lift.
While the player to move has to lift, even if that's a rival, the rings are dark and hollow, and can
still be traced. With nothing traced, the panel tells a player who's out of snips that they have to
lift, or that their snip is free. The list of moves notes free snips and snips won back. The How to
play dialog explains rations in either kind of game.

### Clicks, taps and keys

- A press only makes a move that was already traced when the press began, and still is. Any other
  click, tap or key press on a move only traces it. So it takes two clicks if a key has changed the
  trace, if a move has left a piece under a still mouse, or if a screen reader clicks without pointing.
- Every stylus taps as a finger does, even one that can hover.
- A ring reaches at least 11 px from its middle, and within that it comes before a piece. Where
  several rings are within reach, the one whose middle is nearest is picked, at any window size. An
  exact tie may go to either.
- Enter makes a hint whenever its button is shown, unless you've given another control the focus.
- A shortcut runs once, however long its key is held.
- The arrow keys leave the heap alone while Alt, Ctrl or Meta is held, or the list of moves has the
  focus.

### The trace and the picture

- Escape, or a click on the sky, ends a trace.
- If you point at something or tap it during your own move or the rival's, it's traced when a person's
  turn begins, but that tap doesn't count as the first of the two. If a move has taken it away by
  then, it isn't traced, and the panel shows whose turn it is and how things stand.
- A trace's colors cover those of the safe waits, but a safe ring keeps its second circle.
- Pointing and tapping never shift the picture, however the page is scrolled, and that includes a tap
  on Hint. If a short trace would shorten the page, there's a gap at its foot until you scroll up.
  The keys, and a mouse's click on Hint, do scroll to the button that they give the focus to.
- If the browser resets its graphics, the whole picture comes back by itself.

### New games and saving

- New game opens with the current game's limit and its choices of snips and rations. Start and Cancel
  stay in view while it scrolls.
- Replay, Next heap and Take on keep those choices too, and each ration stays with its player, whoever
  moves first.
- The game is kept across a reload. Undo and a reload both keep the limit and bring back each
  player's snips. Safe waits stays pressed until a reload.
- There's one saved game, and a new game replaces it for good, since pressing Start is confirmation
  enough. Two tabs play separately, and the one that moved last is kept.
- An older save that has no limit opens at 100 kg, and one that has no rations opens as Unlimited.

## The code

    stet test           # needs Chromium. --scripts needs Python 3 too
    stet prove
    stet release        # writes the site to site/dist

| In site/src | What it has |
|-|-|
| rules/ | The heap, the turns, the rations, the advice and its best prize, the rivals and the deal. It has no vars or views. |
| picture/ | A game becomes a `Scene`, which is a plain value, and the painter puts that on a canvas. |
| picture/timing.stet | When each thing happens in a move, for both the picture and the sound. |
| app.stet, commands.stet | The page's frame, and its shortcuts. |
| session.stet | The state: the bout, the move that's being traced, and the one that's being acted out. |
| pressing.stet | What a click, a tap, Enter or Space does to a move. |
| stage.stet, stage/ | The picture on the page. There's a file each for its scenery, crane, sizing, canvases and buttons, and for steering by the arrow keys. |
| scrolling.stet | The length that the page needs to stay where it's scrolled to. |
| panel.stet, words.stet | What's written beside the picture, and its sentences. |
| new_game.stet, help.stet, ending.stet | The two dialogs, and the card with the result. |
| saving.stet, sound.stet | The saved game, and the clanks. |

Each .tests file is named for the module or the subject that it tests. The exceptions are
playing.tests, hands.tests and rules/samples.tests, which have the helpers that the tests share.

The page uses Stet's look, icons, dialogs, tooltips and shortcuts. It leaves extra/undo, since Undo has to
step back over a rival's reply and survive a reload, which the list of moves already gives it. It
leaves extra/zoomable, whose double click would clash with tapping twice to move, and
extra/data_table, since the hauls and the moves are short lists with no columns to sort or filter.
