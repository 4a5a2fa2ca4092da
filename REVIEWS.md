# Reviews

## 2027-01-09, at f9937f8

Two bugs, both in how a press picks its move. Undo mends either one. I found none in the rules, the
scores, the rivals or saving.

### Bugs

**1. On a small screen, a tap on the very middle of a ring can snip another hook.**

- Input: a touch screen of 740 by 360, which is a phone held sideways. Play heap 1 against a friend.
  Tap the middle of the ring for "Snip the silver cup from the penny-farthing", at (224.3, 277.6), twice.
- Right answer: that hook is traced and then snipped. README.md says that a hook is snipped by
  tapping its ring, and the two rings are drawn apart.
- What it did: it traced "Snip the copper kettle from the racing bike", whose ring is 11 px away, and
  the second tap made that snip, which leaves the kettle in the mud for good.
- It happens upright too. At 320 by 568, on heap 35, two taps on "Snip the tyre from the delivery
  bike" log "Blue snipped the silver cup from the penny-farthing."
- Of the openings of heaps 1 to 100, 31 have such a ring at 740 by 360, and 10 at 320 by 568. None has
  at 360 by 740, 390 by 760 or 844 by 390. A tap on the ring's far side does get the right hook.

**2. A mouse click makes a move that wasn't being traced.**

- Input: heap 7 against a friend, at 1280 by 800. Rest the mouse on the oil drum, and press H. The
  panel traces the hint, "Lift the pram". Click without moving the mouse.
- Right answer: the click only traces the oil drum. README.md says "A move is only made while it's
  traced. If Enter or a click lands on anything else, it traces that."
- What it did: "Blue lifted the oil drum, the pram and the garden gate for £14." The drum was traced
  only while the button was down. The same happens after an arrow key or Escape in place of H.
- It needs no keys. On heap 1 against a friend, click the middle of the ring for "Snip the anchor from
  the milk churn", and leave the mouse there. The panel shows "Red’s turn", and no trace. One more
  click gives "Red lifted the anchor for £12."

### For the owner to decide

README.md names each of these, and each is as it says.

- **There's no crane of 60 or 70 kg,** though the ticket asks for them. See README.md's question.
- **A new game can't be taken back.** N and then Enter, in the middle of a game, replaces it with a
  random heap. Undo is then disabled, and the old heap's number is shown nowhere.
- **A second tab overwrites the first one's game, with no warning.** With heap 7 open in both, I lifted
  the oil drum in one and then the pram in the other. A reload of the first had lost its move.
- **A save that can't be read is passed over in silence.** One that's cut short, or has a 60 kg limit,
  opens heap 1. One with a move that's against the rules loses the moves from there on. I only got
  these by editing the save.

### What I tried

All of it was on the built page in Chromium, with its own mouse, key and touch events. No real phone
or stylus was used, and I didn't listen to the sound.

- 115 whole games, beside a separate model of the rules, with random heaps, cranes, rations, opponents,
  first players and reloads. The hauls, snips, counts of safe waits and winning margins all agreed, as
  did the weights, values, refusals and prizes in 21,564 traces. Every rival's move was allowed, and
  every game ended with all the iron lifted.
- 2,550 random clicks, keys and pauses, with and without reduced motion. Nothing panicked.
- Double clicks on Start, Cancel, Replay and Next heap, double taps on Lift it and Snip it, Enter held on
  Undo and New game, and shortcuts behind a dialog. None made or undid an extra move.
- Odd heap numbers, such as 0, 10000, 7.5, 007, "1,000" and a blank. Damaged saves, and blocked storage.
- Widths from 320 to 1290 px, with no sideways overflow. Start and Cancel were in view at 390 by 760
  and 844 by 390.
- Hint on 104 openings, most at 150 kg with five snips each. The slowest took 0.8 s.
