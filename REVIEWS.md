# Reviews

The four bugs in these two reviews have since been fixed, as has Enter after a hint. The owner has
ruled out cranes of 60 and 70 kg, and isn't asking for the other points.

## 2027-01-09, second review, at b64605d

Two more bugs, both in the page. I found none in the rules, the scores or saving. The code hasn't
changed since the review below, so its two bugs are still open.

### Bugs

**1. On a phone that's scrolled down, two taps on a ring can make a lift that was traced before.**

- Input: a touch screen of 390 by 760. Play heap 3 against Nipper, with 100 kg and Unlimited snips.
  Tap the handcart once. Its trace warns that Nipper could then lift £50. Swipe to the foot of the
  page, where Hint is. Tap the ring for "Snip the oil drum from the bedspring", at (229, 286). The
  panel traces that snip, as a safe wait. A second later, tap the same spot again.
- Right answer: the hook is snipped, as it is without the swipe. At worst, the tap only traces
  something else. README.md says "tap once to trace and again to move", and "A move is only made
  while it's traced."
- What it did: the first tap moved the picture down by 34 px, and showed no "Snip it" button. The
  second logged "You lifted the handcart and the garden gate for £14", and Nipper took the £50.
  Undo mends it.
- At 360 by 740, on heap 7, the same steps with the oil drum and "Snip the delivery bike from the
  bathtub" lift the drum, and Nipper takes £66.
- I tried the openings of heaps 1 to 40, each with its tallest trace of a lift and then a ring just
  below that piece. At 390 by 760, 3 made a lift and 2 made no move. At 360 by 740, 9 made a lift
  and 8 made no move. A quick second tap made no move, and a finger that followed the ring to its
  new place needed three taps.

**2. The picture goes blank when the browser resets its graphics, and the backdrop stays away.**

- Input: heap 7 against a friend, at 1280 by 800. Restart Chromium's GPU process, as a fault in a
  graphics driver would. I forced that with the DevTools command `Browser.crashGpuProcess`, and
  haven't seen it happen unforced.
- Right answer: the picture is drawn again. The browser gave both canvases back, and sent each a
  `contextrestored` event.
- What it did: ten seconds later both were still empty, while the panel said "Lift a piece with a
  pale tag". Pointing at an unseen piece brought back the heap and the crane. The sky, canal, banks
  and gantry were still missing after a move and after a new game. Resizing the window brought them
  back, and the game itself wasn't harmed.

### For the owner to decide

- **A hint can turn a won game into a lost one, even late on.** README.md says that it may not be the
  best, but the page doesn't. On heap 51 against a friend, with 100 kg and Unlimited snips, follow
  Hint for ten moves. It then offers "Snip the traffic cone from the anchor", which loses by £19 with
  perfect play. "Snip the copper kettle from the oil drum" wins by £22. In Old Tom's games against
  himself on heaps 1 to 60, 15 of 583 late moves gave away a win like that.
- **On a narrow phone, a second tap on Hint can make the move.** At 360 by 740, on heap 85 against
  Nipper, scroll down and tap Hint. "Snip it" appears just where Hint was. That was so for 1 of the
  first 100 openings, or 2 with rations, and for none at 390 by 760.
- **Enter stops making a hinted move once the mouse has crossed the heap.** On heap 7, press H, and
  move the mouse over the oil drum and off the picture. The hint and "Lift it" are shown again, but
  Enter does nothing.

### What I tried

I looked where the review below didn't. The page was the built one, in Chromium, with its own mouse,
key and touch events. No real phone or other browser was used, and I didn't listen to the sound.

- Taps on a page that's scrolled, and on buttons that move as the panel grows.
- The middle of every ring, and the middle and tag of every piece that could be lifted, through the
  first six positions of heaps 1 to 100, at 390 by 760, 844 by 390 and 1280 by 800. None was cut off,
  and none led to another move, unless a ring was drawn there.
- The tests of the deal and the rivals as JavaScript, which is what a player runs. All 9,999 heaps
  match their fingerprints there too.
- Hint on every move of six whole games, from 80 to 150 kg. The slowest of the 106 took 0.5 s.
- Hiding the tab during a lift, and leaving the page and coming Back. The rival replied once each time.
- Storage that's full, which the page warns of. Playing on after a damaged save, which saves again.
- Sound that's first woken by Escape, before the browser allows it. It starts with the first move.
- A hint that arrives behind a dialog, keys after Undo has become disabled, Caps Lock, Ctrl and Alt,
  and heap numbers such as １２, ٤٢, +8, 1e2 and #5.
- Forced colors, and the result's buttons at 320 by 568 and 740 by 360.

## 2027-01-09, at f9937f8

Two bugs, both in how a press picks its move. Undo mends either one. I found none in the rules, the
scores, the rivals or saving.

### Bugs

**1. On a small screen, a tap on the very middle of a ring can snip another hook.**

- Input: a touch screen of 740 by 360, which is a phone held sideways. Play heap 1 against a friend.
  Tap the middle of the ring for "Snip the silver cup from the penny-farthing", at (224.3, 277.6), twice.
- Right answer: that hook is traced and then snipped. README.md says that a hook is snipped by
  tapping its ring, and the two rings are drawn apart.
- What it did: it traced "Snip the copper kettle from the racing bike", whose ring is 11 px away, and
  the second tap made that snip, which leaves the kettle in the mud for good.
- It happens upright too. At 320 by 568, on heap 35, two taps on "Snip the tyre from the delivery
  bike" log "Blue snipped the silver cup from the penny-farthing."
- Of the openings of heaps 1 to 100, 31 have such a ring at 740 by 360, and 10 at 320 by 568. None has
  at 360 by 740, 390 by 760 or 844 by 390. A tap on the ring's far side does get the right hook.

**2. A mouse click makes a move that wasn't being traced.**

- Input: heap 7 against a friend, at 1280 by 800. Rest the mouse on the oil drum, and press H. The
  panel traces the hint, "Lift the pram". Click without moving the mouse.
- Right answer: the click only traces the oil drum. README.md says "A move is only made while it's
  traced. If Enter or a click lands on anything else, it traces that."
- What it did: "Blue lifted the oil drum, the pram and the garden gate for £14." The drum was traced
  only while the button was down. The same happens after an arrow key or Escape in place of H.
- It needs no keys. On heap 1 against a friend, click the middle of the ring for "Snip the anchor from
  the milk churn", and leave the mouse there. The panel shows "Red’s turn", and no trace. One more
  click gives "Red lifted the anchor for £12."

### For the owner to decide

README.md names each of these, and each is as it says.

- **There's no crane of 60 or 70 kg,** though the ticket asks for them. See README.md's question.
- **A new game can't be taken back.** N and then Enter, in the middle of a game, replaces it with a
  random heap. Undo is then disabled, and the old heap's number is shown nowhere.
- **A second tab overwrites the first one's game, with no warning.** With heap 7 open in both, I lifted
  the oil drum in one and then the pram in the other. A reload of the first had lost its move.
- **A save that can't be read is passed over in silence.** One that's cut short, or has a 60 kg limit,
  opens heap 1. One with a move that's against the rules loses the moves from there on. I only got
  these by editing the save.

### What I tried

All of it was on the built page in Chromium, with its own mouse, key and touch events. No real phone
or stylus was used, and I didn't listen to the sound.

- 115 whole games, beside a separate model of the rules, with random heaps, cranes, rations, opponents,
  first players and reloads. The hauls, snips, counts of safe waits and winning margins all agreed, as
  did the weights, values, refusals and prizes in 21,564 traces. Every rival's move was allowed, and
  every game ended with all the iron lifted.
- 2,550 random clicks, keys and pauses, with and without reduced motion. Nothing panicked.
- Double clicks on Start, Cancel, Replay and Next heap, double taps on Lift it and Snip it, Enter held on
  Undo and New game, and shortcuts behind a dialog. None made or undid an extra move.
- Odd heap numbers, such as 0, 10000, 7.5, 007, "1,000" and a blank. Damaged saves, and blocked storage.
- Widths from 320 to 1290 px, with no sideways overflow. Start and Cancel were in view at 390 by 760
  and 844 by 390.
- Hint on 104 openings, most at 150 kg with five snips each. The slowest took 0.8 s.
