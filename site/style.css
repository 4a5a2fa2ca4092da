@import "stet/look";

@palette { color: #e2a93b; gray: cool }

:root {
  --font-heading: Rockwell, "Roboto Slab", "DejaVu Serif", Georgia, serif;
  --header-height: 3.5rem;
  --paper: #fff6e0;
  --panel: #1c2830;
  --good: #7fe0a8;
  --risky: #ffc15e;
  --refused: #ff8f80;
}

html, body { background: #121a20 }

/* A long trace can bring in a scroll bar, which mustn't push the picture aside. */

html { scrollbar-gutter: stable }

.page {
  /* The picture is as large as it can be without making the window scroll. */
  --stage-width: max(30rem, (100dvh - var(--header-height) - 1rem) * 1200 / 860);

  max-width: calc(var(--stage-width) + 23rem);
  margin-inline: auto;
  padding: 0 1rem 1rem;
  background: none;
}

.page > header {
  display: flex;
  align-items: center;
  gap: 0.25rem;
  min-height: var(--header-height);
}

h1 { margin: 0; font-size: 1.5rem; color: var(--paper) }

hgroup { display: flex; align-items: baseline; gap: 0.75rem; margin: 0 auto 0 0 }
.heap-number { margin: 0; white-space: nowrap }

main {
  display: grid;
  grid-template:
    "stage scores" auto
    "stage aids" auto
    "stage trace" auto
    "stage log" minmax(5rem, 1fr)
    / minmax(0, 1fr) 20rem;
  gap: 0.75rem 1rem;
}

.left { --side: #6cb8ff }
.right { --side: #ff8a6b }

/* The picture */

.stage { grid-area: stage; align-self: start; position: relative; overflow: clip; border-radius: 0.75rem }
.picture { position: relative; aspect-ratio: 1200 / 860; container-type: inline-size }
.picture canvas { position: absolute; inset: 0; width: 100%; height: 100% }

.target, .target:hover, .target:active {
  position: absolute;
  translate: -50% -50%;
  min-width: 1.375rem;
  min-height: 1.375rem;
  padding: 0;
  border: 0;
  background: none;
  cursor: help;
  touch-action: manipulation;
  -webkit-tap-highlight-color: transparent;
}

.target.allowed { cursor: pointer }

/* A ring only takes presses within its patch. The button isn't clipped, so its focus ring is whole. */

.target.ring { border-radius: 50%; pointer-events: none }

.target.ring::before {
  content: "";
  position: absolute;
  inset: 0;
  border-radius: inherit;
  clip-path: var(--patch);
  pointer-events: auto;
}

/* The score */

.scores { grid-area: scores; display: grid; grid-template-columns: 1fr 1fr; gap: 0.5rem }

.score {
  display: grid;
  margin: 0;
  padding: 0.5rem 0.875rem;
  border: 2px solid transparent;
  border-radius: 0.75rem;
  background: var(--panel);
  color: var(--side);
  transition: border-color 0.2s;
}

.score.to-move { border-color: var(--side) }
.score span { font-weight: 600 }
.score strong { font: 700 1.875rem/1.15 var(--font-heading); color: var(--paper) }
.snips { flex-basis: 100%; font-size: 0.8125rem; color: var(--paper) }

.aids { grid-area: aids; display: flex; gap: 0.5rem }
.aids button { flex: auto; padding-inline: 0.5rem; background: var(--panel) }
.aids button:enabled:hover { background: #2b3b45 }
.aids button[aria-pressed="true"] { color: var(--good); box-shadow: inset 0 0 0 2px var(--good) }

/* The trace */

.trace {
  grid-area: trace;
  display: flex;
  flex-direction: column;
  gap: 0.5rem;
  min-height: 18rem;
  padding: 0.875rem 1rem;
  border-radius: 0.75rem;
  background: var(--panel);
}

.trace h2 { margin: 0; font-size: 1.125rem; color: var(--paper) }
.trace p { margin: 0 }
.trace .eyebrow { margin-bottom: -0.5rem; font-size: 0.8125rem; font-weight: 600; color: var(--side) }
.trace hr { margin: auto 0 0.125rem }
.trace button { margin-top: auto }
.trace b { color: var(--paper) }

.totals { display: flex; flex-wrap: wrap; align-items: baseline; justify-content: space-between; --fill: var(--good) }
.totals.refused { --fill: var(--refused); color: var(--refused) }
.totals strong { font: 700 1.5rem var(--font-heading); color: var(--paper) }
.gauge { flex-basis: 100%; height: 0.5rem; margin-top: 0.25rem; border-radius: 1rem; background: #0d1317 }
.gauge span { display: block; height: 100%; border-radius: inherit; background: var(--fill) }

.load { display: flex; flex-wrap: wrap; gap: 0.25rem; margin: 0; padding: 0; list-style: none }
.load li { margin: 0; padding: 0.0625rem 0.5rem; border-radius: 0.375rem; background: #2b3b45; font-size: 0.8125rem }

.remark[data-tone="good"] { color: var(--good) }
.remark[data-tone="risky"] { color: var(--risky) }
.remark[data-tone="refused"] { color: var(--refused) }

/* The log takes whatever height the picture leaves it, and always has room for a few moves. */

.log { grid-area: log; contain: size; overflow-y: auto; margin: 0; padding: 0; list-style: none; font-size: 0.8125rem }
.log li { margin: 0 0 0.375rem; padding-left: 0.625rem; border-left: 3px solid var(--side); color: var(--muted-foreground) }
.log li:first-child { color: var(--paper) }

/* The result */

.ending {
  grid-area: stage;
  z-index: 1;
  place-self: center;
  display: grid;
  gap: 1rem;
  width: min(30rem, 100%);
  padding: 1.25rem 1.5rem;
  border: 2px solid #e2a93b;
  border-radius: 1rem;
  background: #121a20fa;
  box-shadow: 0 1rem 3rem #0009;
}

.ending h2 { margin: 0; font: 700 1.875rem var(--font-heading); text-align: center; color: var(--paper) }
.ending footer { display: flex; flex-wrap: wrap; justify-content: center; gap: 0.5rem }
.ending .pair { gap: 2rem }
.ending ~ .trace { min-height: 0 }
.haul h3, .haul li { display: flex; justify-content: space-between; margin: 0 }
.haul h3 { padding-bottom: 0.25rem; border-bottom: 2px solid; font-size: 1rem; color: var(--side) }
.haul ul { margin: 0.375rem 0 0; padding: 0; font-variant-numeric: tabular-nums }

/* Dialogs */

.help { width: 38rem }
.help h2 { outline: none }
.help h3 { margin: 1rem 0 0; font-size: 1rem; color: var(--primary-text) }
.help p { margin: 0.25rem 0 0.5rem }
dialog label small { display: block }
.pair { display: grid; grid-template-columns: 1fr 1fr; gap: 1rem; align-items: start }
.limit { display: flex; align-items: center; justify-content: space-between }
.limit select { width: calc(50% - 0.5rem) }

/* Start and Cancel stay in view while the rest scrolls, and a field that gets the focus clears them. */

.new-game { padding-bottom: 0; scroll-padding-bottom: 8rem }
.new-game form, .new-game footer { background: inherit }
.new-game footer { position: sticky; bottom: 0; margin-bottom: 0; padding-bottom: 1rem }

/* The fields fade out above them, to show that there are more. */

.new-game footer::before {
  content: "";
  position: absolute;
  inset: auto 0 calc(100% + 1px);
  height: 1.5rem;
  background: inherit;
  mask: linear-gradient(transparent, black);
  pointer-events: none;
}

/* An upright tablet or phone has one column. */

@media (max-width: 60rem) and (orientation: portrait), (max-width: 44rem) {
  main { grid-template: "scores" "stage" "trace" "aids" "log" / minmax(0, 1fr); gap: 0.5rem }
  .score { display: flex; align-items: baseline; justify-content: space-between; padding-block: 0.125rem }
  .score:has(.snips) { flex-wrap: wrap }
  .score strong { font-size: 1.375rem; line-height: 1.5 }
  .trace { min-height: 14.5rem; gap: 0.375rem; padding: 0.625rem 0.875rem }
  .log { contain: none }
}

/* A phone leaves out the banks, to give all of its width to the heap. */

@media (max-width: 36rem) {
  .page { padding-inline: 0.5rem }
  hgroup { display: block; padding-block: 0.375rem }
  h1 { font-size: 1rem; line-height: 1.1 }
  .heap-number { font-size: 0.8125rem; white-space: normal }
  .heap-number span { white-space: nowrap }
  .stage { margin-inline: -0.5rem; border-radius: 0 }
  .picture { margin-inline: -15% }
  .ending { padding: 1rem }
  .ending h2 { font-size: 1.5rem }
}
