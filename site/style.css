@import "stet/look";

@palette { color: #e2a93b; gray: cool }

:root {
  --font-heading: Rockwell, "Roboto Slab", "DejaVu Serif", Georgia, serif;
  --header-height: 3.5rem;
}

html, body { background: #121a20 }

.page {
  /* The picture is as large as it can be without making the window scroll. */
  --stage-width: max(40rem, (100dvh - var(--header-height) - 1rem) * 1200 / 860);

  max-width: calc(var(--stage-width) + 23rem);
  margin-inline: auto;
  padding: 0 1rem 1rem;
  background: none;
}

.page > header {
  display: flex;
  align-items: center;
  gap: 0.25rem;
  min-height: var(--header-height);
}

h1 { margin: 0; font-size: 1.5rem; color: #fff6e0 }

main {
  display: grid;
  grid-template-columns: minmax(0, 1fr) 20rem;
  gap: 1rem;
  align-items: start;
}

.stage { position: relative; overflow: clip; border-radius: 0.75rem }
.picture { position: relative; aspect-ratio: 1200 / 860 }
.picture canvas { position: absolute; inset: 0; width: 100%; height: 100% }
