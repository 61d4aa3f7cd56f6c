@import "stet/look";

@palette { color: #2c6e55; gray: warm }

:root {
  --ink: #33261f;
  --cream: #fbf3de;
  --newsprint: #f5eedb;
  --baize: #1f3d33;
  --gold: #e5b23c;
  --alarm: #a93224;
  --calm: #25614a;
  --rule: #d9c9a3;
  --radius: 6px;
  --font-sans: "Iowan Old Style", "Palatino Linotype", Georgia, "Liberation Serif", serif;
  --font-heading: var(--font-sans);
  --font-size: 16px;
}

html, body { background: var(--baize); color: var(--ink); }
h1, h2, h3, p, ul, ol, dl, dd, blockquote, figure { margin: 0; }
button:not(.primary, .plain, .link, .ghost, [role="tab"], :hover) { background-color: #fffdf6; }
[tabindex="-1"]:focus { outline: none; }

/* The page is as wide as it can be while the square and the roster fit the window's height. */
.page {
  max-width: clamp(1180px, (100dvh - 215px) * 1000 / 660 + 414px, 1640px);
  margin: 0 auto;
  padding: 0 20px 20px;
  overflow: clip;
  background: none;
}

.morning {
  display: grid;
  grid-template: "stage tally" auto "stage desk" auto "roster desk" 1fr / minmax(0, 1fr) 360px;
  min-height: min(100dvh - 72px, 900px);
  gap: 10px 14px;
}

.stage {
  grid-area: stage;
  align-self: start;
  overflow: hidden;
  border: 3px solid var(--cream);
  border-radius: 8px;
}

#square { display: block; width: 100%; aspect-ratio: 1000 / 660; }
.is-over-someone { cursor: pointer; }

@media (max-width: 860px) {
  .page { padding: 0 8px 16px; }
  .morning { display: flex; flex-direction: column; }
  .tally { order: -1; }
  .stage { align-self: stretch; }
}

/* On a phone the square stays in sight, so that a word and what it does can be seen together. */
@media (max-width: 560px) and (min-height: 640px) {
  .stage { position: sticky; top: 0; z-index: 1; }
  html:has(.stage) { scroll-padding-top: 68vw; }
}
