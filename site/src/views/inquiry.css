.inquiry { padding-bottom: 12px; border-top: 3px solid; border-bottom: 1px solid; }
.inquiry :global([role="tablist"]) { justify-content: center; margin-bottom: 6px; }
.inquiry :global([role="tab"]) { font-size: 1.05rem; font-weight: bold; white-space: normal; }
.inquiry :global(.zoomable-frame) { background: none; }

/* The frame shrinks to its picture, so the canvas needs a width that doesn't follow its pixels. */
#diagram { display: block; width: 1200px; max-width: 100%; }

/* This leaves the zoom buttons a strip of their own. They grow with the browser's font size. */
[role="presentation"] { padding-bottom: 2.75rem; }

.moves-panel {
  display: grid;
  grid-template-columns: minmax(0, 1fr) 290px;
  align-items: start;
  gap: 10px 22px;
}

/* The browser scrolls by whole pixels, and would leave a sliver of these outside the window. */
li button, .mind { scroll-margin-block: 1px; }

/* The scales stay in sight beside a diagram that's taller than the window. */
.mind, .mind-to-come {
  position: sticky;
  top: 12px;
  scroll-margin-top: 12px;
  grid-area: 1 / 2 / 3;
  padding: 12px;
  border: 1px solid var(--ink);
}

ol {
  grid-column: 1;
  columns: 22rem;
  padding: 8px 0 0;
  border-top: 1px solid var(--rule);
  list-style: none;
}

li { margin: 0; break-inside: avoid; }

li button {
  display: block;
  width: 100%;
  padding: 2px 6px 2px 3.1em;
  font-size: 0.9rem;
  line-height: 1.3;
  text-align: start;
  text-indent: -2.7em;
}

li button[aria-pressed="true"] { background: var(--gold); }
.aside { font-style: italic; text-align: center; }
.mind { display: grid; gap: 4px; font-size: 0.9rem; }

/* window_width.stet goes by this width too. */
@media (max-width: 860px) {
  .moves-panel { grid-template-columns: minmax(0, 1fr); }
  .mind, .mind-to-come { position: static; scroll-margin-top: 1px; grid-area: 2 / 1; }

  /* Scales that open in the list would push its lines from one column to the other. */
  ol { columns: auto; }
  li button { padding-block: 7px; }
  .inquiry :global([role="tab"]) { flex: 1; height: auto; padding: 8px; line-height: 1.2; }
}
