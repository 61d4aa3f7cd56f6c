.inquiry { padding-bottom: 12px; border-top: 3px solid; border-bottom: 1px solid; }
.inquiry :global([role="tablist"]) { justify-content: center; margin-bottom: 6px; }
.inquiry :global([role="tab"]) { font-size: 1.05rem; font-weight: bold; white-space: normal; }
.inquiry :global(.zoomable-frame) { background: none; }
#diagram { display: block; width: 100%; }

.details { display: grid; grid-template-columns: minmax(0, 1fr) 330px; align-items: start; gap: 12px 26px; padding-top: 10px; border-top: 1px solid var(--rule); }
ol { columns: 19rem; padding: 0; list-style: none; }
li { margin: 0; break-inside: avoid; }
li button { display: block; width: 100%; padding: 2px 6px 2px 3.1em; font-size: 0.9rem; line-height: 1.3; text-align: start; text-indent: -2.7em; }
li button[aria-pressed="true"] { background: var(--gold); }
.aside { padding: 4px 0; font-style: italic; text-align: center; }
.mind { display: grid; gap: 4px; font-size: 0.9rem; }

@media (max-width: 860px) {
  .details { grid-template-columns: minmax(0, 1fr); }
  .details > :last-child { order: -1; }
  li button { padding-block: 7px; }
}
