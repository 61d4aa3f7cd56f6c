.scales { display: grid; grid-template-columns: 1fr 1fr; gap: 0 14px; font-size: 0.88rem; }
svg { grid-column: span 2; width: 100%; height: 40px; overflow: visible; }
.stand { fill: var(--ink); }

.beam {
  stroke: var(--ink);
  stroke-width: 3;
  transform-origin: 150px 20px;
  transition: rotate 0.6s;
}

circle { fill: currentcolor; stroke-width: 1.5; }
.for { color: var(--alarm); }
.against { color: var(--calm); }
h3 { border-bottom: 1px solid; color: inherit; font-size: 0.88rem; letter-spacing: 0; }
ul { padding: 2px 0; list-style: none; }
li { display: flex; justify-content: space-between; gap: 4px; margin: 0; line-height: 1.35; }
li span { color: var(--ink); }

.balance {
  grid-column: span 2;
  padding-top: 3px;
  border-top: 1px solid var(--rule);
  text-align: center;
}
