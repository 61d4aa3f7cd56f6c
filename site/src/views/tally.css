.tally {
  grid-area: tally;
  display: flex;
  min-height: 62px;
  overflow: hidden;
  border-radius: 8px;
  background: var(--cream);
}

.tally div { flex: auto; padding: 7px 6px 0; text-align: center; }
.tally div + div { border-left: 1px solid var(--rule); }
dt { color: inherit; font-size: 0.78rem; line-height: 1.2; white-space: nowrap; }

dd {
  font-size: 1.7rem;
  font-weight: bold;
  line-height: 1.2;
  font-variant-numeric: lining-nums tabular-nums;
}

.too-many, .few-enough { color: white; transition: background-color 0.4s; }
.too-many { background: var(--alarm); }
.few-enough { background: var(--calm); }

@media (max-width: 359px) {
  .tally div { display: grid; align-content: space-between; }
  dt { white-space: normal; }
}
