.tally {
  grid-area: tally;
  display: flex;
  overflow: hidden;
  border-radius: 8px;
  background: var(--cream);
}

/* The figures stay level, however many lines each label takes. */
.tally div {
  flex: auto;
  display: grid;
  align-content: space-between;
  padding: 7px 6px;
  text-align: center;
}

.tally div + div { border-left: 1px solid var(--rule); }
dt { color: inherit; font-size: 0.78rem; line-height: 1.2; }

/* A figure can't wrap, so on a narrow phone it grows only as far as there's room for all four. */
dd {
  font-size: min(1.7rem, 10vw);
  font-weight: bold;
  line-height: 1.2;
  font-variant-numeric: lining-nums tabular-nums;
}

.too-many, .few-enough { color: white; transition: background-color 0.4s; }
.too-many { background: var(--alarm); }
.few-enough { background: var(--calm); }
