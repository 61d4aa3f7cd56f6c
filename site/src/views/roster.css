.roster {
  grid-area: roster;
  align-self: start;
  display: grid;
  grid-template-columns: auto 1fr;
  align-items: baseline;
  gap: 8px 12px;
}

h2 {
  color: var(--cream);
  font-size: 0.9rem;
  font-style: italic;
  font-weight: normal;
  letter-spacing: 0;
}

ol, ul { display: flex; flex-wrap: wrap; gap: 5px; padding: 0; list-style: none; }
li { margin: 0; }
.name { padding: 3px 8px; border-radius: 4px; color: var(--ink); font-size: 0.88rem; }

.speaking { margin-left: 5px; padding: 1px 3px; border-radius: 4px; background: var(--calm); color: white; }

.name[aria-pressed="true"], .name:focus-visible {
  outline: 3px solid var(--gold);
  outline-offset: 1px;
}

@media (max-width: 860px) {
  .roster { grid-template-columns: 1fr; }
  .name { padding: 8px 10px; }
}
