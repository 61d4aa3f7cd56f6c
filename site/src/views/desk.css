.desk {
  grid-area: desk;
  display: flex;
  flex-direction: column;
  gap: 10px;
  padding: 14px 16px;
  border-radius: 8px;
  background: var(--cream);
  color: var(--ink);
}

.notes { display: grid; gap: 10px; line-height: 1.4; }
h2 { font-size: 1.4rem; letter-spacing: 0; }
ul { padding-left: 20px; font-style: italic; }
.prompt { color: var(--calm); font-style: italic; font-weight: bold; }
.news { font-size: 0.9rem; font-weight: bold; line-height: 1.3; }

footer { display: grid; gap: 6px; margin-top: auto; }
footer button:not(.link) { border: 1px solid var(--rule); }
.waits { display: grid; grid-template-columns: 1fr 1fr; gap: 6px; }
.link { justify-self: center; font-size: 0.9rem; }

.counsel {
  padding: 7px 10px;
  border-left: 4px solid var(--gold);
  background: #f3e5bd;
  font-size: 0.9rem;
  line-height: 1.3;
}
