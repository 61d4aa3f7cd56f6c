header {
  display: flex;
  flex-wrap: wrap;
  align-items: center;
  justify-content: space-between;
  gap: 6px 16px;
  padding: 10px 0;
  color: var(--cream);
}

h1 { color: inherit; font-size: 1.7rem; font-style: italic; letter-spacing: 0; }
nav { display: flex; flex-wrap: wrap; gap: 2px; }

nav > * {
  display: flex;
  align-items: center;
  gap: 4px;
  padding: 5px 9px;
  border-radius: 6px;
  color: inherit;
  font-size: 0.95rem;
  text-decoration: none;
}

nav > :hover { background: rgb(255 255 255 / 0.12); }
nav > :focus-visible { outline: 2px solid var(--gold); }
nav > [aria-current] { background: var(--cream); color: var(--ink); }
small { color: var(--gold); font-size: 0.75rem; }
[aria-current] small { color: #8a6410; }

@media (max-width: 860px) {
  header { justify-content: center; }
  h1 { font-size: 1.4rem; }
  nav { justify-content: center; }
  nav > * { gap: 2px; padding: 7px 6px; font-size: 0.88rem; }
}
