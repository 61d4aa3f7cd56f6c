dialog {
  width: 40rem;
  max-width: calc(100vw - 16px);
  background: var(--cream);
  color: var(--ink);
  line-height: 1.4;
}

h2 { font-size: 1.5rem; letter-spacing: 0; }
h3 { margin: 12px 0 2px; font-size: 1.1rem; letter-spacing: 0; }
p { margin: 0; color: inherit; }
p + p { margin-top: 6px; }

dl {
  display: grid;
  grid-template-columns: auto 1fr;
  align-items: start;
  gap: 5px 10px;
  margin-top: 10px;
}

dt {
  padding: 0 7px;
  border: 1px solid var(--ink);
  border-radius: 4px;
  color: var(--ink);
  font-size: 0.88rem;
  text-align: center;
}

ul { margin: 4px 0 8px; padding-left: 20px; }
li { margin: 2px 0; }
