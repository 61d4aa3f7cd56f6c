.paper {
  display: grid;
  grid-template-columns: minmax(0, 1fr);
  gap: 14px;
  max-width: 1240px;
  margin: 0 auto;
  padding: 18px clamp(12px, 3vw, 34px) 26px;
  background: var(--newsprint);
  color: var(--ink);
  box-shadow: 0 10px 40px rgb(0 0 0 / 0.5);
}

header, hgroup { display: block; text-align: center; }

.title {
  font-size: clamp(1.4rem, 4vw, 2.3rem);
  font-variant: small-caps;
  font-weight: bold;
  line-height: 1.2;
}

.dateline {
  display: flex;
  justify-content: space-between;
  padding: 2px 0;
  border-top: 4px double;
  border-bottom: 1px solid;
  font-size: 0.78rem;
  letter-spacing: 0.1em;
  text-transform: uppercase;
}

h2 {
  font-size: clamp(2rem, 6vw, 3.7rem);
  font-weight: 900;
  letter-spacing: 0.01em;
  line-height: 1;
  text-transform: uppercase;
}

hgroup p { color: inherit; font-size: 1.2rem; font-style: italic; }

.story {
  columns: 20rem;
  column-gap: 26px;
  column-rule: 1px solid var(--rule);
  font-size: 0.97rem;
  line-height: 1.35;
}

.story p + p { text-indent: 1.2em; }

.story p:first-child::first-letter {
  float: left;
  padding-right: 4px;
  font-size: 2.7em;
  font-weight: bold;
  line-height: 0.95;
}

details { justify-self: center; width: min(100%, 40rem); padding: 8px 12px; border: 1px solid var(--ink); }
summary { font-size: 1.05rem; font-weight: bold; }
details p { margin: 6px 0; }
ol { padding: 0; list-style: none; }
li { margin: 2px 0; padding-left: 2.5em; line-height: 1.35; text-indent: -2.5em; }

footer { display: flex; flex-wrap: wrap; justify-content: center; gap: 10px; }
footer p { flex-basis: 100%; font-style: italic; text-align: center; }
footer button:not(.primary) { border: 1px solid var(--ink); }

@media (prefers-reduced-motion: no-preference) {
  .paper { animation: spin-in 0.8s ease-out; }
}

@keyframes spin-in {
  from { opacity: 0; transform: rotate(-400deg) scale(0.05); }
}
