.person { display: grid; gap: 10px; }
header { display: flex; align-items: start; gap: 12px; }
.portrait { flex: none; width: 76px; height: 76px; }
hgroup { flex: 1; display: block; }
h2 { font-size: 1.4rem; line-height: 1.2; letter-spacing: 0; }
hgroup p { margin: 0; font-size: 0.9rem; }

.role, .speaking {
  display: inline-block;
  margin-top: 3px;
  padding: 0 7px;
  border: 1px solid var(--ink);
  border-radius: 4px;
  color: var(--ink);
  font-size: 0.82rem;
  vertical-align: top;
}

.role { margin-right: 4px; }
.speaking { display: inline-flex; align-items: center; gap: 3px; background: var(--calm); color: white; }

blockquote {
  position: relative;
  padding: 9px 12px;
  border: 1.5px solid var(--ink);
  border-radius: 10px;
  background: #fffdf6;
  color: var(--ink);
  font-style: italic;
  line-height: 1.35;
}

blockquote::before {
  content: "";
  position: absolute;
  top: -7px;
  left: 31px;
  width: 11px;
  height: 11px;
  border: solid var(--ink);
  border-width: 1.5px 0 0 1.5px;
  background: inherit;
  rotate: 45deg;
}

.sight { font-size: 0.9rem; text-align: center; }
.replies { display: grid; gap: 6px; }

.replies button {
  justify-content: start;
  height: auto;
  min-height: 36px;
  border: 1.5px solid var(--calm);
  color: var(--calm);
  font-weight: bold;
  text-align: start;
  white-space: normal;
}

.never-mind { font-size: 0.9rem; font-weight: normal; }
