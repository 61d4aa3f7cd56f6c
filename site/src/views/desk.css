.desk { grid-area: desk; display: flex; flex-direction: column; gap: 12px; padding: 16px; border-radius: 8px; background: var(--cream); color: var(--ink); }
.briefing { display: grid; gap: 10px; line-height: 1.4; }
h2 { font-size: 1.4rem; letter-spacing: 0; }
