.report {
  grid-area: report;
  display: flex;
  flex-direction: column;
  gap: 0.75rem;
  padding: 1rem;
  overflow-y: auto;
}

/* It keeps to one line, or a new name would move the button that's being pressed to enter it. */
h2 { flex: none; margin: 0; font-size: 1.5rem; overflow: hidden; text-overflow: ellipsis; white-space: nowrap; }
.brief { margin: 0; color: var(--muted-foreground); }
.damage { margin: 0; padding: 0.4rem 0.7rem; border-inline-start: 5px solid var(--overhang); border-radius: var(--radius); background: var(--muted); }

.checks { display: grid; gap: 0.35rem; margin: 0; padding: 0; list-style: none; }
.check { display: flex; gap: 0.5rem; margin: 0; }
.check small { display: block; color: var(--muted-foreground); }
.title { font-weight: 600; }
.passed > span { color: light-dark(#17824a, #5cf29a); }
.failed > span, .failed small { color: light-dark(#c41230, #ff8c9c); }
.unknown > span { color: var(--muted-foreground); }

figure { flex: 1 0 9rem; display: grid; grid-template-rows: minmax(0, 1fr) auto; max-height: 17rem; margin: 0; }
figure svg { width: 100%; height: 100%; contain: size; }
figcaption { margin: 0; text-align: center; font-size: 0.85rem; color: var(--muted-foreground); }

footer { display: flex; flex-wrap: wrap; gap: 0.25rem; margin-top: auto; }
footer button { flex: 1 0 auto; }
footer .primary { flex-basis: 100%; }

.page { fill: light-dark(#fff, #2c2a27); stroke: var(--muted-foreground); stroke-width: 0.8; }
.spine { stroke: var(--foreground); stroke-width: 2.5; }
.folded { fill: #3c9c8e; fill-opacity: 0.16; stroke: #3c9c8e; stroke-width: 0.6; }
.folded.outside { fill: var(--overhang); fill-opacity: 0.4; stroke: var(--overhang); stroke-width: 1; }

/* The brief comes before the tools, and the checks come right after the sliders that affect them. */
@media screen and (max-width: 62rem) {
  .report { display: contents; }
  .report > * { margin-inline: 1rem; }
  .checks, figure, footer { order: 2; }
  figure { flex: none; height: 14rem; }
}
