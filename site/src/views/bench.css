.bench {
  grid-area: bench;
  display: flex;
  flex-direction: column;
  gap: 0.6rem;
  padding: 1rem 1rem 0.5rem;
  overflow-y: auto;
  outline: none;
}

.adders { display: grid; grid-template-columns: 1fr 1fr; gap: 0.5rem; }
.adder { flex-direction: column; gap: 0.15rem; height: auto; padding: 0.5rem; font-weight: 600; }
.adder[aria-pressed="true"] { box-shadow: 0 0 0 2px var(--primary); }
.adder svg { width: 3.6rem; height: 2.4rem; stroke-width: 1; stroke-linejoin: round; }
.adder .card { fill: #fffdf7; stroke: #8b8578; }
.adder .paper { fill: var(--gold); stroke: #6b5210; }

.hint { margin: 0; color: var(--muted-foreground); }

.creases { display: flex; flex-direction: column; min-height: 6rem; overflow-y: auto; }
.creases button { flex: none; justify-content: start; }

.pieces { flex: 0 1 auto; min-height: 4rem; }

/* It keeps room for two lines, or a refusal would push the sliders up. */
.refusal { margin: 0; scroll-margin-block: 0.5rem; min-height: 2lh; font-size: 0.9rem; color: light-dark(#9a4a00, #ffb878); }

footer { display: flex; align-items: center; margin-top: auto; }
.end { margin-inline-start: auto; }

@media screen and (max-width: 62rem) {
  .bench { padding-block: 0; overflow: visible; }
  .pieces, .creases { max-height: 12rem; min-height: 0; }
  .refusal { min-height: 1.4em; }
}

/* The stage stays at the top, so a refusal that's scrolled to has to stop below it. */
@media screen and (max-width: 62rem) and (min-height: 36rem) {
  .refusal { scroll-margin-top: calc(var(--stage-height) + 0.5rem); }
}
