.inspector { display: grid; gap: 0.5rem; padding-top: 0.6rem; border-top: 1px solid var(--border); }

/* Where the name and the tools don't fit on one line, the tools go below it together. */
header { display: flex; flex-wrap: wrap; align-items: center; }
h3 { flex: 1 0 auto; margin: 0; font-size: 1.05rem; }
.tools { display: flex; }

.segmented { display: flex; }
.segmented button { flex: 1; }

.swatches { display: flex; gap: 0.6rem; padding: 0.2rem; }
.swatch { width: 1.6rem; height: 1.6rem; min-height: 0; border: 1px solid #0003; border-radius: 50%; }
.swatch[aria-pressed="true"] { box-shadow: 0 0 0 2px var(--desk), 0 0 0 4px var(--primary); }

.dial { display: grid; grid-template-columns: 4.9rem minmax(0, 1fr) 3.6rem; align-items: center; gap: 0.4rem; margin: 0; font-weight: 400; }
.dial > * { grid-area: auto; }
.dial input { min-height: 1.5rem; height: 1.5rem; width: 100%; margin: 0; }
.amount { text-align: end; color: var(--muted-foreground); }
