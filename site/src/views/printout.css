.printout { width: min(72rem, 96vw); max-width: none; max-height: 94dvh; padding: 0; }

header {
  position: sticky;
  top: 0;
  display: flex;
  flex-wrap: wrap;
  align-items: center;
  gap: 0.5rem 1rem;
  margin: 0;
  padding: 0.75rem 1.25rem;
  border-bottom: 1px solid var(--border);
  background: var(--desk);
}

h2 { flex: 1 1 auto; min-width: 0; margin: 0; overflow-wrap: anywhere; }

.sheets {
  display: grid;
  grid-template-columns: repeat(auto-fill, minmax(min(26rem, 100%), 1fr));
  gap: 1.25rem;
  margin: 0;
  padding: 1.25rem;
  background: var(--muted);
}

.sheet { width: 100%; height: auto; padding: 4%; background: #fff; box-shadow: 0 1px 6px #0003; }
.instructions { display: grid; align-content: start; gap: 0.6rem; }
.instructions > * { margin: 0; }

.heading { fill: #222; font-weight: 600; }
.size, .spine-edge { fill: #222; font-size: 3.5px; }
.spine-edge { text-anchor: middle; dominant-baseline: central; }
.scale { fill: #222; font-size: 3px; text-anchor: middle; }
.cut { fill: none; stroke: #111; stroke-width: 0.3; stroke-linecap: round; }
.fold { fill: none; stroke: #111; stroke-width: 0.25; }
.fold.valley { stroke-width: 0.4; stroke-linecap: round; }

.tab path { fill: #dcdcdc; }
.place path { fill: #fff; stroke: #7fb2e6; stroke-width: 0.25; }
.back path { fill: none; stroke: #111; stroke-width: 0.35; stroke-dasharray: 0.01 0.9; stroke-linecap: round; }
.back text { font-style: italic; }

.tab text, .place text {
  fill: #111;
  stroke: #fff;
  stroke-width: 0.6;
  paint-order: stroke;
  font-weight: 700;
  text-anchor: middle;
  dominant-baseline: central;
}

.tab .letter { fill: #555; stroke: none; font-size: 2.4px; font-weight: 400; }

@media print {
  .printout { width: auto; max-height: none; }
  header { display: none; }
  .sheets { display: block; padding: 0; background: none; }
  .sheet { display: block; width: 192mm; max-width: none; height: 252mm; padding: 0; box-shadow: none; break-after: page; }
}
