.handle, .grip { cursor: move; }
.reach { fill: transparent; }

.knob { fill: #ffffffb0; stroke: #1462e0; stroke-width: 3.5; }
.handle:hover .knob { fill: #9cc4ff; }

.tag { fill: var(--gold); stroke: #4a3600; stroke-width: 1.5; }
.grip path { fill: none; stroke: #4a3600; stroke-width: 2; stroke-linecap: round; stroke-linejoin: round; }

.crease { cursor: pointer; stroke-linecap: round; }
.crease .reach { stroke: transparent; stroke-width: 22; }
.halo { stroke: #fff; stroke-width: 7.5; }
.glow { stroke: #1462e0; stroke-width: 4; }
.inside .halo, .inside .glow { stroke-dasharray: 1 11; }
.crease:hover .halo { stroke-width: 12; }
.crease:hover .glow, .crease.pointed .glow { stroke: #e81fa8; stroke-width: 8; }

/* The stage is drawn at half size on a phone, and fingers need more room than a mouse. */
@media (max-width: 36rem) {
  .handle circle, .grip > * { scale: 1.6; transform-box: fill-box; transform-origin: center; }
  .crease .reach { stroke-width: 40; }
}
