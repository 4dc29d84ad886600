.aims { pointer-events: none; }
.target { --glow: #ff7ad1; }
.target.reached { --glow: #5cf29a; }

.rim { fill: none; stroke: #12302c; stroke-width: 6.5; opacity: 0.6; }
.ring { fill: var(--glow); fill-opacity: 0.2; stroke: var(--glow); stroke-width: 3.5; }
.plumb { stroke: #c2389a; stroke-width: 1.8; stroke-dasharray: 2 5; stroke-linecap: round; }
.spot { fill: #c2389a; }
.tip { fill: var(--gold); stroke: #4a3600; stroke-width: 1.5; }

text { fill: #fff; stroke: #12302c; stroke-width: 4; paint-order: stroke; font-size: 17px; font-weight: 700; }
.letter { fill: var(--gold); font-size: 15px; text-anchor: end; }

@media (max-width: 36rem) {
  text, .letter { font-size: 26px; }
}
