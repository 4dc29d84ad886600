.mat { fill: none; stroke: #ffffff0e; }
.mat.major { stroke: #ffffff1c; }
.shadow { fill: #0c1c2c33; pointer-events: none; }

.edges { fill: none; stroke: #2b2a3a78; stroke-width: 0.8; stroke-linecap: round; }

.piece { cursor: pointer; }
.selected .edges { stroke: #1462e0; stroke-width: 2.6; }

.traced { opacity: 0.5; }
.traced[data-panel="0"] { opacity: 1; }
.traced[data-panel="0"] .shadow { display: none; }
.traced[data-panel="1"]:not(.jammed) { opacity: 1; fill-opacity: 0.08; pointer-events: none; }
.traced[data-panel="1"]:not(.jammed) .edges { stroke: #fff9; stroke-width: 1.5; }
.traced.jammed { opacity: 0.88; }
.jammed .edges { stroke: #5c0512; stroke-width: 2; }

.collisions { fill: none; stroke: #fff; stroke-width: 5; stroke-linecap: round; pointer-events: none; }
.impact { fill: none; stroke: #fff; stroke-width: 2; stroke-dasharray: 4 4; pointer-events: none; }
