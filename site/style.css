@import "stet/look";

/* The build works out the page's colors from this one. `stet doc PAGE-PARTS.look` has the other settings, and the classes. */
@palette { color: #2a5bd7 }

.scene { background: #173f3c; height: 90vh; width: 100%; }
.mat { fill: none; stroke: #ffffff14; }
.shadow { fill: #10203030; }
.edges { fill: none; stroke: #2b2a3a70; stroke-width: 0.8; stroke-linecap: round; }
