.eyelet { fill: #d5dce6; }
.ball-of-steel .body { fill: url(#steel); }
.ball-of-wood .body { fill: url(#wood); }
.ball-of-rubber .body { fill: url(#rubber); }
.ball-of-clay .body { fill: url(#clay); }

.texture { fill: none; stroke: #1c0d0540; stroke-width: 0.04; stroke-linecap: round; }
.ball-of-steel .texture { stroke: #ffffffc0; stroke-width: 0.09; }
.ball-of-clay .texture { stroke-width: 0.07; }

.stress { fill: var(--onward); fill-opacity: 0.42; stroke: var(--squeeze); stroke-width: 0.4; }

.bead { flex: none; width: var(--bead-size, 30px); height: var(--bead-size, 30px); }
