.stage {
  display: block;
  width: 100%;
  height: min(clamp(250px, 39vh, 440px), 60vw);
  background: radial-gradient(ellipse 60% 95% at 50% 55%, #2c394d, #121822);
  touch-action: pan-y;
  user-select: none;
}

.desk { fill: #0a0d12; opacity: 0.6; }
.frame { fill: none; stroke: #566274; stroke-width: 4.5; }
.frame-shine { fill: none; stroke: #b4c0cf; stroke-width: 1.1; translate: -0.5px -0.7px; }
.base { fill: url(#walnut); }
.pivot, .eyelet { fill: #d5dce6; }
.string { stroke: #aeb9c7; stroke-width: 0.45; }
.ball-number { fill: #ecd3a4; font-size: 8px; font-weight: 600; text-anchor: middle; }

.ball { cursor: grab; }
.ball:active { cursor: grabbing; }
.handle { fill: transparent; }
.steel .body { fill: url(#steel); }
.wood .body { fill: url(#wood); }
.rubber .body { fill: url(#rubber); }
.clay .body { fill: url(#clay); }
.texture { fill: none; stroke: #1c0d0540; stroke-width: 0.04; stroke-linecap: round; }
.steel .texture { stroke: #ffffffc0; stroke-width: 0.09; }
.clay .texture { stroke-width: 0.07; }
