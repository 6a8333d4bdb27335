.stage {
  display: block;
  width: 100%;
  aspect-ratio: 2.8;
  background: radial-gradient(ellipse 60% 95% at 50% 55%, #2c394d, #121822);
  touch-action: pan-y;
  user-select: none;
}

.desk { fill: #0a0d12; opacity: 0.6; }
.frame { fill: none; stroke: #566274; stroke-width: 4.5; }
.frame-shine { fill: none; stroke: #b4c0cf; stroke-width: 1.1; translate: -0.5px -0.7px; }
.base { fill: url(#walnut); }
.pivot { fill: #d5dce6; }
.string { stroke: #aeb9c7; stroke-width: 0.45; }
.selection { fill: none; stroke: var(--onward); stroke-width: 0.7; }
.ball-number { fill: #ecd3a4; font-size: 8px; font-weight: 600; text-anchor: middle; }

.ball { cursor: grab; }
.ball:active { cursor: grabbing; }
.handle { fill: transparent; }

/* All of its transforms list the same steps, so that the browser can glide from one to another. */
.camera {
  --zoom: var(--wide-zoom);
  transform: translate(0, 130px) scale(1) translate(0, -130px);
  transition: none;
}

/* It only glides while time is slowed, since a flying ball would outrun it. */
.camera.slowed { transition: transform 0.3s ease-out; }

@media (prefers-reduced-motion: no-preference) {
  .camera.close {
    transform: translate(0, 108px) scale(var(--zoom))
      translate(calc(-1 * var(--look-x)), calc(-1 * var(--look-y)));
    transition-duration: 0.45s;
  }

  .stand { transition: opacity 0.45s; }
  .close .stand { opacity: 0; }
}

.camera.held {
  transform: translate(var(--held-x), var(--held-y)) scale(var(--held-zoom)) translate(0, -130px);
  transition: none;
}

@media (max-width: 40rem) {
  .stage { aspect-ratio: 1.6; }
  .camera { --zoom: var(--narrow-zoom); }
}
