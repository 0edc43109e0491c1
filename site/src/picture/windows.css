text { text-anchor: middle; dominant-baseline: central }
.name { fill: var(--cream); font-size: 13.5px }
.slice { fill: none; stroke: var(--lamp); stroke-width: 15 }

/* Shutters swing quickly, since the rules open and close them in a single tick. */
.shutter { transition: transform 90ms ease-out }
.open .shutter { transform: scaleX(-0.8) }
.stirring .shutter { transform: scaleX(0.88) }

.beam {
  fill: url(#upstairs);
  stroke: url(#upstairs);
  fill-opacity: 0.09;
  stroke-opacity: 0.5;
  stroke-width: 1.5;
  stroke-dasharray: 3 6;
  stroke-linejoin: round;
}

.beam.upward { fill: url(#downstairs); stroke: url(#downstairs) }
.beam.stirring { fill-opacity: 0.24; stroke-opacity: 1; transition: fill-opacity 1s linear }
.beam.open { fill-opacity: 0.6; stroke-opacity: 1; stroke-dasharray: none }

@media (prefers-reduced-motion: no-preference) {
  .stirring .shutter { animation: rattle 110ms infinite alternate }
}

@keyframes rattle { to { scale: 0.88 1 } }
