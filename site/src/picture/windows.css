/* app.css has the rules for narrow and short windows. */
text { text-anchor: middle; dominant-baseline: central }
.name { fill: var(--cream); font-size: 13.5px }
.dial { transform: translateX(-54px) rotate(-90deg) scale(1.15) }
.slice { fill: none; stroke: var(--lamp); stroke-width: 15 }

/* Shutters swing quickly, since the rules open and close them in a single tick. */
.shutter { transition: transform 90ms ease-out }
.open .shutter { transform: scaleX(-0.8) }
.stirring .shutter { transform: scaleX(0.88) }

.beam {
  fill: url(#upstairs);
  stroke: url(#upstairs);
  fill-opacity: 0.13;
  stroke-opacity: 0.8;
  stroke-width: 1.5;
  stroke-dasharray: 5 5;
  stroke-linejoin: round;
}

.beam.upward { fill: url(#downstairs); stroke: url(#downstairs) }
.beam.stirring { fill-opacity: 0.3; stroke-opacity: 1; animation: kindle 1s linear }
.beam.open { fill-opacity: 0.72; stroke-opacity: 1; stroke-dasharray: none }

/* This starts faint even for shutters that stir again as soon as they've closed. */
@keyframes kindle { from { fill-opacity: 0.13 } }

@media (prefers-reduced-motion: no-preference) {
  .stirring .shutter { animation: rattle 110ms infinite alternate }
}

@keyframes rattle { to { scale: 0.88 1 } }
