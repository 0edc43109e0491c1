.paper { fill: var(--paper); stroke: var(--night); stroke-width: 2 }
.paper.read { stroke: #e01e45; stroke-width: 3 }

text {
  fill: var(--ink);
  font-size: 14px;
  font-style: italic;
  text-anchor: middle;
  dominant-baseline: central;
  text-rendering: geometricPrecision;
}

text.read { fill: #d0103a; font-weight: bold }

.marking.rumor { fill: #fff; stroke: var(--leaf); stroke-width: 2 }
.marking.rumor.read { fill: var(--leaf) }
.marking.secret { fill: #000 }
.marking.secret.read { fill: #d0103a }
text.is-secret, text.is-rumor.read { fill: #fff }
