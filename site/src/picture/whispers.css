.whisper { fill: var(--cream) }

text {
  fill: var(--thread);
  font-size: 20px;
  font-style: italic;
  font-weight: bold;
  text-anchor: middle;
  dominant-baseline: central;
}

.thread { stroke: #e01e45; stroke-width: 3; stroke-dasharray: 9 5; animation: fade 600ms forwards }

.giveaway { stroke-width: 6; stroke-linecap: round }
.edge { stroke: var(--cream); stroke-width: 11 }

@keyframes fade { to { opacity: 0 } }
