.hearts, .thimble { display: flex; align-items: center }
.hearts { gap: 0.1rem }
.thimble-icon { flex: none; width: 1.1em; fill: var(--lamp); stroke: #8a5f14; stroke-width: 1.5; stroke-linecap: round }
