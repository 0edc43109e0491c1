button { border-color: #c79a2e; background: var(--lamp); color: var(--ink); white-space: nowrap }
button:hover { background: #ffeaa8 }
.offer { align-self: center; margin: 0; font-size: 0.85rem; font-style: italic; text-align: center }
