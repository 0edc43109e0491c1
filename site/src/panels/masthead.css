/* app.css has the rules for narrow and short windows. */
header { display: grid; grid-template-columns: 1fr auto 1fr; gap: 0.2rem 0.5rem; align-items: center }
h1 { margin: 0; font-size: 1.45rem; font-style: italic }
h2 { margin: 0; font-size: 1.05rem; font-weight: normal; letter-spacing: 0 }

.picker, .tools { display: flex; align-items: center }
.picker { gap: 0.4rem; border-radius: 2rem; background: #0003 }
.tools { justify-content: end }
.count { padding: 0.15rem 0.45rem; border-radius: 1rem; background: var(--thread); font-size: 0.8rem }

button { border: 0; border-radius: 2rem; background: none; color: inherit }
button:hover:enabled { background: #fff2; color: inherit }
button:disabled { opacity: 0.25 }

@media (max-width: 58rem) {
  h1 { font-size: 1.1rem }
}

/* If the masthead were wider than the phone, it would push Letters off the screen too. */
@media (max-width: 22rem) {
  .tools button { min-width: 2.75rem; padding-inline: 0.3rem }
}
