/* app.css has the rules for narrow and short windows. */
.verdict {
  position: absolute;
  top: 0.6rem;
  left: 50%;
  translate: -50% 0;
  display: grid;
  gap: 0.8rem;
  width: min(44rem, 100%);
  padding: 1.1rem 1.4rem;
  border-radius: 10px;
  box-shadow: 0 14px 60px #000a;
  text-align: center;
}

h2 { margin: 0; font-size: 1.7rem; font-style: italic; scroll-margin-top: 1rem }

.prizes, .choices { display: flex; flex-wrap: wrap; gap: 0.4rem 1rem; place-content: center }
.prizes { margin: 0; padding: 0; font-size: 0.9rem }
.prizes li { display: flex; gap: 0.3rem; align-items: center; margin: 0; color: #7b6570 }
.prizes li.won { color: inherit }

.afterword { margin: 0.4rem auto; max-width: 30rem; font-size: 1.15rem; text-wrap: balance }
.slip { margin: 0 }
.look { justify-self: center }
.notes { display: grid; grid-template-columns: repeat(auto-fit, minmax(15rem, 1fr)); gap: 0.7rem }

@media (prefers-reduced-motion: no-preference) {
  .verdict { animation: drop-in 350ms ease-out }
}

@keyframes drop-in { from { opacity: 0; transform: translateY(-1.5rem) } }
