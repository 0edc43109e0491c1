.note-card {
  margin: 0;
  padding: 0.5rem 0.9rem 0.6rem;
  border-radius: 3px;
  background: var(--paper);
  color: var(--ink);
  text-align: start;
  box-shadow: 0 2px 6px #0003;
  rotate: -0.6deg;
}

.note-card.lower { rotate: 0.6deg }
.note-card p { margin: 0; font-size: 1.1rem; font-style: italic; line-height: 1.3 }

figcaption {
  display: flex;
  justify-content: space-between;
  margin: 0;
  color: #6d5263;
  font-size: 0.8rem;
}

.leaked { color: var(--thread); font-weight: bold }
mark { padding: 0; background: var(--lamp); color: #a3102f; text-decoration: underline dashed }
