@import "stet/look";

@palette { color: #b8324f; gray: warm }

:root {
  color-scheme: light;
  --font-sans: "Iowan Old Style", "Palatino Linotype", Palatino, Georgia, "Liberation Serif", serif;
  --font-heading: var(--font-sans);
  --font-size: 17px;
  --night: #2b1d35;
  --cream: #fff6e3;
  --dim: #d3bccb;
  --ink: #3a2433;
  --thread: #b8324f;
  --lamp: #ffdf80;
  --leaf: #17794a;
  background: var(--night);
}

body {
  background: radial-gradient(120% 80% at 50% 0, #4a2c4b, var(--night)) no-repeat;
  color: var(--cream);
}

/* Each sweetheart has their own paper. */
.upper { --paper: #ffe4e6 }
.lower { --paper: #dff0fa }

.sheet-of-paper { background: var(--cream); color: var(--ink) }
.aside { margin: 0; color: #6d5263; font-style: italic }

.heart { display: inline-flex; color: #a58c9b }
.heart.won { color: #e0456a }
.heart.won svg { fill: currentColor }
.thimbles { display: flex; gap: 0.4rem; align-items: center; justify-content: center; margin: 0 }

/* A rumor's words are ringed and its secrets are blacked out, as they are in the picture. */
.word.rumor { padding: 0 0.35em; border: 2px solid var(--leaf); border-radius: 1em; background: #fff; color: var(--ink) }
.word.secret { padding: 0 0.25em; border: 2px solid #000; background: #000; color: #fff }
