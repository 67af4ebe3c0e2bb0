@import "stet/look";

@palette { color: #1f5a8c; gray: warm; buttons: ink }

/* Amber always means the base, and blue what is measured against it. */
:root {
  --font-size: 16px;
  --font-heading: Charter, "Iowan Old Style", Georgia, "Liberation Serif", serif;
  --desk: light-dark(#f6f2e9, #171614);
  --paper: light-dark(#fffefb, #22201d);
  --wash: light-dark(#f5f2ea, #2d2a26);
  --base: light-dark(#ffd772, #e9b949);
  --base-edge: light-dark(#b9820a, #ffd772);
  --on-base: #332300;
  --part: light-dark(#d2e5f6, #23496b);
  --part-edge: light-dark(#2c6ca3, #7db5e6);
  --right: light-dark(#1b6e43, #72d19c);
  --wrong: light-dark(#b3271e, #ff958a);
}

html, body { background: var(--desk) }
h1, h2, h3 { margin: 0; font-family: var(--font-heading); letter-spacing: 0 }
h2 { font-size: 1.25rem }
h2 small { font: 0.9rem var(--font-sans); color: var(--muted-foreground) }
mark { padding: 0 0.25em; border-radius: 0.2em; background: var(--base); color: var(--on-base) }

.page {
  display: grid;
  grid-template-columns: minmax(0, 1fr);
  gap: 1.5rem;
  max-width: 72rem;
  margin: auto;
  padding: 1rem clamp(0.9rem, 3vw, 2rem) 3rem;
}

.desk {
  display: grid;
  grid-template-columns: repeat(2, minmax(0, 1fr));
  align-items: start;
  gap: 1.5rem 2.5rem;
}

.evidence { display: grid; grid-template-columns: minmax(0, 1fr); gap: 1rem }

.paragraph {
  margin: 0.4rem 0;
  font: clamp(1.1rem, 2vw, 1.4rem) / 1.55 var(--font-heading);
}

.sheet {
  padding: 1rem 1.25rem;
  border: 1px solid var(--border);
  border-radius: 0.6rem;
  background: var(--paper);
  box-shadow: 0 1px 3px #3a2a0a12;
}

.eyebrow {
  color: var(--muted-foreground);
  font: 700 0.75rem var(--font-sans);
  letter-spacing: 0.09em;
  text-transform: uppercase;
}

@media (width < 52rem) {
  .desk { grid-template-columns: minmax(0, 1fr); gap: 1.2rem }
  .sheet { padding: 0.8rem }
}
