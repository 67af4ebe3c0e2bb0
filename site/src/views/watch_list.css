.watch-list { display: grid; gap: 0.5rem; padding-top: 1rem; border-top: 1px solid var(--border) }
p { margin: 0 }
ul { display: flex; flex-wrap: wrap; gap: 0.5rem; margin: 0; padding: 0; list-style: none }

li {
  display: grid;
  margin: 0;
  padding: 0.45rem 0.8rem;
  border: 1px solid var(--border);
  border-radius: 0.5rem;
  background: var(--paper);
}

small { color: var(--wrong) }
.cleared small { color: var(--right) }
.cleared b { color: var(--muted-foreground); text-decoration: line-through }
.just-tried { outline: 2px solid var(--foreground); outline-offset: -1px }
