.draft { grid-column: 1 / -1; outline: none }
strong { color: var(--primary-text) }

/* It isn't amber or blue, which mean the base and what is measured against it. */
[aria-current="step"] {
  padding: 0.1em 0.15em;
  border-radius: 0.2em;
  background: var(--foreground);
  color: var(--paper);
  box-decoration-break: clone;
}

[aria-current="step"] strong { color: inherit }

.working-column { display: grid; grid-template-columns: minmax(0, 1fr); gap: 1.2rem }

.earlier { padding-block: 0.7rem }
dl { display: flex; flex-wrap: wrap; gap: 0.3rem 1.4rem; margin: 0.3rem 0 0 }
dl div { display: block; min-width: 0 }
dt { color: var(--muted-foreground); font-size: 0.8rem; font-weight: 400 }
dd { margin: 0; font-weight: 700; overflow-wrap: anywhere }

.choice { display: grid; gap: 0.7rem }
.choice h2 { outline: none }
.choice p { margin: 0 }
.choice button { flex: 1; min-height: 2.8rem }
