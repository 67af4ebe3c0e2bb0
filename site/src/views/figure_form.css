form { display: grid; grid-template-columns: minmax(0, 1fr); gap: 0.6rem }

form > input {
  width: 100%;
  max-width: none;
  height: 2.8rem;
  background: var(--paper);
  font-size: 1.15rem;
}

p { margin: 0; color: var(--muted-foreground); overflow-wrap: anywhere }
p + p { margin-top: 0.3rem }
q { color: var(--foreground) }
[role="alert"] { color: var(--wrong) }

.keypad { display: flex; flex-wrap: wrap; gap: 0.3rem }
.keypad button { min-width: 2.4rem; padding-inline: 0.55rem }
.base-key { background: var(--base); color: var(--on-base) }
.part-key { background: var(--part) }

/* These aren't amber or blue, since they aren't cells. */
.answer-keys { display: flex; flex-wrap: wrap; gap: 0.3rem; width: 100%; margin-top: 0.2rem }
.answer-keys small { width: 100%; color: var(--muted-foreground) }

.answer-keys button {
  display: block;
  max-width: 100%;
  height: auto;
  padding: 0.35rem 0.8rem;
  border: 1px solid var(--foreground);
  border-radius: 1.1rem;
  font-weight: 400;
  white-space: normal;
  overflow-wrap: anywhere;
}

.verdicts { display: grid; grid-template-columns: 1fr 1fr; gap: 0.3rem 0.5rem }
.verdicts small { grid-column: 1 / -1; color: var(--muted-foreground) }

.verdicts label {
  width: auto;
  padding: 0.55rem 0.7rem;
  border: 1px solid var(--input);
  border-radius: 0.4rem;
  background: var(--paper);
  cursor: pointer;
}

.verdicts label:has(:checked) { outline: 2px solid var(--foreground); outline-offset: -1px }
