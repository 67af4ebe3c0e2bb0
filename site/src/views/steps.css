.steps { display: grid; gap: 1.3rem; margin: 0; padding: 0; list-style: none; counter-reset: step }

.steps > li {
  position: relative;
  display: grid;
  grid-template-columns: minmax(0, 1fr);
  gap: 0.55rem;
  padding-left: 2.6rem;
  counter-increment: step;
}

.steps > li::before {
  content: counter(step);
  position: absolute;
  top: -0.1rem;
  left: 0;
  display: grid;
  place-items: center;
  width: 1.8rem;
  height: 1.8rem;
  border-radius: 50%;
  background: var(--step-color, var(--foreground));
  color: var(--on-step, var(--background));
  font-weight: 700;
}

.base-step { --step-color: var(--base); --on-step: var(--on-base) }
.others-step { --step-color: var(--part); --on-step: var(--foreground) }

.waiting {
  --step-color: var(--border);
  --on-step: var(--muted-foreground);
  color: var(--muted-foreground);
}

h2 { color: inherit; outline: none }
p { margin: 0; color: var(--muted-foreground) }
button { justify-self: start }

.chips { display: flex; flex-wrap: wrap; gap: 0.4rem; margin: 0; padding: 0; list-style: none }

.chips li {
  margin: 0;
  padding: 0.15rem 0.7rem;
  border: 1px solid transparent;
  border-radius: 1rem;
  background: var(--step-color);
  color: var(--on-step);
  font-size: 0.9rem;
}

.chips .none-yet {
  border: 1px dashed var(--input);
  background: none;
  color: var(--muted-foreground);
}
