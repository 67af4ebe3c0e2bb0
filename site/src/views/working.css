section { display: grid; gap: 0.45rem }
p { margin: 0 }
strong, b { color: var(--ink) }

.wrong-working, .draft-working { --ink: var(--wrong) }
.right-working { --ink: var(--right) }

.lines {
  display: flex;
  flex-wrap: wrap;
  align-items: end;
  gap: 0 1rem;
  padding: 0.5rem 0.75rem;
  border-radius: 0.4rem;
  background: color-mix(in srgb, var(--ink) 8%, var(--paper));
  font-variant-numeric: tabular-nums;
  line-height: 1.65;
}

.lines b { margin-left: auto }
ol, li { margin: 0; padding: 0; list-style: none }

@media (width < 30rem) {
  .lines { padding-inline: 0.5rem; font-size: 0.85rem }
  li { padding-left: 1em; text-indent: -1em }
}
