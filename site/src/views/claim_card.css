.claim-card { grid-column: 1 / -1; outline: none }

.claim {
  margin: 0.4rem 0 0;
  font: clamp(1.35rem, 2.6vw, 1.95rem) / 1.3 var(--font-heading);
}

strong {
  color: var(--primary-text);
  overflow-wrap: anywhere;
}

.corrected { color: var(--right) }
.corrected strong { color: inherit }
del { color: var(--muted-foreground); text-decoration: line-through 2px var(--wrong) }
del strong { color: var(--wrong) }
