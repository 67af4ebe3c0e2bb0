.masthead {
  display: grid;
  grid-template-columns: 1fr auto auto auto;
  align-items: center;
  gap: 0.6rem 2.2rem;
  padding-bottom: 0.9rem;
  border-bottom: 1px solid var(--border);
}

h1 { font-size: min(1.55rem, 6.2vw); white-space: nowrap }
p, dt { margin: 0; color: var(--muted-foreground); font-size: 0.8rem; font-weight: 400 }

.scores { display: flex; gap: 1.2rem; margin: 0 }
.scores div { display: block }

dd {
  margin: 0;
  font-weight: 700;
  font-variant-numeric: tabular-nums;
  line-height: 1.2;
  white-space: nowrap;
}

.pips { display: flex; gap: 3px; width: 12rem; max-width: 100%; margin: 0.35rem 0 }
.pips span { flex: 1; height: 0.5rem; border-radius: 2px; background: var(--border) }
.pips .current { background: var(--foreground) }
.pips .full { background: var(--right) }
.pips .short { background: var(--wrong) }

@media (width < 52rem) {
  .masthead { grid-template-columns: minmax(0, 1fr) auto; column-gap: 1rem }
  .progress, .scores { order: 1 }
  .scores { gap: 0.7rem }
  dd { font-size: 0.9rem }
}
