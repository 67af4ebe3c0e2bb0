.sales :global(table) { width: 100%; table-layout: fixed; font-size: 1rem }
.sales :global(td) { padding: 0.2rem 0 0.2rem 0.4rem; height: auto; vertical-align: middle }
.sales :global(th) { font-size: 0.95rem; padding-inline: 0.75rem }
.sales :global(:is(td, th):first-child) { padding-inline: 0; width: 32% }

.sales :global(:is(tr, td, th)) {
  --row-background: transparent;
  background: none;
  box-shadow: none;
}

.sales :global(tbody tr:last-child td) { border-top: 2px solid var(--foreground); font-weight: 700 }

.cell {
  display: flex;
  align-items: center;
  justify-content: space-between;
  gap: 0.2rem;
  width: 100%;
  min-height: 2.5rem;
  padding: 0 0.6rem;
  border: 2px solid transparent;
  border-radius: 0.4rem;
  font-size: 1.1rem;
  font-variant-numeric: tabular-nums;
  transition: background-color 0.12s, border-color 0.12s;
}

.cell:disabled { opacity: 1; cursor: default }
.cell:where(:enabled) { background: var(--wash); cursor: pointer }
.cell:where(:enabled:hover) { border-color: var(--muted-foreground) }

.cell small {
  color: inherit;
  font-size: 0.68rem;
  font-weight: 700;
  letter-spacing: 0.05em;
  line-height: 1.1;
  text-align: start;
  text-transform: uppercase;
  white-space: normal;
}

.role-base { background: var(--base); border-color: var(--base-edge); color: var(--on-base) }
.role-used { background: var(--part); border-color: var(--part-edge) }
.mistaken { border: 2px dashed var(--wrong) }
.mistaken:not(.role-base) small { color: var(--wrong) }

@media (width < 30rem) {
  .cell {
    flex-direction: column;
    align-items: end;
    justify-content: center;
    gap: 0;
    line-height: 1.15;
  }

  .cell small { font-size: 0.6rem }
}
