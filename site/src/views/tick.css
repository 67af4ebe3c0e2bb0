.tick {
  display: inline-grid;
  place-items: center;
  width: 1.45rem;
  height: 1.45rem;
  border-radius: 50%;
  background: var(--right);
  color: var(--paper);
  font-size: 0.85rem;
  vertical-align: middle;
}

.tick :global(svg) { stroke-width: 3 }
.cross { background: var(--wrong) }
