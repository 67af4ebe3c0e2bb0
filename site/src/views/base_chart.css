.chart { display: grid; gap: 0.6rem }

p {
  display: flex;
  justify-content: space-between;
  gap: 1rem;
  margin: 0 0 0.2rem;
  font-size: 0.9rem;
}

b { color: var(--edge); overflow-wrap: anywhere }

.bar { --fill: var(--part); --edge: var(--part-edge) }
.tone-yours { --fill: color-mix(in srgb, var(--wrong) 18%, var(--paper)); --edge: var(--wrong) }
.tone-base b { color: inherit }

.track { position: relative; height: 1.25rem }
.track > div { position: absolute; top: 0; bottom: 0 }

.axis { position: relative; height: 1rem; margin-top: -0.4rem; color: var(--muted-foreground) }
.axis small { position: absolute; font-size: 0.8rem }

.solid { background: var(--fill) }
.gained { background: var(--edge) }

.lost {
  border: 1px solid var(--edge);
  background: repeating-linear-gradient(135deg, var(--edge) 0 1.5px, transparent 1.5px 6px);
}

/* The base is ruled in tenths, and its two ends are marked on every bar. */
.tone-base .solid {
  background: linear-gradient(to right, var(--base-edge) 1px, var(--base) 1px) 0 0 / 10% 100%;
}

.track > .base-span { top: -0.2rem; bottom: -0.2rem; border-inline: 2px solid var(--base-edge) }

@media (prefers-reduced-motion: no-preference) {
  .gained { animation: reveal 0.5s ease-out; --hidden: inset(0 100% 0 0) }
  .lost { animation: reveal 0.5s ease-out; --hidden: inset(0 0 0 100%) }
}

@keyframes reveal {
  from { clip-path: var(--hidden) }
  to { clip-path: inset(0) }
}
