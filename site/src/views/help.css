.tools { display: flex; justify-content: end }
.guide { width: min(36rem, 100% - 1.5rem) }

article { display: grid; gap: 0.7rem; margin-bottom: 1rem }
h2 { outline: none }
p, dd { margin: 0 }

dl {
  display: block;
  margin: 0;
  padding: 0.1rem 1rem 0.8rem;
  border-radius: 0.5rem;
  background: var(--wash);
}

dt { margin-top: 0.7rem; color: var(--foreground); font: italic 1.25rem var(--font-heading) }
