.review { display: grid; grid-template-columns: minmax(0, 1fr); gap: 1rem }
.review > button { justify-self: start }
header { grid-column: 1 / -1; outline: none }
ins { color: var(--right); font-weight: 700; text-decoration: none }

.conclusion { display: grid; grid-template-columns: auto minmax(0, 1fr); gap: 0.7rem }
.conclusion ul { margin: 0.4rem 0; padding: 0; list-style: none }
.conclusion li { margin: 0 }

.marked-sentence {
  row-gap: 1rem;
  margin-top: 0.5rem;
  padding-top: 1.2rem;
  border-top: 1px solid var(--border);
}

.marked-sentence :global(.claim) { font-size: clamp(1.1rem, 2vw, 1.4rem) }
.remarks { overflow-wrap: anywhere }
