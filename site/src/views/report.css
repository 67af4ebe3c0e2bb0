.report { display: grid; grid-template-columns: minmax(0, 1fr); gap: 1rem }
header { outline: none }
.notes { margin: 0 }

.summary, .tally {
  margin: 0.3rem 0 0;
  font: clamp(1.35rem, 2.6vw, 1.95rem) / 1.3 var(--font-heading);
}

.tallies { display: grid; grid-template-columns: repeat(3, 1fr); gap: clamp(0.4rem, 1.5vw, 1rem) }
.tally { font-weight: 700 }

.answers :global(:is(tr, td, th)) { --row-background: transparent; background: none }
.true-sentence { font: 1.05rem / 1.35 var(--font-heading) }
.typed { display: grid; overflow-wrap: anywhere }
.wrong { color: var(--wrong) }
