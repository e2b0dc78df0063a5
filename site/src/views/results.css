.results {
  --code-max-height: 17rem;
  display: grid;
  grid-template-columns: repeat(2, minmax(0, 1fr));
  gap: 2rem 3rem;
  scroll-margin-top: 2.5rem;
}

@media (max-width: 56rem) {
  .results {
    grid-template-columns: minmax(0, 1fr);
  }
}

header {
  display: flex;
  flex-wrap: wrap;
  grid-column: 1 / -1;
  gap: 1rem 3rem;
  align-items: end;
  justify-content: space-between;
  padding-bottom: 1.25rem;
  border-bottom: 1px solid var(--border);
}

h2 {
  margin: 0;
  font: 700 2rem / 1.2 var(--font-math);
}

h3 {
  margin: 0;
  font-size: 1rem;
}

section {
  display: grid;
  grid-template-columns: minmax(0, 1fr);
  gap: 0.7rem;
  align-content: start;
}

section :global(td) {
  font: 1.1rem var(--font-math);
}

section :global(td),
section :global(th) {
  min-width: 0;
}

@media (max-width: 30rem) {
  section :global(td),
  section :global(th) {
    padding-inline: 0 0.6rem;
  }
}

.summary {
  display: flex;
  flex-wrap: wrap;
  gap: 0.75rem 2.25rem;
  margin: 0;
}

dt {
  color: var(--muted-foreground);
  font-size: 0.8rem;
}

dd {
  margin: 0;
  font: 1.35rem var(--font-math);
}

.verdicts {
  margin: 0;
  padding: 0;
}

.verdicts li {
  display: grid;
  grid-template-columns: 1.6rem 7.75rem minmax(0, 1fr);
  align-items: center;
  min-height: 2.6rem;
  margin: 0;
  padding-block: 0.3rem;
  border-top: 1px solid var(--border);
}
