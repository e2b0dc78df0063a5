.explanation {
  display: grid;
  gap: 0.6rem;
  align-content: start;
}

.explanation:not(.contradiction) {
  padding-top: 1rem;
}

header {
  display: flex;
  flex-wrap: wrap;
  gap: 0.25rem 1rem;
  align-items: center;
  justify-content: space-between;
}

h2 {
  font: 700 1.9rem var(--font-math);
  letter-spacing: 0;
}

p {
  margin: 0;
}

.caption {
  margin-top: 0.6rem;
}

.lead {
  padding: 0.6rem 0.8rem;
  border-radius: var(--radius);
  background: var(--selected);
  font-size: 1.2rem;
}

.contradiction .lead {
  background: var(--destructive-soft);
}
