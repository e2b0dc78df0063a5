.steps,
.cases {
  display: grid;
  gap: 0.55rem;
  margin: 0;
}

.steps {
  padding-left: 1.9rem;
}

.cases {
  gap: 0.25rem;
  padding: 0;
  list-style: none;
}

li {
  margin: 0;
}

li::marker {
  color: var(--muted-foreground);
  font-size: 0.8rem;
}

.claim {
  display: flex;
  flex-wrap: wrap;
  gap: 0 0.6rem;
  align-items: baseline;
}

.claim b {
  font-weight: 700;
}

.working {
  margin: 0;
  font-size: 1rem;
}

.fold {
  display: block;
  color: var(--primary-text);
  text-align: start;
  white-space: normal;
}

.fold::before {
  content: "▸ " / "";
}

.fold[aria-expanded="true"]::before {
  content: "▾ " / "";
}

.unfolded {
  display: grid;
  gap: 0.4rem;
  min-width: 14rem;
  margin: 0.35rem 0 0.35rem 0.2rem;
  padding-left: 0.6rem;
  border-left: 2px solid var(--border);
}
