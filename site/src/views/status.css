.progress {
  display: flex;
  gap: 0.75rem;
  align-items: center;
  min-height: 3.75rem;
  padding: 0.4rem 0.75rem 0.4rem 1rem;
  border-radius: var(--radius);
  background: var(--secondary);
}

[role="status"] {
  display: grid;
  flex: 1;
  line-height: 1.35;
}

b {
  font-weight: 600;
}

.is-complete {
  background: var(--success-soft);
  color: var(--success);
}

.is-contradictory {
  background: var(--destructive-soft);
  color: var(--destructive);
}

/* There's room for three lines, so that the table doesn't move under a finger when they wrap. */
@media (max-width: 46rem) {
  .progress {
    min-height: 4.75rem;
  }
}
