/* There's room for both buttons, so that the table doesn't move as they come and go. */
.progress {
  display: flex;
  gap: 0.75rem;
  align-items: center;
  min-height: 5.1rem;
  padding: 0.4rem 0.75rem 0.4rem 1rem;
  border-radius: var(--radius);
  background: var(--secondary);
}

[role="status"] {
  display: grid;
  flex: 1;
  line-height: 1.35;
}

.offers {
  display: grid;
  gap: 0.25rem;
}

.offers button:not(.primary) {
  background: var(--card);
}

b {
  font-weight: 600;
}

.is-complete {
  background: var(--success-soft);
  color: var(--success);
}

.is-contradictory {
  background: var(--destructive-soft);
  color: var(--destructive);
}

/* Buttons are taller under a finger. */
@media (pointer: coarse) {
  .progress {
    min-height: 6.6rem;
  }
}
