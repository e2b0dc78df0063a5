.keypad {
  display: flex;
  flex-wrap: wrap;
  gap: 0.3rem;
  align-items: center;
  justify-content: center;
}

.target {
  min-width: 3.5rem;
  margin-right: 0.2rem;
  text-align: end;
}

.token {
  min-width: 2.3rem;
  height: 2.3rem;
  justify-content: center;
  text-align: center;
}

.token.ruled-out {
  background: linear-gradient(to top left, transparent 48%, var(--input) 50%, transparent 52%), var(--secondary);
  color: var(--muted-foreground);
}

.hint {
  min-height: 2.6rem;
  max-width: 32rem;
  margin: 0 auto;
  font-size: 0.82rem;
  text-align: center;
}

.hint span {
  display: inline-block;
}

.hint:empty {
  position: absolute;
}

@media (hover: none) {
  .hint span {
    display: none;
  }
}
