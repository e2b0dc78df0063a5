.facts {
  display: flex;
  flex-wrap: wrap;
  gap: 0.35rem;
}
