.subsets {
  columns: 15rem;
  margin: 0;
  padding: 0;
  list-style: none;
}

li {
  margin: 0;
  padding-block: 0.15rem;
  break-inside: avoid;
}
