.page {
  max-width: 92rem;
  margin-inline: auto;
  padding: 1rem clamp(0.75rem, 2vw, 2rem) 3rem;
}

.masthead {
  display: flex;
  flex-wrap: wrap;
  gap: 0.5rem 2rem;
  align-items: center;
  justify-content: space-between;
  margin-bottom: 1.25rem;
  padding-bottom: 0.75rem;
  border-bottom: 1px solid var(--border);
}

.workbench {
  display: grid;
  grid-template: "setup table reasoning" / 17rem minmax(0, 1fr) minmax(20rem, 29%);
  gap: 1.5rem 2rem;
  align-items: start;
}

@media (max-width: 70rem) {
  .workbench {
    grid-template: "table reasoning" "setup setup" / minmax(0, 1fr) minmax(19rem, 40%);
  }
}

@media (max-width: 46rem) {
  .workbench {
    grid-template: "table" "reasoning" "setup" / minmax(0, 1fr);
  }
}

.setup {
  grid-area: setup;
  display: grid;
  gap: 1.5rem;
}

.table-area {
  grid-area: table;
  display: grid;
  gap: 0.6rem;
}

.reasoning {
  grid-area: reasoning;
  overflow: auto;
}

/* Beside the table, a long argument scrolls, so that it doesn't push the report away. */
@media screen and (min-width: 46.01rem) {
  .reasoning {
    contain: size;
    align-self: stretch;
    min-height: 24rem;
  }
}

.report,
.list-area {
  grid-column: 1 / -1;
}
