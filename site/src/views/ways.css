/* It's tall even while it's empty, so that the page doesn't jump as a search begins. */
.ways {
  min-height: 80dvh;
  align-content: start;
  display: grid;
  grid-template-columns: minmax(0, 1fr);
  gap: 1rem;
  outline: none;
  scroll-margin-top: 2.5rem;
}

header {
  display: flex;
  flex-wrap: wrap;
  gap: 0.5rem 0.75rem;
  align-items: center;
}

header > div {
  flex: 1 1 16rem;
}

h2,
h3,
p {
  margin: 0;
}

fieldset {
  margin: 0;
  padding: 0;
  border: 0;
}

.marks {
  display: grid;
  grid-template-columns: repeat(auto-fill, minmax(8.5rem, 1fr));
  gap: 0 0.5rem;
}

.marks label {
  padding-block: 0.4rem;
  white-space: nowrap;
}

.hint {
  font-size: 0.82rem;
}

@media (hover: none) {
  .hint {
    display: none;
  }
}

/* A card is about as wide as its table needs, and never wider than the page. */
ol {
  --cell: max(1.9rem, var(--longest) * 0.7rem);
  display: grid;
  grid-template-columns: repeat(auto-fill, minmax(min(100%, max(14rem, (var(--size) + 2) * var(--cell))), 1fr));
  gap: 1rem;
  margin: 0;
  padding: 0;
  list-style: none;
}

.way {
  position: relative;
  display: flex;
  flex-direction: column;
  gap: 0.6rem;
  margin: 0;
  padding: 0.75rem;
  border: 1px solid var(--border);
  border-radius: var(--radius);
  font-size: 0.9rem;
  scroll-margin-block: 1rem;
}

/* A long list can have 30,000 cells, so those that are out of sight aren't laid out. */
.way:nth-child(n + 13) .products {
  content-visibility: auto;
}

.way:focus-within {
  border-color: var(--primary);
}

.place {
  position: absolute;
  inset: 0.9rem 0.75rem auto auto;
}

h2 {
  font: 700 1.6rem / 1.3 var(--font-math);
}

h3 {
  padding-right: 1.75rem;
  font-size: 1.15rem;
}

.way button {
  margin-top: auto;
}

.products {
  --side: min(var(--cell), (100vw - 5.5rem) / (var(--size) + 1));
  --height: min(1.9rem, var(--side));
  width: calc((var(--size) + 1) * var(--side));
  height: calc((var(--size) + 1) * (var(--height) + 1px) + 1px);
  margin-inline: auto;
}

table {
  width: 100%;
  margin: 0;
  table-layout: fixed;
  border-collapse: separate;
  border-spacing: 1px;
  font-family: var(--font-math);
  font-size: min(1.05rem, var(--side) * 0.62, var(--side) * 1.5 / var(--longest));
}

table :global(tr) {
  background: none;
}

table :global(th),
table :global(td) {
  height: var(--height);
  padding: 0;
  border: 0;
  border-radius: 3px;
  font-size: inherit;
  line-height: 1;
  text-align: center;
  vertical-align: middle;
  white-space: nowrap;
}

table :global(th) {
  color: var(--muted-foreground);
  font-weight: 400;
}

table :global(td) {
  background: oklch(var(--tint) var(--hue));
  color: oklch(var(--ink) var(--hue));
}

table :global(td.typed) {
  background: oklch(var(--solid) var(--hue));
  color: white;
  font-weight: 700;
}
