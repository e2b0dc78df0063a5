.board {
  container-type: inline-size;
  width: min(100%, calc((var(--size) + 1) * 4.9rem), max(27rem, 100vh - 20rem));
  margin-inline: auto;
}

table {
  --side: calc(100cqw / (var(--size) + 1));
  --gap: clamp(1px, var(--side) * 0.055, 4px);
  width: 100%;
  table-layout: fixed;
  border-collapse: separate;
  border-spacing: var(--gap);
  font-family: var(--font-math);
  font-size: min(1.7rem, var(--side) * 0.5, var(--side) * 1.3 / var(--longest));
  outline: none;
  user-select: none;
}

tr {
  background: none;
}

th,
td {
  height: calc(var(--side) - var(--gap));
  padding: 0;
  border: 0;
  border-radius: calc(var(--side) * 0.14);
  font-size: inherit;
  line-height: 1;
  text-align: center;
  vertical-align: middle;
  white-space: nowrap;
}

th {
  color: var(--muted-foreground);
  font-weight: 400;
}

th.current {
  background: var(--secondary);
  color: var(--foreground);
  font-weight: 700;
}

.square {
  position: relative;
  box-shadow: inset 0 0 0 1px var(--border);
  background: var(--card);
  cursor: pointer;
}

.square[aria-selected="true"] {
  z-index: 1;
  outline: 3px solid var(--input);
}

table:focus .square[aria-selected="true"] {
  outline-color: var(--foreground);
}

.product,
.unfinished {
  position: absolute;
  inset: 0;
  display: grid;
  place-content: center;
  border-radius: inherit;
}

.unfinished {
  text-decoration: underline dotted;
}

.is-typed .product {
  background: oklch(var(--solid) var(--hue));
  color: white;
  font-weight: 700;
}

.is-deduced .product {
  background: oklch(var(--tint) var(--hue));
  color: oklch(var(--ink) var(--hue));
}

.cited {
  outline: 2px dashed var(--foreground);
}

.blamed .product {
  box-shadow: inset 0 0 0 3px var(--destructive), inset 0 0 0 5px var(--card);
}

@media (prefers-reduced-motion: no-preference) {
  .is-deduced .product {
    animation: appear 200ms calc(var(--wave) * 16ms) backwards;
  }
}

@keyframes appear {
  from {
    opacity: 0;
    scale: 0.6;
  }
}
