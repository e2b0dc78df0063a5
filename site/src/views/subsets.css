.subsets {
  columns: 15rem;
  margin: 0;
  padding: 0;
  list-style: none;
}

li {
  margin: 0;
  padding-block: 0.15rem;
  break-inside: avoid;
}

.scroller {
  overflow-x: auto;
}

.lattice {
  position: relative;
  height: calc(var(--levels) * 3.6rem);
  border-radius: var(--radius);
  background: var(--background);
}

svg {
  width: 100%;
  height: 100%;
}

polyline {
  fill: none;
  stroke: var(--input);
  vector-effect: non-scaling-stroke;
}

polyline.lit {
  stroke: var(--primary-text);
  stroke-width: 2.5;
}

.node {
  position: absolute;
  padding: 0.1rem 0.5rem;
  border: 1px solid var(--input);
  border-radius: 1rem;
  background: var(--card);
  font: 1rem / 1.3 var(--font-math);
  white-space: nowrap;
  transform: translate(-50%, -50%);
}

.node.lit {
  border-color: var(--primary-text);
  background: var(--selected);
}

.node[aria-pressed="true"] {
  background: var(--primary);
  color: var(--primary-foreground);
}

.picker {
  display: flex;
  flex-wrap: wrap;
  gap: 0.3rem;
  align-items: center;
}

.picker .caption {
  margin-right: 0.4rem;
}

.generated {
  padding: 0.4rem 0.8rem;
  border-radius: var(--radius);
  background: var(--selected);
}
