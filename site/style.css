@import "stet/look";

@palette { color: #4a4fc4; gray: warm }

/* Each element has a hue. These are the lightness and chroma that go with it. */
:root {
  --solid: 0.52 0.13;
  --tint: 0.93 0.055;
  --ink: 0.36 0.08;
  --font-math: "STIX Two Text", Cambria, Charter, "Liberation Serif", "Times New Roman", serif;
  --font-heading: var(--font-math);
}

@media screen and (prefers-color-scheme: dark) {
  :root {
    --solid: 0.54 0.14;
    --tint: 0.29 0.045;
    --ink: 0.87 0.07;
  }
}

header > :is(h2, h3) {
  margin: 0;
}

/* Mathematics, and sentences that have some in them. */
.math {
  font: 1.1rem / 1.4 var(--font-math);
}

/* A small heading inside a panel. */
.caption {
  margin: 0;
  color: var(--muted-foreground);
  font: 600 0.8rem var(--font-sans);
  letter-spacing: 0;
}

/* An element or a product, in the color that it has in the table. It needs a --hue. */
.token {
  padding: 0.2rem 0.55rem;
  border-radius: 0.4rem;
  background: oklch(var(--tint) var(--hue));
  color: oklch(var(--ink) var(--hue));
  font: 1.1rem / 1.3 var(--font-math);
  white-space: nowrap;
}

.token.typed,
.token[aria-pressed="true"] {
  background: oklch(var(--solid) var(--hue));
  color: white;
}

button.token:hover {
  box-shadow: 0 0 0 2px oklch(var(--solid) var(--hue));
}
