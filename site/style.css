@import "stet/look";

@palette { color: #4a4fc4; gray: warm }

/* Each element has a hue. These are the lightness and chroma that go with it. */
:root {
  --solid: 0.52 0.13;
  --tint: 0.93 0.055;
  --ink: 0.36 0.08;
  --font-math: "STIX Two Text", Cambria, Charter, "Liberation Serif", "Times New Roman", serif;
  --font-heading: var(--font-math);
}

@media screen and (prefers-color-scheme: dark) {
  :root {
    --solid: 0.54 0.14;
    --tint: 0.29 0.045;
    --ink: 0.87 0.07;
  }
}

header > :is(h2, h3) {
  margin: 0;
}
