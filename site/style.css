@import "stet/look";

@palette { color: #c8502f; gray: warm }

:root {
  --night: #1d2236;
  --paper: #fbf4e4;
  --gold: #ffd166;
  --past: #e3b778;
  --future: #9cc9f0;
  --font-heading: Georgia, "Liberation Serif", serif;
  --radius: 0.6rem;
}

body { background: var(--night) }

/* The picture is as large as it can be while its controls still fit in the window. */
.page {
  --leaf-width: 23rem;
  max-width: calc(max(100dvh - 13rem, 24rem) * 1.6 + var(--leaf-width) + 3.5rem);
  min-height: 100dvh;
  margin-inline: auto;
  padding: 0.75rem 1.25rem 1rem;
  display: grid;
  align-content: center;
  gap: 0.75rem;
  color: var(--paper);
  background: none;
}

.page > header { display: flex; flex-wrap: wrap; align-items: center; gap: 0.25rem 0.5rem }
.page > header h1 { margin: 0 auto 0 0; font-size: 1.75rem; font-style: italic; font-weight: 400 }

main { display: grid; grid-template-columns: minmax(0, 1fr) var(--leaf-width); gap: 1rem }

.playground { display: grid; gap: 0.75rem; align-content: start }

.stage { position: relative; border-radius: 0.9rem; overflow: hidden; box-shadow: 0 0.5rem 2rem #0007 }
.stage canvas { display: block; width: 100%; height: auto }

/* The leaf of the storybook takes its height from the picture, and scrolls. */
.leaf {
  contain: size;
  overflow-y: auto;
  padding: 1.25rem;
  border-radius: 0.9rem;
  background: var(--paper);
  color: #33282c;
}

@media (max-width: 56rem) {
  .page { max-width: 46rem; align-content: start; padding-inline: 0.6rem }
  .page > header h1 { font-size: 1.3rem }
  main { grid-template-columns: minmax(0, 1fr) }
  .leaf { contain: none }
}
