@import "stet/look";
@import "./notices.css";

@palette { color: #c8502f; gray: warm }

:root {
  --night: #1d2236;
  --paper: #fbf4e4;
  --ink: #33282c;
  --faded-ink: #7d6546;
  --rust: #a03d20;
  --refused: #a52a1c;
  --sunlight: #ffe9a8;
  --gold: #ffd166;
  --past: #e3b778;
  --future: #9cc9f0;
  --font-heading: Georgia, "Liberation Serif", serif;
  --radius: 0.6rem;
}

body { background: var(--night) }

/* The picture is as large as it can be while its controls still fit in the window. */
.page {
  --leaf-width: 23rem;
  max-width: calc(max(100dvh - 13rem, 24rem) * 1.6 + var(--leaf-width) + 3.5rem);
  min-height: 100dvh;
  margin-inline: auto;
  padding: 0.75rem 1.25rem 1rem;
  display: grid;
  align-content: center;
  gap: 0.75rem;
  color: var(--paper);
  background: none;
}

.page > header { display: flex; flex-wrap: wrap; align-items: center; gap: 0.25rem 0.5rem }
.page > header h1 { margin: 0 auto 0 0; font-size: 1.75rem; font-style: italic; font-weight: 400 }
.page > header button { color: var(--paper); background: none }
.page > header button:hover { background: #ffffff1a }
.score { margin: 0 0.5rem; color: var(--gold) }
.secrets-switch { display: flex; align-items: center; gap: 0.45rem; min-height: 2rem; margin: 0 0.5rem; cursor: pointer }

main { display: grid; grid-template-columns: minmax(0, 1fr) var(--leaf-width); gap: 1rem }

/* The picture, the ruler and the buttons take their width from this, and can't widen it. */
.playground { container-type: inline-size; display: grid; grid-template-columns: minmax(0, 1fr); gap: 0.75rem; align-content: start }

/* The leaf of the storybook takes its height from the picture, and scrolls. */
.leaf {
  contain: size;
  display: flex;
  flex-direction: column;
  gap: 0.7rem;
  overflow-y: auto;
  padding: 1.25rem;
  border-radius: 0.9rem;
  background: var(--paper);
  color: var(--ink);
}

.leaf > * { flex: none; animation: appear 0.35s }
.leaf :is(h2, h3, p) { margin-block: 0 }
.leaf h2, dialog h2 { font: italic 400 1.75rem/1.15 var(--font-heading) }

h3 { font-size: 0.75rem; font-weight: 700; letter-spacing: 0.08em; text-transform: uppercase; color: var(--faded-ink) }

.prose { font: 1.05rem/1.42 var(--font-heading) }
.rushing { font-style: italic; color: var(--faded-ink) }
.rule { padding: 0.7rem 0.9rem; border-radius: 0.6rem; background: var(--sunlight); font: 1.05rem/1.42 var(--font-heading) }
.close-up { display: block; width: 100%; height: auto; border-radius: 0.6rem }
.facts { margin: 0.3rem 0 0; padding-left: 1.2rem; font-size: 0.9rem }
.leaf .next { margin-top: auto; font-size: 0.9rem; font-weight: 700; color: var(--rust) }
.leaf h3 + .next { margin-top: 0 }

@keyframes appear { from { opacity: 0 } }

@media (prefers-reduced-motion: reduce) {
  .leaf > * { animation: none }
}

@media (max-width: 56rem) {
  .page { max-width: 46rem; align-content: start; padding-inline: 0.6rem }
  .page > header h1 { font-size: 1.3rem }
  main { grid-template-columns: minmax(0, 1fr) }
  .leaf { contain: none }
}

@media (max-width: 36rem) {
  .page { gap: 0.5rem; padding-top: 0.4rem }
}

@media (max-width: 36rem), (min-width: 40rem) and (max-height: 22rem) {
  .page > header { display: grid; grid-template-columns: 1fr auto auto; gap: 0 0.25rem }
  .score { grid-area: 2 / 1; margin: 0 }
  .secrets-switch { grid-area: 2 / 2 / auto / span 2; justify-self: end }
}

/* On a phone that's on its side, the leaf stays beside the picture, and nothing else scrolls. */
@media (min-width: 40rem) and (max-height: 32rem) {
  .page { max-width: none; align-content: center; gap: 0.25rem; padding: 0.25rem 0.6rem 0.5rem }
  .page > header h1 { font-size: 1.3rem }
  main { grid-template-columns: min((100dvh - 8rem) * 1.6, 62%) minmax(0, 1fr); gap: 0.6rem }
  .playground { gap: 0.35rem }
  .leaf { contain: size; gap: 0.5rem; padding: 0.8rem }
  .leaf h2 { font-size: 1.4rem }
}

/* On a shorter one the header goes over the leaf, or the picture would be too small for its pins. */
@media (min-width: 40rem) and (max-height: 22rem) {
  .page { grid-template: auto 1fr / min((100dvh - 5rem) * 1.6, 100% - 19rem) minmax(0, 1fr); column-gap: 0.6rem; padding-bottom: 0.25rem }
  .page > header { grid-area: 1 / 2 }
  .page > header h1 { font-size: 1.1rem }
  main { display: contents }
  .playground { grid-area: 1 / 1 / span 2; align-content: center; gap: 0.25rem }
}

dialog.light { background: var(--paper); color: var(--ink) }
dialog.light > * + * { margin-top: 0.9rem }

/* The focus starts on a dialog's heading, so that a tall one opens at its top. */
dialog h2 { outline: none }
