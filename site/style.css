@import "stet/look";
@import "./layouts.css";
@import "./notices.css";

@palette { color: #c8502f; gray: warm }

:root {
  --night: #1d2236;
  --paper: #fbf4e4;
  --ink: #33282c;
  --faded-ink: #7d6546;
  --rust: #a03d20;
  --refused: #a52a1c;
  --sunlight: #ffe9a8;
  --gold: #ffd166;
  --past: #e3b778;
  --future: #9cc9f0;
  --font-heading: Georgia, "Liberation Serif", serif;
  --radius: 0.6rem;
}

body { background: var(--night) }

.page { color: var(--paper); background: none }
.page > header h1 { margin: 0 auto 0 0; font-style: italic; font-weight: 400 }
.page > header button { color: var(--paper); background: none }
.page > header button:hover { background: #ffffff1a }
.score { margin: 0 0.5rem; color: var(--gold) }
.secrets-switch { display: flex; align-items: center; gap: 0.45rem; min-height: 2rem; margin: 0 0.5rem; cursor: pointer }

.leaf {
  display: flex;
  flex-direction: column;
  gap: 0.7rem;
  overflow-y: auto;
  padding: 1.25rem;
  border-radius: 0.9rem;
  background: var(--paper);
  color: var(--ink);
}

.leaf > * { flex: none; animation: appear 0.35s }
.leaf :is(h2, h3, p) { margin-block: 0 }
.leaf h2, dialog h2 { font: italic 400 1.75rem/1.15 var(--font-heading) }

h3 { font-size: 0.75rem; font-weight: 700; letter-spacing: 0.08em; text-transform: uppercase; color: var(--faded-ink) }

.prose { font: 1.05rem/1.42 var(--font-heading) }
.rushing { font-style: italic; color: var(--faded-ink) }
.rule { padding: 0.7rem 0.9rem; border-radius: 0.6rem; background: var(--sunlight); font: 1.05rem/1.42 var(--font-heading) }
.close-up { display: block; width: 100%; height: auto; border-radius: 0.6rem }
.facts { margin: 0.3rem 0 0; padding-left: 1.2rem; font-size: 0.9rem }
.leaf .next { margin-top: auto; font-size: 0.9rem; font-weight: 700; color: var(--rust) }
.leaf h3 + .next { margin-top: 0 }

@keyframes appear { from { opacity: 0 } }

@media (prefers-reduced-motion: reduce) {
  .leaf > * { animation: none }
}

dialog.light { background: var(--paper); color: var(--ink) }
dialog.light > * + * { margin-top: 0.9rem }

/* The focus starts on a dialog's heading, so that a tall one opens at its top. */
dialog h2 { outline: none }
