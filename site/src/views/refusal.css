.refusal { width: min(42rem, 100vw - 1rem); max-width: none }

.comparison { display: grid; grid-template-columns: 1fr 1fr; gap: 0.8rem }

figure { margin: 0 }
.would-be :global(canvas) { box-shadow: 0 0 0 3px #d9402f }

figcaption { display: grid; margin-top: 0.4rem; font: 1.05rem/1.3 var(--font-heading); color: inherit }
figcaption b { font: 700 0.75rem/1.5 var(--font-sans); letter-spacing: 0.08em; text-transform: uppercase; color: var(--faded-ink) }
.would-be b { color: #b52f20 }
