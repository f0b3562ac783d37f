.notebook { width: min(46rem, 100vw - 1rem); max-width: none }

h3, p { margin-bottom: 0 }

.swing { display: grid; grid-template-columns: minmax(0, 2fr) minmax(0, 1fr); gap: 0.4rem }
.swing h3 { margin-top: 0; font-size: 0.68rem }
.swing p { margin-top: 0; font: 1rem/1.3 var(--font-heading) }

.cause, .effect { padding: 0.4rem 0.7rem; border-radius: 0.5rem; background: #f1e5ca }
.effect { background: #e3e1e4 }
.effect.rescued { background: var(--sunlight) }

.standing { display: grid; grid-template-columns: minmax(0, 1fr) auto; column-gap: 0.5rem }
.standing > p, .standing > :global(.trail) { grid-column: 1 / -1 }
.standing > :global(.cross-out) { grid-area: 2 / 2 / span 2; align-self: end; margin-block: 0.2rem }
.standing + .standing { margin-top: 0.4rem; padding-top: 0.4rem; border-top: 1px solid #dcc9a0 }

h4 { margin: 0.5rem 0 0; font-size: 0.68rem; letter-spacing: 0.08em; text-transform: uppercase; color: var(--refused) }
.kept { margin-top: 0.25rem; padding: 0.35rem 0.55rem; border: 1px dashed #c4a972; border-radius: 0.4rem; background: var(--paper) }

.note { font-size: 0.85rem; line-height: 1.35 }
.note ul { margin: 0; padding-left: 1.1rem }
.note li { margin: 0 }
.keeps b { color: #2c5585 }
.blocked b { color: var(--refused) }
.needed b, .free b { color: #35622f }
.idle b { font-weight: 400; font-style: italic; color: #6b5334 }

.surprises { margin: 0.3rem 0 0; padding-left: 1.2rem; font-size: 0.9rem }
