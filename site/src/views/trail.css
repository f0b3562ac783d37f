.link { display: flex; justify-self: start; gap: 0.2rem; min-height: 1.75rem; font-size: 0.85rem }

.trail { display: grid; grid-template-columns: 1fr 1fr; gap: 0.3rem 0.6rem; margin-bottom: 0.3rem; scroll-margin-bottom: 0.6rem }

figure { margin: 0 }
figcaption { margin-top: 0.25rem; font: 0.9rem/1.3 var(--font-heading); color: inherit }
figcaption b { display: block; font: 700 0.75rem/1.5 var(--font-sans); color: #6b5334 }

.news { color: #7a4a00 }
.today { grid-column: 1 / -1; font-size: 0.85rem; font-weight: 700 }
