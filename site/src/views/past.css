.chances { display: grid; grid-template-columns: minmax(0, 1fr); gap: 0.4rem; margin: 0; padding: 0; list-style: none }

li { margin: 0; border: 1px solid #e2d3b4; border-radius: 0.6rem; background: #fffdf7 }
li:hover, li.open { border-color: var(--rust) }

.thing { display: flex; align-items: center; justify-content: start; gap: 0.6rem; width: 100%; padding: 0.5rem 0.65rem; font-weight: 600; text-align: start }

.numeral { flex: none; width: 1.5rem; border-radius: 50%; font-size: 0.8rem; line-height: 1.5rem; text-align: center; color: #fff; background: var(--rust) }
.tag { margin-left: auto; padding: 0.1rem 0.5rem; border-radius: 1rem; font-size: 0.75rem; white-space: nowrap; background: var(--gold) }

.clue { padding: 0 0.65rem; font: italic 1rem/1.35 var(--font-heading) }

#choices { display: grid; grid-template-columns: minmax(0, 1fr); gap: 0.6rem; margin: 0.6rem 0.65rem 0.65rem }

/* Scrolling stops at a whole pixel, which could leave a sliver out of sight. */
.thing, #choices { scroll-margin-block: 1px }

.acts { display: flex; flex-wrap: wrap; gap: 0.35rem }
.acts button { flex: 1; gap: 0.3rem; padding-inline: 0.3rem; min-width: fit-content; min-height: 2.5rem; white-space: normal; background: var(--sunlight); border-color: #dcb858 }
.acts button:hover:enabled { background: var(--gold) }

.acts .blocked { position: relative; border: 1px dashed var(--refused); background: #ece7df }

.stamp { position: absolute; inset: -0.45rem -0.2rem auto auto; display: flex; border-radius: 50%; background: #fffdf7; color: var(--refused) }
#still-blocked { display: flex; align-items: center; gap: 0.35rem; font-size: 0.85rem; color: var(--refused) }

.link { justify-self: start; font-size: 0.85rem }
