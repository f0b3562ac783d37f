/* layouts.css makes these smaller on a phone. */
.controls { display: grid; grid-template-columns: repeat(4, 1fr); gap: 0.5rem }
.controls button { min-height: 2.9rem; padding-inline: 0.2rem; font-size: 1rem; white-space: normal }
.controls button:not(.primary) { background: #2b3250; border-color: #454e75; color: var(--paper) }
.controls button:not(.primary):hover:enabled { background: #394268 }
.controls .primary { background: var(--gold); border-color: var(--gold); color: #3a2a0c }
.controls .primary:hover:enabled { background: #ffdf94 }

/* Beside the leaf, there may be no room for four equal buttons. */
@container (width <= 36rem) {
  .controls { grid-template-columns: repeat(4, auto); gap: 0.25rem }
  .controls button { font-size: 0.9rem }
}

.ruler { display: grid; grid-template-columns: repeat(6, 1fr) 1.3fr repeat(6, 1fr); gap: 0.2rem }

.mark {
  position: relative;
  padding: 0.55rem 0;
  border-radius: 0.5rem;
  font-size: 0.85rem;
  text-align: center;
  white-space: nowrap;
  color: var(--tone, var(--paper));
  background: #ffffff0d;
}

.mark.past { --tone: var(--past) }
.mark.future { --tone: var(--future) }
.mark:hover:enabled { background: #ffffff26 }
.mark:disabled { opacity: 0.4 }
.mark.mirror { box-shadow: inset 0 0 0 2px var(--tone) }
.mark[aria-current="time"]:is(:enabled, :disabled) { background: var(--tone, var(--paper)); color: var(--night); font-weight: 700 }

.mark:is(.troubled, .rescued)::after {
  position: absolute;
  inset: -0.45rem -0.1rem auto auto;
  width: 1.05rem;
  border-radius: 50%;
  font: 700 0.7rem/1.05rem var(--font-sans);
}

.mark.troubled::after { content: "!"; background: #d9402f; color: #fff }
.mark.rescued::after { content: "✓"; background: var(--gold); color: var(--night) }
