.cross-out { border: 1px solid #c4a972; background: var(--paper); color: var(--refused) }
.cross-out:hover { border-color: var(--refused) }
