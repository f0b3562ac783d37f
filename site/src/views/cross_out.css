.cross-out { border: 1px solid #c4a972; background: var(--paper); color: #a52a1c }
.cross-out:hover { border-color: #a52a1c }
