.hints { outline: none }
.hints p { margin-bottom: 0.35rem; padding: 0.4rem 0.65rem; border-radius: 0.5rem; font-size: 0.9rem; line-height: 1.35; background: #e4efe0 }
button { color: #3d6a3a }
