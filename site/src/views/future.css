.outlook { padding: 0.8rem 0.9rem; border-radius: 0.6rem; background: #e3e1e4; color: #33303f }
.outlook.rescued { background: var(--sunlight); color: #44300a }

.outlook h3 {
  display: flex;
  align-items: center;
  gap: 0.5rem;
  margin: 0 0 0.3rem;
  font: 700 1.2rem var(--font-heading);
  letter-spacing: 0;
  text-transform: none;
  color: inherit;
}

.outlook p { font-family: var(--font-heading); font-size: 1.02rem; line-height: 1.4 }

.freed { padding: 0.6rem 0.9rem; border-radius: 0.6rem; background: #dcecd6 }
.freed h3 { color: #35622f }
.freed div { display: flex; align-items: center; justify-content: space-between; gap: 0.6rem; margin-top: 0.3rem }
.freed p { font: 1.02rem/1.3 var(--font-heading) }
.freed :global(button) { flex: none }
