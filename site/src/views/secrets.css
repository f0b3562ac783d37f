.secrets { padding: 0.55rem 0.8rem; border-radius: 0.6rem; font-size: 0.88rem; background: var(--night); color: var(--paper) }
.secrets h3 { margin-bottom: 0.2rem; color: var(--gold) }

ul { margin: 0; padding: 0; list-style: none }
li { display: flex; align-items: center; gap: 0.45rem; margin: 0 }
