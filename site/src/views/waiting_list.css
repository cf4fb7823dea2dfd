h2 { outline: none; scroll-margin: 3rem }

.offer { display: flex; flex-wrap: wrap; align-items: center; gap: 0.6rem 1rem; padding: 0.7rem 0.9rem; border-left: 4px solid var(--caution-amber); border-radius: 8px; background: var(--paper) }
.offer > div { flex: 1 1 14rem }
.offer button { border: 1px solid var(--border); background: var(--sheet) }
