aside { display: flex; flex-direction: column; justify-content: space-between; gap: 0.3rem }
button { display: flex; align-items: center; gap: 0.9rem; margin-inline: -0.5rem; padding: 0.5rem; width: auto; border-radius: 10px; text-align: left }
button:hover { background: var(--paper) }
button:hover .picture { translate: -3px 0 }
.picture { flex: none; width: 58px; transition: translate 0.2s }
small { display: block; color: var(--muted-foreground) }
