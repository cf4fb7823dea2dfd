.gap-list { display: grid; grid-template-columns: minmax(0, 1fr); gap: 0.8rem }
.gap-list :global(td) { white-space: normal }
.link { white-space: nowrap }
.outcome { display: flex; align-items: baseline; gap: 0.5rem }
.permitted { color: var(--go-green); font-weight: 600 }
