.draft { border-top: 5px solid var(--primary-text) }
h2 { outline: none; scroll-margin: 3rem }

.findings { padding: 0.7rem 0.9rem; border-left: 4px solid var(--stop-red); border-radius: 8px; background: var(--paper) }
.findings ul { margin: 0 0 0.3rem; padding: 0; list-style: none }
.findings p { font-weight: 600 }
.fit { border-color: var(--go-green); color: var(--go-green) }

.reminder { display: flex; flex-wrap: wrap; gap: 0.3rem 1rem; margin: 0 }
