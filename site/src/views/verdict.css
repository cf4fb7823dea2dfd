.verdict { display: flex; flex-direction: column; gap: 0.45rem; border-top: 5px solid var(--tone) }
.verdict .eyebrow { color: var(--tone) }
.clear { --tone: var(--go-green) }
.caution { --tone: var(--caution-amber); --code-color: var(--caution-amber) }
.stop { --tone: var(--stop-red) }

ol, ul { margin: 0; padding: 0; list-style: none }

.steps { margin-top: 0.4rem; border-top: 1px solid var(--border); counter-reset: step }
.steps li { display: flex; align-items: baseline; gap: 0.6rem; margin: 0; padding-block: 0.5rem; border-bottom: 1px solid var(--border) }
.steps li::before { counter-increment: step; content: counter(step); width: 1rem; flex: none; font-weight: 700; color: var(--tone) }
.minutes { margin-left: auto; color: var(--muted-foreground); white-space: nowrap; font-variant-numeric: tabular-nums }
.total { text-align: right; font-weight: 700 }
.hidden-limit { font-weight: 600 }
.remedy { padding: 0.7rem 0.9rem; border-radius: 8px; background: var(--paper) }

footer { display: flex; flex-wrap: wrap; gap: 0.6rem; margin-top: auto; padding-top: 0.4rem }
