.rulebook { --code-color: var(--primary-text); width: min(38rem, 100vw); max-width: none; background: var(--sheet) }
header { display: flex; align-items: center; justify-content: space-between }
h2, h3 { font-family: var(--font-heading) }
h2 { font-size: 1.7rem }
h3 { margin-block: 1.6rem 0.5rem; font-size: 1.2rem }
ul { padding: 0; list-style: none }
.rules li { display: grid; grid-template-columns: 2.1rem 1fr; align-items: baseline; gap: 0.6rem; margin-block: 0.45rem }
.rule-code { padding-inline: 0; text-align: center }
.legend { display: grid; margin-top: 0.4rem; grid-template-columns: repeat(auto-fill, minmax(9rem, 1fr)); gap: 0.5rem }
.legend li { display: flex; align-items: center; gap: 0.5rem; margin: 0 }
