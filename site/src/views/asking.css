.asking { display: flex; flex-direction: column; gap: 0.35rem }
.back { align-self: start; margin-top: auto }

.choices { display: grid; grid-template-columns: repeat(3, 1fr); gap: 0.6rem; margin-block: 0.8rem }
.four { grid-template-columns: repeat(4, 1fr) }

.choice {
  display: grid;
  justify-items: center;
  align-content: center;
  gap: 0.1rem;
  min-height: 7rem;
  padding: 0.6rem 0.4rem;
  border: 1px solid var(--border);
  border-radius: 10px;
  background: color-mix(in srgb, var(--paper) 55%, transparent);
  text-align: center;
  transition: border-color 0.15s, translate 0.15s;
}

.choice:hover { border-color: var(--primary-text); translate: 0 -2px }
.choice[aria-pressed="true"] { border-color: var(--primary-text); box-shadow: inset 0 0 0 1px var(--primary-text) }
.choice > :global(svg) { width: 1.9rem; height: 1.9rem; margin-bottom: 0.3rem; color: var(--primary-text) }
.choice small { color: var(--muted-foreground) }
.choice .roundel { font-size: 1.2rem; margin-bottom: 0.3rem }
.picture { --paint: #7fa08c; margin-bottom: 0.2rem }

.weighbridge, .numbering {
  display: grid;
  grid-template-columns: 9rem 1fr auto;
  align-items: end;
  gap: 0.5rem 1.2rem;
  margin-block: 1.2rem;
}

.numbering { grid-template-columns: 9rem auto 1fr }
:is(.weighbridge, .numbering) label input { height: 3.2rem; font-size: 1.7rem; font-weight: 700 }
.weighbridge button, .numbering button { height: 3.2rem }
:is(.weighbridge, .numbering) button { align-self: end; padding-inline: 1.8rem }
.weighbridge p, .numbering p { grid-column: 1 / -1 }

@media (width < 40rem) {
  .four { grid-template-columns: repeat(2, 1fr) }
  .weighbridge { grid-template-columns: 8rem 1fr }
  .weighbridge button { grid-area: 3 / 1 / auto / -1 }
}
