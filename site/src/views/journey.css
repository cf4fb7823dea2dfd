.route { margin-top: 1rem }
.halt { display: flex; align-items: center; gap: 0.7rem }
.halt .roundel { width: 28px; height: 28px }
.halt:first-child .roundel { background: none; border: 6px solid var(--go-green) }

.leg { margin-left: 12px; padding: 0.7rem 0 0.9rem 1.6rem; border-left: 4px solid var(--go-green) }
.leg.broken { border-left: 4px dashed var(--stop-red) }

header { display: flex; flex-wrap: wrap; align-items: start; justify-content: space-between; gap: 0.4rem 1rem }
h3 { font: italic 1.1rem var(--font-heading); color: var(--muted-foreground) }
dl { display: grid; grid-template-columns: repeat(3, minmax(0, 11.5rem)); gap: 1.2rem; margin: 0 }

.gauge {
  --bar: var(--go-green);
  display: flex;
  flex-wrap: wrap;
  justify-content: space-between;
  column-gap: 0.4rem;
  padding-bottom: 11px;
  font-size: 0.82rem;
  background:
    linear-gradient(var(--foreground) 0 0) var(--limit) bottom / 2px 10px no-repeat,
    linear-gradient(90deg, var(--bar) var(--filled), var(--border) 0) 0 calc(100% - 3px) / 100% 4px no-repeat;
}

.gauge dt { color: var(--muted-foreground); font-size: inherit }
.gauge dd { margin: 0; font-size: inherit; font-weight: 600; font-variant-numeric: tabular-nums }
.over { --bar: var(--stop-red); color: var(--stop-red) }

.viewport { container-type: inline-size; overflow: auto hidden }

.track {
  --metre: clamp(4px, (100cqw - 20px) / var(--span), 5.2px);
  --placard: 19px;
  display: flex;
  align-items: end;
  width: max-content;
  min-width: 100%;
  margin-block: 28px 4px;
  padding-inline: 6px;
  border-bottom: 3px solid #8b919c;
}

/* The trains run from right to left, so the climb rises to the left. */
.leg-high_tor .track { margin-block: 40px 14px; rotate: 1.2deg }
.leg-saltmarsh .track { margin-block: 30px 16px; rotate: -1.4deg }

.fault { display: flex; align-items: baseline; gap: 0.6rem; padding-top: 0.4rem; color: var(--stop-red) }

@media (width < 40rem) {
  .leg { padding-left: 0.8rem }
  dl { grid-template-columns: repeat(3, minmax(0, 1fr)); width: 100%; gap: 0.6rem }
  .gauge { flex-direction: column; justify-content: start; font-size: 0.72rem }

  /* A phone shows the whole train in rows, so that no wagon at fault is out of sight. */
  .leg .track { --metre: 3.9px; flex-wrap: wrap; row-gap: 28px; width: auto; margin-block: 28px 4px; border: 0; rotate: none }
  .track > :global(*) { border-bottom: 2px solid #8b919c }
}
