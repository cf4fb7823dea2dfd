.vehicle { position: relative; flex: none; width: calc(var(--metres) * var(--metre)) }
.vehicle:focus-visible { outline-color: #fff; border-radius: 6px }
.late { filter: drop-shadow(0 0 1px #fff) drop-shadow(0 0 6px #ffd76a) }

.culprit::after {
  content: "";
  position: absolute;
  inset: -2px 1px -3px;
  border: 2px solid var(--stop-red);
  border-radius: 6px;
  background: color-mix(in srgb, var(--stop-red) 14%, transparent);
}

.placards {
  position: absolute;
  inset: auto 0 calc(100% + 3px);
  display: flex;
  flex-wrap: wrap-reverse;
  justify-content: center;
  gap: 2px;
}

.placard {
  display: inline-grid;
  place-items: center;
  flex: none;
  width: var(--placard, 22px);
  height: var(--placard, 22px);
  border-radius: 25%;
  color: #1b1f27;
  box-shadow: 0 0 0 1px #0004;
}

.placard :global(svg) { width: 72%; height: 72% }
.is-explosive { background: #ff9d2e }
.is-flammable { background: #d92f2f; color: #fff }
.is-toxic { background: #fff }
.is-flame { background: #ffd84d }
.is-shifting { background: #c9d6ea }
.is-food { background: #b9e4a1 }
.is-animals { background: #f3cfb3 }
.is-faulty { background: #1b1f27; color: #ff9c8f; border-radius: 50% }
