@import "stet/look";
@import "./row_buttons.css";

@palette { color: #2f6b4f; gray: warm }

:root {
  --font-heading: "Iowan Old Style", Charter, Georgia, "Liberation Serif", serif;
  --paper: light-dark(#f5efe2, #1a1917);
  --sheet: light-dark(#fffdf8, #2b2926);
  --border: light-dark(#e4ddcd, #423f3a);
  --go-green: light-dark(#1d7a46, #5fd394);
  --caution-amber: light-dark(#925c00, #f5c63c);
  --stop-red: light-dark(#c22d24, #ff8577);
  --page-width: 76rem;
  --page-margin: max(1rem, (100% - var(--page-width)) / 2 + 1rem);
  --font-size: 15px;
}

html, body { background: var(--paper) }

/* A wagon is painted in the color of the stop that it's going to. */
.to-millbrook { --paint: #e2b04a }
.to-cinder_cross { --paint: #d0674a }
.to-high_tor { --paint: #a78be0 }
.to-saltmarsh { --paint: #45b2c0 }

.masthead {
  display: flex;
  flex-wrap: wrap;
  align-items: center;
  gap: 0.25rem 1.5rem;
  padding: 0.7rem var(--page-margin) 0.3rem;
  color: #f3ecdc;
  background: #1c2540;
}

.masthead h1 { display: flex; align-items: center; gap: 0.6rem; margin: 0 auto 0 0; font-size: 1.45rem }
.masthead h1 svg { color: #f5c63c }
.masthead [role="tab"] { color: #c3c8dc }
.masthead [role="tab"][aria-selected="true"] { color: #fff }
#trains-panel { padding: 0; margin: 0 }

/* The question or the verdict, with the waybill beside it and the details below. */
.desk {
  display: grid;
  grid-template-columns: minmax(0, 1fr) 21rem;
  gap: 1rem;
  max-width: var(--page-width);
  margin-inline: auto;
  padding: 1rem;
}

.full-width { grid-column: 1 / -1 }

.sheet {
  padding: 1.3rem 1.5rem;
  border: 1px solid var(--border);
  border-radius: 14px;
  background: var(--sheet);
  box-shadow: 0 1px 3px #0000000f;
}

.sheet p, .sheet h2, .sheet h3 { margin: 0 }
.sheet h2 { font-family: var(--font-heading); font-size: 1.45rem }
#prompt, .sheet .prompt { font-size: clamp(1.5rem, 3vw, 2rem); line-height: 1.15; outline: none; scroll-margin: 3rem }

.sheet .eyebrow {
  font: 700 0.75rem/1.6 var(--font-sans);
  letter-spacing: 0.09em;
  text-transform: uppercase;
  color: var(--muted-foreground);
}

/* A table takes the color of the sheet that it lies on. */
:is(.sheet, .rulebook) :is(table, thead, tr, th, td, div:has(> table)) {
  --row-background: var(--sheet);
  background: none;
}

.listing { display: grid; grid-template-columns: minmax(0, 1fr); gap: 0.8rem }

.rule-code {
  flex: none;
  padding: 0.05rem 0.4rem;
  border-radius: 5px;
  background: var(--code-color, var(--stop-red));
  color: var(--sheet);
  font-size: 0.8rem;
  font-weight: 700;
}

.roundel {
  display: inline-grid;
  place-items: center;
  flex: none;
  width: 1.8em;
  height: 1.8em;
  border-radius: 50%;
  background: var(--paint);
  color: #14171d;
  font: 700 0.85rem/1 var(--font-sans);
}

@media (width < 58rem) {
  .desk { grid-template-columns: minmax(0, 1fr); padding: 0.7rem }
  .sheet { padding: 1rem }
  .masthead { justify-content: space-between }
  .masthead h1 { width: 100% }
}

@media (prefers-reduced-motion: reduce) {
  *, ::before, ::after { animation: none !important; transition: none !important }
}
