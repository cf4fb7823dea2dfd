@import "stet/look";

@palette { color: #2f6b4f; gray: warm }

:root {
  --font-heading: "Iowan Old Style", Charter, Georgia, "Liberation Serif", serif;
  --paper: light-dark(#f5efe2, #191b21);
  --sheet: light-dark(#fffdf8, #22252d);
  --go-green: light-dark(#1d7a46, #5fd394);
  --caution-amber: light-dark(#925c00, #f5c63c);
  --stop-red: light-dark(#c22d24, #ff8577);
  --page-width: 76rem;
}

body { background: var(--paper) }

/* A wagon is painted in the color of the stop that it's going to. */
.to-millbrook { --paint: #e2b04a }
.to-cinder_cross { --paint: #d0674a }
.to-high_tor { --paint: #a78be0 }
.to-saltmarsh { --paint: #45b2c0 }

.masthead {
  display: flex;
  flex-wrap: wrap;
  align-items: center;
  gap: 0.25rem 1.5rem;
  padding: 0.7rem max(1rem, (100% - var(--page-width)) / 2 + 1rem) 0.3rem;
  color: #f3ecdc;
  background: #1c2540;
}

.masthead h1 { display: flex; align-items: center; gap: 0.6rem; margin: 0 auto 0 0; font-size: 1.45rem }
.masthead h1 svg { color: #f5c63c }
.masthead [role="tab"] { color: #c3c8dc }
.masthead [role="tab"][aria-selected="true"] { color: #fff }
#trains-panel { padding: 0; margin: 0 }

@media (prefers-reduced-motion: reduce) {
  *, ::before, ::after { animation: none !important; transition: none !important }
}
