.scene {
  --sky: 170px;
  --ground: 78px;
  --stop-red: #ff6a5c;
  position: relative;
  color: #f3ecdc;
  background:
    linear-gradient(#1c2540, #4b4a78 22%, #cf8574 48%, #f6c98a 68%) top / 100% var(--sky) no-repeat,
    #23262f;
}

.backdrop { position: absolute; inset: 0 0 auto; width: 100%; height: var(--sky) }
.sun { fill: #ffe9b8 }
.far { fill: #5d5878 }
.near { fill: #464863 }
.built { fill: #30334d }
.window { fill: #ffdf85 }
.beam { fill: #ffe9b8; opacity: 0.13 }

/* The track is drawn here, so that it runs on past both ends of the train. */
.viewport {
  position: relative;
  container-type: inline-size;
  overflow: auto hidden;
  height: calc(var(--sky) + var(--ground));
  scrollbar-color: #6a7080 transparent;
  background:
    linear-gradient(#c5cad2, #6c7380) 0 var(--sky) / 100% 4px no-repeat,
    repeating-linear-gradient(90deg, #5b4636 0 12px, #383b45 0 24px) 0 calc(var(--sky) + 4px) / 100% 6px
      no-repeat local;
}

.train {
  --metre: clamp(4.6px, (100cqw - 80px) / var(--span), 7px);
  display: flex;
  align-items: end;
  width: max-content;
  height: var(--sky);
  margin-inline: auto;
  padding-inline: 20px 40px;
}

.gap {
  position: relative;
  flex: none;
  width: calc(var(--metres) * var(--metre));
  height: 100%;
  transition: width 0.4s ease-in-out;
}

.newcomers {
  position: absolute;
  bottom: 0;
  left: 50%;
  z-index: 1;
  display: flex;
  align-items: end;
  transform: translateX(-50%);
  animation: set-down 0.65s ease-in-out;
}

@keyframes set-down {
  from { translate: 0 -90px; opacity: 0 }
  40% { translate: 0 -64px; opacity: 1 }
}

.signal {
  position: absolute;
  top: calc(100% + 12px);
  left: 50%;
  display: grid;
  justify-items: center;
  gap: 2px;
  width: 50px;
  padding: 5px 0 3px;
  border-radius: 9px;
  translate: -50% 0;
  color: var(--light, #a4aab8);
  white-space: nowrap;
}

.clear { --light: #5fd394 }
.caution { --light: #f5c63c }
.stop { --light: #ff8577 }
button.signal:hover { background: #ffffff14 }
button.signal[aria-pressed="true"] { background: #ffffff1f; box-shadow: inset 0 0 0 1.5px var(--light) }

.lamp {
  display: grid;
  place-items: center;
  width: 28px;
  height: 28px;
  border-radius: 50%;
  background: #343946;
  font-size: 13px;
  font-weight: 700;
}

/* The lamps come on from the front of the train to the rear, in the order that the gaps are tried. */
button .lamp {
  background: var(--light);
  color: #14171d;
  box-shadow: 0 0 12px color-mix(in srgb, var(--light) 55%, transparent);
  animation: light-up 0.25s calc(var(--order) * 45ms) backwards;
}

.stop .lamp { border-radius: 7px }

@keyframes light-up { from { background: #343946; box-shadow: none } }

.signal small { display: flex; align-items: center; gap: 1px; color: inherit; font-size: 12px; font-weight: 600 }
.signal small :global(svg) { width: 11px; height: 11px; fill: currentColor }

@media (width < 40rem) {
  .scene { --sky: 124px }
}
