.scene {
  --sky: 170px;
  --ground: 78px;
  position: relative;
  color: #f3ecdc;
  background:
    linear-gradient(#1c2540, #4b4a78 22%, #cf8574 48%, #f6c98a 68%) top / 100% var(--sky) no-repeat,
    #23262f;
}

.backdrop { position: absolute; inset: 0 0 auto; width: 100%; height: var(--sky) }
.sun { fill: #ffe9b8 }
.far { fill: #5d5878 }
.near { fill: #464863 }
.built { fill: #30334d }
.window { fill: #ffdf85 }
.beam { fill: #ffe9b8; opacity: 0.13 }

/* The track is drawn here, so that it runs on past both ends of the train. */
.viewport {
  position: relative;
  container-type: inline-size;
  overflow: auto hidden;
  height: calc(var(--sky) + var(--ground));
  scrollbar-color: #6a7080 transparent;
  background:
    linear-gradient(#c5cad2, #6c7380) 0 var(--sky) / 100% 4px no-repeat,
    repeating-linear-gradient(90deg, #5b4636 0 12px, #383b45 0 24px) 0 calc(var(--sky) + 4px) / 100% 6px
      no-repeat local;
}

.train {
  --metre: clamp(4.6px, (100cqw - 80px) / var(--span), 7px);
  display: flex;
  align-items: end;
  width: max-content;
  height: var(--sky);
  margin-inline: auto;
  padding-inline: 20px 40px;
}
