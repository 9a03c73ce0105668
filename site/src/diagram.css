.diagram {
  overflow-x: auto;
  border: 1px solid var(--border);
  border-radius: var(--radius);
  background: var(--card);
}
ol { display: grid; margin: 0; padding: 0; list-style: none }

.stop { position: relative; display: grid; margin: 0 }
.live { --signal: var(--tone) }
.dead { --signal: var(--silence) }
.scenery { display: flex; align-items: end; justify-content: center }
.caption {
  display: grid;
  align-content: start;
  font-size: 0.85rem;
  line-height: 1.25;
  hyphens: auto;
  overflow-wrap: anywhere;
}
.caption b { font-weight: 600 }
.detail {
  display: flex;
  flex-direction: column;
  align-items: center;
  gap: 0.3rem;
  white-space: nowrap;
}
.reading { color: var(--signal); font-weight: 600 }

.terminal {
  z-index: 2;
  display: grid;
  place-items: center;
  place-self: center;
  width: 1.6rem;
  height: 1.6rem;
  border: 3px solid var(--signal, var(--copper));
  border-radius: 50%;
  background: var(--signal, var(--card));
  color: var(--card);
}
.live .terminal { box-shadow: 0 0 0 4px color-mix(in srgb, var(--tone) 25%, transparent) }

/* A stretch runs from the middle of its own stop to the middle of the next. */
.stretch { position: absolute; z-index: 1; display: grid; place-items: center }
.stretch::before { content: ""; position: absolute; z-index: -1; border: 0 solid var(--copper) }
.broken::before { border-color: var(--fault); border-style: dotted }
.spark { position: absolute; display: grid; color: var(--fault) }
.spark :global(svg) { width: 1.4rem; height: 1.4rem; fill: currentColor }

.tag {
  display: grid;
  place-items: center;
  width: 1.6rem;
  height: 1.6rem;
  min-height: 0;
  padding: 0;
  border: 1px solid var(--border);
  border-radius: 0.35rem;
  background: var(--card);
  font-size: 0.8rem;
  font-weight: 700;
}
button.tag { width: 2rem; height: 2rem; border-color: var(--input); cursor: pointer }
button.tag:hover { border-color: var(--primary); box-shadow: 0 0 0 1px var(--primary) }
.tag[aria-pressed=true] {
  border-color: var(--primary);
  background: var(--primary);
  color: var(--primary-foreground);
}
.stretch.broken .tag { border-color: var(--fault); background: var(--fault); color: var(--card) }

.skyline {
  display: flex;
  align-items: end;
  justify-content: space-between;
  height: 5rem;
  padding-inline: 0.75rem;
  border-bottom: 4px solid var(--grass);
  background: var(--sky);
}
.skyline span { flex: 0 1 3rem; min-width: 0 }

@media (width > 640px) {
  ol {
    grid-auto-flow: column;
    grid-auto-columns: minmax(5.25rem, 1fr);
    grid-template-rows: 7.5rem 3.5rem auto auto;
  }
  .stop {
    grid-row: span 4;
    grid-template-rows: subgrid;
    grid-template-columns: 100%;
    background: linear-gradient(var(--soil) 0 0) 0 7.5rem / 100% 3.5rem no-repeat;
    text-align: center;
  }
  .scenery { border-bottom: 5px solid var(--grass); background: var(--sky) }
  .caption { padding: 0.7rem 0.25rem 0.3rem }
  .detail { padding-bottom: 0.9rem }
  .stretch { top: 7.5rem; left: 50%; width: 100%; height: 3.5rem }
  .stretch::before { width: 100%; border-top-width: 4px }
  .spark { top: -1.9rem }
}

@media (width <= 640px) {
  ol {
    grid-auto-rows: 1fr;
    background: linear-gradient(var(--soil) 0 0) 4.25rem 0 / 3.25rem 100% no-repeat;
  }
  .stop { grid-template-columns: 4.25rem 3.25rem 1fr auto; align-items: center; min-height: 5rem }
  .scenery {
    height: 100%;
    padding-inline: 0.4rem;
    border-bottom: 3px solid var(--grass);
    background: var(--sky);
  }
  .caption, .detail { padding-inline: 0.6rem }
  .stretch { top: 50%; left: 4.25rem; width: 3.25rem; height: 100% }
  .stretch::before { height: 100%; border-left-width: 4px }
  .spark { right: -1rem }
}
