ol { display: grid; gap: 0.25rem; margin-bottom: 0; padding: 0; list-style: none }
li {
  display: grid;
  grid-template-columns: 12rem 1fr 16rem;
  gap: 0.75rem 1.25rem;
  align-items: center;
  margin: 0;
  padding: 0.5rem 0.75rem;
  border-radius: var(--radius);
}
.wasted { background: color-mix(in srgb, var(--waste) 18%, transparent) }
.words { display: grid; overflow-wrap: anywhere }
b { font-weight: 600 }
.loss {
  display: flex;
  flex-wrap: wrap;
  grid-column: 1 / -1;
  gap: 0.25rem 0.5rem;
  align-items: baseline;
  margin-top: -0.4rem;
  overflow-wrap: anywhere;
}

.strip { display: grid; grid-auto-flow: column; grid-auto-columns: minmax(0, 1fr); gap: 4px }
.cell {
  position: relative;
  display: grid;
  place-items: center;
  height: 1.75rem;
  border-radius: 4px;
  box-shadow: inset 0 0 0 1px var(--border);
  color: var(--muted-foreground);
  font-size: 0.8rem;
}
.left {
  background: var(--primary);
  box-shadow: none;
  color: var(--primary-foreground);
  font-weight: 700;
}
.cut {
  background: repeating-linear-gradient(135deg, color-mix(in srgb, var(--primary-text) 24%, transparent) 0 4px, transparent 4px 8px);
  color: var(--foreground);
}

/* The tested point is in the gap after its stretch. */
.probe {
  position: absolute;
  inset: -4px -4px -4px auto;
  z-index: 1;
  width: 4px;
  border-radius: 2px;
  background: var(--silence);
}
.probe::before {
  content: "";
  position: absolute;
  top: -6px;
  left: -4px;
  width: 12px;
  height: 12px;
  border-radius: 50%;
  background: inherit;
}
.probe.live { background: var(--tone) }

.legend { display: flex; align-items: center; gap: 0.4rem }
.legend .cell { width: 1.25rem; height: 0.9rem }
.legend .cut { margin-inline-start: 0.75rem }

@media (width <= 860px) {
  li { grid-template-columns: 1fr 1fr }
  .strip { grid-area: 2 / 1 / auto / -1 }
  .strip + .words { text-align: end }
}
