hgroup { margin-top: 1rem }
.about { display: grid; grid-template-columns: 2fr 3fr; gap: 1rem }
.hint { align-self: end }
.drawing { min-width: 0 }

.template {
  display: grid;
  grid-template-columns: 100%;
  gap: 0;
  padding: 0;
  overflow: hidden;
  border: 1px solid var(--border);
  border-radius: var(--radius);
}
.template:hover { border-color: var(--primary) }
.template > span { padding: 0.75rem }

.point {
  display: grid;
  flex: 1;
  grid-template-columns: 1fr 9rem 7rem auto;
  gap: 0.5rem;
  align-items: start;
  min-width: 0;
}
.point :is(input, select) { width: 100%; min-width: 0 }

@media (width <= 640px) {
  .about { grid-template-columns: 1fr }
  .point { grid-template-columns: 1fr 6rem auto }
  .name { grid-column: 1 / -1 }
}
