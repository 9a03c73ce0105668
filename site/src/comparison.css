.deciding { font-weight: bold }
.useful { background: var(--primary) }
.wasted { background: var(--waste) }
.par { width: 2px; background: var(--foreground); box-shadow: 0 0 0 1px var(--background) }

.bar {
  position: relative;
  display: flex;
  width: clamp(4rem, 100vw - 62rem, 16rem);
  height: 0.9rem;
  pointer-events: none;
}
.bar .par { position: absolute; inset-block: -0.35rem }

/* Names wrap, so that the window's width alone decides whether the bars fit. */
.row-link { white-space: normal; overflow-wrap: anywhere }

@media (width < 62rem) {
  /* The last heading is the bars', which doesn't get its cells' class. */
  #comparison :global(:is(.with-bars, thead th:last-child)) { display: none }
  #comparison :global(:is(th, td)) { padding-inline-end: 0 }
}

.legend i {
  display: inline-block;
  height: 0.75rem;
  margin-inline: 1rem 0.4rem;
  vertical-align: -1px;
}
.legend i:not(.par) { width: 0.75rem }
