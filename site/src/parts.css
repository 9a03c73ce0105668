.badge { vertical-align: middle; letter-spacing: normal }
.fault-report { display: flex; gap: 0.6rem; overflow-wrap: anywhere }
.fault-report :global(svg) { flex: none; margin-top: 0.2em; color: var(--copper) }
.ranking { justify-self: start; margin-top: 0.5rem }
