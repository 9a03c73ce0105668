.deciding { font-weight: bold }
.useful { background: var(--primary) }
.wasted { background: var(--waste) }
.par { width: 2px; background: var(--foreground); box-shadow: 0 0 0 1px var(--background) }

.bar {
  position: relative;
  display: flex;
  width: clamp(4rem, 100vw - 62rem, 16rem);
  height: 0.9rem;
  pointer-events: none;
}
.bar .par { position: absolute; inset-block: -0.35rem }

.legend i {
  display: inline-block;
  height: 0.75rem;
  margin-inline: 1rem 0.4rem;
  vertical-align: -1px;
}
.legend i:not(.par) { width: 0.75rem }
