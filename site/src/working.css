.columns { align-items: start }
.clock {
  display: flex;
  align-items: center;
  gap: 0.4rem;
  font-size: 1.5rem;
  font-weight: 650;
  font-variant-numeric: tabular-nums;
}
.cost { min-width: 4rem; text-align: end }
