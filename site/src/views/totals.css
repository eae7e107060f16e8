.totals {
  display: grid;
  grid-template-columns: repeat(3, 1fr);
  gap: 0;
  margin: 0;
  border-bottom: 1px solid var(--border);
}

.totals > div { min-width: 0; min-height: 5.6rem; padding: 0.75rem 1.25rem; }
.totals > div + div { border-left: 1px solid var(--border); }

dt, dd { margin: 0; color: var(--muted-foreground); font-size: 0.8125rem; }

dt + dd {
  color: var(--ink);
  font: 600 1.5rem/1.3 var(--font-heading);
  font-variant-numeric: lining-nums tabular-nums;
  overflow-wrap: anywhere;
}

.fault dt + dd { color: var(--fault); }
dt + dd.absent { color: var(--muted-foreground); font-style: italic; font-weight: 400; }

@media (max-width: 760px) {
  .totals > div { min-height: 0; padding: 0.6rem 0.7rem; }
  dt, dd { font-size: 0.72rem; }
  dt + dd { font-size: 1.1rem; }
}
