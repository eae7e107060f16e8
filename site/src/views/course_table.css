.courses { padding: 0.5rem 1.75rem 2.5rem; font-variant-numeric: tabular-nums; }

header {
  display: flex;
  align-items: center;
  justify-content: space-between;
  margin-bottom: 0.6rem;
}

h2 { margin: 0; color: var(--ink); font: 600 1.2rem var(--font-heading); }
p { margin: 0.75rem 0 0; font-size: 0.8125rem; }
button.link { min-width: 1.5rem; }

@media (max-width: 760px) {
  .courses { padding-inline: 1rem; }
}

@media print {
  header button { display: none; }
}
