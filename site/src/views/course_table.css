.courses { padding: 0.5rem 1.75rem 2.5rem; font-variant-numeric: tabular-nums; }

header {
  display: flex;
  flex-wrap: wrap;
  align-items: center;
  justify-content: space-between;
  gap: 0.25rem 1.25rem;
  margin-bottom: 0.6rem;
}

h2 { margin: 0; color: var(--ink); font: 600 1.2rem var(--font-heading); }
label { margin-left: auto; font-weight: 400; }
p { margin: 0.75rem 0 0; font-size: 0.8125rem; }
button.link { min-width: 1.5rem; }

@media (max-width: 760px) {
  .courses { padding-inline: 1rem; }
  label { order: 1; width: 100%; }
}

@media print {
  header button, header label { display: none; }
}
