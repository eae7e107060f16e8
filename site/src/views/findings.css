.findings {
  flex: none;
  min-height: 7.5rem;
  max-height: 48%;
  padding: 0.85rem 1.75rem 1.1rem;
  overflow-y: auto;
  border-top: 1px solid var(--border);
  outline: 0;
  background: var(--background);
}

header {
  display: flex;
  flex-wrap: wrap;
  align-items: center;
  justify-content: space-between;
  gap: 0.25rem 1rem;
}

label {
  display: flex;
  align-items: center;
  gap: 0.5rem;
  color: var(--muted-foreground);
  font-weight: 400;
}

select { width: auto; }

h2 {
  display: flex;
  align-items: center;
  gap: 0.5rem;
  margin: 0;
  color: var(--ink);
  font-size: 1.2rem;
}

h2.fault { color: var(--fault); }
h2.mended { color: var(--mended); }

p { margin: 0.25rem 0 0; }

.refusals, .corrections {
  display: grid;
  gap: 0.5rem;
  margin: 0.6rem 0 0;
  padding: 0;
  list-style: none;
}

.offer {
  display: flex;
  align-items: center;
  justify-content: space-between;
  gap: 1rem;
  margin: 0;
  padding: 0.65rem 0.9rem;
  border: 1px solid var(--border);
  border-radius: var(--radius);
  background: var(--paper);
}

.offer.closing { margin-top: 0.6rem; }
.offer button { flex: none; }

h3 {
  display: flex;
  flex-wrap: wrap;
  align-items: center;
  gap: 0 0.5rem;
  margin: 0;
  color: var(--doubt);
  font: 600 0.85rem/1.5 var(--font-sans);
}

small { color: var(--muted-foreground); }

.rewording {
  margin: 0.1rem 0;
  font: 1.1rem/1.5 var(--font-heading);
  font-variant-numeric: lining-nums;
}

del { margin-right: 0.3em; color: var(--fault); }
ins { color: var(--mended); font-weight: 700; text-decoration: none; }

@media (max-width: 760px) {
  .findings { max-height: none; padding-inline: 1rem; }
}

@media print {
  .findings { max-height: none; }
}
