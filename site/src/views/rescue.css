.rescue {
  display: flex;
  flex-wrap: wrap;
  align-items: center;
  gap: 0.5rem;
  padding: 0.5rem 1.25rem;
  border-bottom: 1px solid var(--border);
  background: color-mix(in srgb, var(--doubt) 12%, var(--background));
}

p { flex: 1 1 20rem; margin: 0; }

@media print {
  .rescue { display: none; }
}
