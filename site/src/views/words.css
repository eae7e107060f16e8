.words { display: flex; flex-direction: column; height: 100%; background: var(--paper); }
header { display: flex; align-items: center; gap: 0.25rem; padding: 0.9rem 1.25rem 0; }

input {
  flex: 1;
  min-width: 0;
  padding-inline: 0.45rem;
  border-color: transparent;
  background: none;
  box-shadow: none;
  color: var(--ink);
  font: 600 1.4rem var(--font-heading);
}

input:hover { border-color: var(--border); }

@media (max-width: 760px) {
  header { padding-inline: 0.5rem; }
}
