.rescue {
  display: flex;
  flex-wrap: wrap;
  align-items: center;
  gap: 0.5rem;
  border-radius: 0;
}

p { flex: 1 1 20rem; margin: 0; }

@media print {
  .rescue { display: none; }
}
