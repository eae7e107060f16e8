@import "stet/look";

@palette { color: #14606e; gray: warm }

/* The colors are those of a sea chart: ink on pale water, with the land in buff. */
:root {
  --font-heading: "Iowan Old Style", Charter, "Palatino Linotype", Georgia, "Liberation Serif", serif;
  --ink: light-dark(#16323f, #d9e8ec);
  --paper: light-dark(#fffdf7, #1b1d1e);
  --chart: light-dark(#edf5f4, #10222a);
  --grid: light-dark(#dceae9, #17303a);
  --land: light-dark(#f6e7b9, #3d3b24);
  --fault: light-dark(#bb2d22, #ff8f80);
  --doubt: light-dark(#a85400, #ffb454);
  --highlighter: light-dark(#ffd77a, #6b4a10);
  --mended: light-dark(#13795b, #5fd6ae);
}

.masthead {
  display: flex;
  flex-wrap: wrap;
  align-items: center;
  gap: 0.25rem 1rem;
  min-height: 3.25rem;
  padding: 0.4rem 1.25rem;
  border-bottom: 1px solid var(--border);
}

.masthead h1 {
  display: flex;
  align-items: center;
  gap: 0.5rem;
  margin: 0;
  color: var(--ink);
  font-size: 1.2rem;
}

.masthead p { margin: 0; color: var(--muted-foreground); }
.toolbar { display: flex; gap: 0.25rem; margin-left: auto; }

.bench { border-bottom: 1px solid var(--border); }
.drawing { display: flex; flex-direction: column; height: 100%; }

/* The top of what's below stays in sight, to show that there's more. */
@media screen and (min-width: 761px) {
  .bench { height: max(100dvh - 6.75rem, 34rem); }
}

@media (max-width: 1240px) {
  .masthead p { display: none; }
}

@media (max-width: 760px) {
  .masthead { padding-inline: 0.75rem; }
  .drawing { border-bottom: 1px solid var(--border); }
}

/* On paper the panes go one above the other, and the controls are left off. */
@media print {
  .page { print-color-adjust: exact; }
  .page .toolbar, .bench button, .bench [role="separator"] { display: none; }

  .bench div:has(.words, .drawing) {
    display: block;
    width: auto !important;
    height: auto;
    overflow: visible;
  }

  .drawing { break-inside: avoid; }

  /* A curve's eleven columns have to fit the paper. */
  .courses.curved :is(th, td) { width: auto; padding-inline: 4px; font-size: 0.75rem; }
}
