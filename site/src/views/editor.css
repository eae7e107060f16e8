.editor { flex: 1; min-height: 9rem; overflow-y: auto; }
.leaf { position: relative; min-height: 100%; }

/* These two have to wrap at the same places, so nothing below may change a letter's width. */
.underlay, textarea {
  margin: 0;
  padding: 1.1rem 1.75rem;
  border: 0;
  font: 1.125rem/2.15 var(--font-heading);
  font-variant-numeric: lining-nums;
  font-variant-ligatures: none;
  font-kerning: none;
  letter-spacing: normal;
  white-space: pre-wrap;
  overflow-wrap: break-word;
}

.underlay { color: transparent; }

textarea {
  position: absolute;
  inset: 0;
  width: 100%;
  height: 100%;
  max-height: none;
  overflow: hidden;
  border-radius: 0;
  outline: 0;
  background: none;
  box-shadow: none;
  color: var(--foreground);
  field-sizing: fixed;
  resize: none;
}

.editor:focus-within { box-shadow: inset 3px 0 var(--primary); }

mark {
  --color: var(--primary-text);
  position: relative;
  padding: 0.1em 0;
  border-radius: 3px;
  background: color-mix(in srgb, var(--color) 10%, transparent);
  color: inherit;
  text-decoration-color: var(--color);
  text-decoration-skip-ink: none;
  text-decoration-thickness: 1.5px;
  text-underline-offset: 0.2em;
}

mark.current { background: color-mix(in srgb, var(--color) 24%, transparent); }

mark::before {
  content: attr(data-label);
  position: absolute;
  top: -0.85em;
  left: 0;
  color: var(--color);
  font: 700 0.68rem/1 var(--font-sans);
  white-space: nowrap;
}

[data-tone="tie"], [data-tone="incomplete"] { --color: var(--muted-foreground); }
[data-tone="suspect"], [data-tone="likeliest"] { --color: var(--doubt); }
[data-tone="refused"], [data-tone="crossing"] { --color: var(--fault); }

[data-tone="likeliest"], [data-tone="refused"] {
  text-decoration-line: underline;
  text-decoration-style: wavy;
}

[data-tone="suspect"] { text-decoration-line: underline; text-decoration-style: dashed; }

.doubted { padding: 0.1em 0; border-radius: 3px; background: var(--highlighter); }

@media (max-width: 760px) {
  .underlay, textarea { padding: 0.9rem 1rem; font-size: 1rem; }
}

@media print {
  .editor { overflow: visible; }
  .editor:focus-within { box-shadow: none; }
  .underlay { color: inherit; font-size: 11pt; }
  textarea { display: none; }
}
