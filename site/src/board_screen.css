.shelf {
  display: grid;
  grid-template-columns: repeat(auto-fill, minmax(min(100%, 20rem), 1fr));
  gap: 1rem;
  padding: 0 0 1rem;
  list-style: none;
}

.vat-card {
  display: grid;
  grid-template: 1.875rem 1fr / 7.25rem minmax(0, 1fr);
  height: 100%;
  overflow: hidden;
  border: 1px solid var(--border);
  border-radius: var(--radius);
  background: var(--card);
  color: inherit;
  text-decoration: none;
}

.vat-card:hover { border-color: var(--muted-foreground) }
.knit { grid-column: 1 / -1 }
.drawing { padding: 1rem 1.25rem 1.25rem }
.facts { display: grid; gap: 0.35rem; align-content: start; padding: 1rem; padding-inline-start: 0 }
h3 { font: 500 1.2rem var(--font-heading) }
.reminder { padding-block: 0.75rem; border-color: var(--primary-text) }

/* Only the first shelf shows the legend. */
.stack ~ .stack .key { display: none }
