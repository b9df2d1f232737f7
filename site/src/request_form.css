form { max-width: none }
.fields { max-width: 40rem }
.choices { display: grid; grid-template-columns: repeat(auto-fill, minmax(15rem, 1fr)); gap: 0.75rem }

.choice {
  display: grid;
  grid-template-columns: 4.5rem 1fr;
  overflow: hidden;
  border: 1px solid var(--border);
  border-radius: var(--radius);
  background: var(--card);
}

.choice > div { display: grid; gap: 0.25rem; padding: 0.75rem }
.choice:has(:checked) { border-color: var(--foreground) }
.choice.favorite { outline: 2px solid var(--foreground) }
