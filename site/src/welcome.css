.welcome {
  display: grid;
  grid-template-columns: repeat(auto-fit, minmax(min(100%, 22rem), 1fr));
  gap: 2rem 4rem;
  align-content: center;
  align-items: center;
  max-width: 64rem;
  min-height: 100dvh;
  margin-inline: auto;
  padding: 2rem 1.25rem;
}

h1 { font-size: clamp(2rem, 5vw, 3rem) }
circle { opacity: 0.78 }
.lead { font-size: 1.2rem }
ol { display: grid; gap: 0.5rem; padding-inline-start: 1.25rem; color: var(--muted-foreground) }
