.requests {
  display: grid;
  grid-template-columns: repeat(auto-fill, minmax(min(100%, 26rem), 1fr));
  gap: 1rem;
  align-items: start;
}

li a { color: inherit; font-weight: 600 }
h2 { flex: 1 }
