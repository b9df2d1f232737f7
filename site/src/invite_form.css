.knock-on { display: flex; gap: 0.4em; align-items: center }
