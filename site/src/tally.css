.tally {
  display: grid;
  grid-template-columns: repeat(3, 1fr);
  gap: 0;
  margin: 0;
  padding-block: 0.75rem;
  border-block: 1px solid var(--hairline);
  text-align: center;
}

dt, dd { margin: 0; color: var(--frost); font-size: 0.82rem }
dt { font-size: 0.72rem; letter-spacing: 0.12em; text-transform: uppercase }
dt + dd { color: var(--paper); font: 500 2.2rem / 1.15 var(--font-heading) }
#total { color: var(--candle) }

details { padding: 0; border: 0; color: var(--frost); font-size: 0.88rem }
details p + p { padding-top: 0.5rem }

@media (max-width: 56rem) {
  details { order: 3 }
}
