input { border-color: var(--hairline); background: var(--veil) }

.swatches { display: grid; grid-template-columns: repeat(4, 1fr); gap: 0.25rem }
.swatches button { flex-direction: column; gap: 0.4rem; height: auto; padding: 0.6rem 0 0.4rem; font-size: 0.8rem }
.swatches span { width: 1.9rem; height: 1.9rem; border-radius: 50% }
.swatches [aria-pressed="true"] span { outline: 2px solid var(--candle); outline-offset: 2px }
