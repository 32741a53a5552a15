.chooser { display: grid; grid-template-columns: auto 1fr 1fr; align-items: center; gap: 0.35rem }

#lace-preview {
  grid-row: span 3;
  width: 7.25rem;
  height: 7.25rem;
  margin-right: 0.25rem;
  border-radius: var(--radius);
  background: var(--veil);
}

#cell-count { grid-column: span 2; color: var(--paper); text-align: center }
button:where(:not(.ghost)) { padding-inline: 0.4rem; font-size: 0.88rem; white-space: nowrap }

/* On a phone, it goes just above the list of words. */
@media (max-width: 56rem) {
  .chooser { order: 1 }
}

#wholeness { display: flex; align-items: center; gap: 0.5rem; min-height: 1.5rem; color: var(--pine) }
#wholeness.apart { color: var(--berry) }

.words {
  display: flex;
  flex-wrap: wrap;
  align-content: start;
  gap: 0.35rem;
  margin: 0;
  padding: 0;
  list-style: none;
}

li {
  display: flex;
  margin: 0;
  border: 1px solid transparent;
  border-radius: 1.5rem;
  background: var(--veil);
  animation: appear 0.4s;
}

li.aside { border: 1px dashed var(--frost); background: none }
li:hover { background: var(--hairline) }
li label { display: flex; align-items: center; gap: 0.35rem; padding-inline: 0.6rem 0.5rem; cursor: pointer }
li label:last-child { min-height: 1.8rem; padding-right: 0.7rem }
li label:has(:disabled) { cursor: not-allowed }
li input { margin: 0 }
li b { font: 600 0.9rem var(--font-heading); letter-spacing: 0.04em }
li small { color: var(--candle) }
li.aside b { color: var(--frost) }

/* A line parts the eraser from the tick box's label, since only the eraser loses the word. */
li button.ghost {
  width: 1.8rem;
  min-height: 1.8rem;
  padding: 0;
  border-left: 1px solid var(--hairline);
  border-radius: 0 1.5rem 1.5rem 0;
  color: var(--frost);
}

@media (pointer: coarse) {
  .words { column-gap: 0.6rem }
  li button.ghost { width: 2.25rem; min-height: 2.5rem }
  li label:last-child { min-height: 2.5rem }
}

/* There's room for two lines, so that switching a word doesn't move the list under a finger. */
@media (max-width: 24rem) {
  #wholeness { min-height: 3rem }
}
