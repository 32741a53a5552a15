/* The layout of the hunt. stillness.css sets the height of .word-bar, and the least for .finds. */

.word-bar {
  display: flex;
  flex-wrap: wrap;
  align-items: center;
  place-content: center;
  gap: 0 0.75rem;
  width: 100%;
  min-width: 0;
}

.word-bar p { margin: 0 }

#spelled {
  max-width: calc(100% - 10rem);
  overflow: hidden;
  color: var(--candle);
  font: 600 1.7rem / 1.2 var(--font-heading);
  letter-spacing: 0.08em;
  text-overflow: ellipsis;
}

#spelled s { color: var(--berry) }
#remark { flex-basis: 100%; color: var(--frost); line-height: 1.3; text-align: center }
#remark.glad { color: var(--pine) }
#remark.sorry { color: var(--berry) }

.finds { display: grid; align-content: start; gap: 0.6rem; height: clamp(7rem, 100dvh - 38rem, 20rem); overflow-y: auto }

@media (max-width: 56rem) {
  .finds { order: 1; height: auto }
  hgroup { order: 2 }
}
