/* The height is fixed so that the sheet never moves under a finger. */
.word-bar {
  display: flex;
  flex-wrap: wrap;
  align-items: center;
  place-content: center;
  gap: 0 0.75rem;
  width: 100%;
  min-width: 0;
  height: 3.9rem;
}

.word-bar p { margin: 0 }

#spelled {
  max-width: calc(100% - 10rem);
  overflow: hidden;
  color: var(--candle);
  font: 600 1.7rem / 1.2 var(--font-heading);
  letter-spacing: 0.08em;
  text-overflow: ellipsis;
}

#spelled s { color: var(--berry) }
#remark { flex-basis: 100%; color: var(--frost); line-height: 1.3; text-align: center; scroll-margin: 0.5rem }
#remark.glad { color: var(--pine) }
#remark.sorry { color: var(--berry) }

/* While its answer shows, "Hint" stays at the foot of the screen, to the left of any first ring.
   The margin takes no room, and lets it rise out of its row. */
.buttons > button.hinting, .buttons > button.hinting:hover {
  position: sticky;
  bottom: 0;
  align-self: end;
  margin-top: -100rem;
  background: var(--ink);
}

.finds { display: grid; align-content: start; gap: 0.6rem; height: clamp(7rem, 100dvh - 38rem, 20rem); overflow-y: auto }

@media (max-width: 56rem) {
  /* The first word mustn't shorten the page, which would move one that's scrolled to its end. */
  .finds { order: 1; height: auto; min-height: 7.5rem }
  hgroup { order: 2 }
}
