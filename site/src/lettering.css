.pair {
  grid-template-columns: 1fr 2.16fr;
  align-items: end;
  justify-self: center;
  gap: 3%;
  width: min(100%, (100dvh - 9rem) * 1.33);
}

figure { width: 100%; margin: 0 }
figcaption { margin-top: 0.5rem; color: var(--frost); font-size: 0.95rem; text-align: center }
figcaption strong { color: var(--candle) }

#wedge { border-radius: 1rem }
#wedge .tile { fill: var(--paper); cursor: pointer }
#wedge .tile:hover { fill: #fff0cf }
#wedge .tile[aria-selected="true"] { fill: var(--candle) }
.layer { fill: hsl(215 52% calc(83% - var(--layer) * 14%)) }

/* Its room is kept, so that the keys stay still when it appears. */
#lost { min-height: 4rem; color: var(--berry) }

.keys { display: grid; gap: 5px }
.keys div { display: flex; justify-content: center; gap: 4px }

.keys button {
  flex: 0 0 calc(10% - 3.6px);
  min-width: 0;
  height: 2.75rem;
  padding: 0;
  border-radius: 7px;
  font: 600 1.1rem var(--font-heading);
}

.keys .erase { flex-basis: 15% }

/* On a phone, the keys go right under the wedge that they write on. */
@media (max-width: 56rem) {
  .pair { grid-template-columns: 1fr 1.7fr; width: 100% }
  #lost { min-height: 0 }
  hgroup { order: 1 }
}
