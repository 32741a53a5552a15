/* The controls beside the card, and the layout of the whole last stage around them. */

.adjuster { gap: 0.6rem }
.adjuster p { font-size: 0.88rem }

/* A long list scrolls by itself. */
.word-box { max-height: 8.2rem; overflow-y: auto }

/* The card stays in view beside its controls, even on a phone that's held sideways. */
@media screen and (width > 56rem), screen and (width >= 34rem) and (height <= 34rem) {
  :global(main):has(.adjuster) { grid-template-columns: minmax(0, 1fr) min(23rem, 50%); column-gap: 3vw }
  :global(main):has(.adjuster) :global(.workbench) { grid-row: span 2; align-self: start; position: sticky; top: 0.5rem }
}

/* The words get a column of their own where that leaves the card its full size. */
@media screen and (width >= 78rem) and (aspect-ratio >= 3 / 2) {
  :global(main):has(.adjuster) {
    grid-template-columns: 17rem minmax(0, 1fr) 23rem;
    column-gap: 2rem;
    max-width: max(80rem, 40rem + 72dvh);
  }

  :global(main):has(.adjuster) :global(.workbench) { grid-row: auto; align-self: center; position: static }
  .adjuster { order: -1 }
}

@media (width >= 78rem) and (aspect-ratio >= 3 / 2) {
  .word-box { max-height: max(8.2rem, 100dvh - 20rem) }
}
