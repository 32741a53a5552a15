.adjuster { gap: 0.6rem }
.adjuster p { font-size: 0.88rem }

/* A long list scrolls by itself. */
.word-box { max-height: 8.2rem; overflow-y: auto }

@media (width >= 78rem) and (aspect-ratio >= 3 / 2) {
  .word-box { max-height: max(8.2rem, 100dvh - 20rem) }
}
