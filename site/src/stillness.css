/* The rules that hold the sheet still, which stillness.stet lists. .word-bar and .finds are drawn by
   hunt.stet, and #sheet by board.stet. */

/* The word bar is above the sheet, so its height mustn't depend on what it says. */
:global(.word-bar) { height: 3.9rem }

/* A scrolled browser holds one thing still. That must be the sheet, and nothing that tracing moves. */
:global(.word-bar), :global(#sheet > *) { overflow-anchor: none }

/* The first word mustn't shorten the page, which would move one that's scrolled to its end. On a
   wider screen, hunt.css gives the list a fixed height. */
@media (max-width: 56rem) {
  :global(.finds) { min-height: 7.5rem }
}

/* This has to be as tall as #unread in style.css. */
.kept-room { margin: 0; visibility: hidden }
