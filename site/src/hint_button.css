/* What keeps a hint in view once hint_button.stet has scrolled to it. */

:global(#first-ring), :global(#remark) { scroll-margin: 0.5rem }

/* On a short screen, the button's row is far below the hint. So while its answer shows, the button
   stays at the foot of the screen, where hunt.stet's order of buttons puts it left of any first ring. */
button.pinned, button.pinned:hover:enabled {
  position: sticky;
  bottom: 0;
  align-self: end;
  background: var(--ink);

  /* A sticky box can rise only until its top margin meets the top of its row. This margin is taller
     than the page and takes no room, so the button can rise as far as it has to. */
  margin-top: -100rem;
}
