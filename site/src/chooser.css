.chooser { display: grid; grid-template-columns: auto 1fr 1fr; align-items: center; gap: 0.35rem }

#lace-preview {
  grid-row: span 3;
  width: 7.25rem;
  height: 7.25rem;
  margin-right: 0.25rem;
  border-radius: var(--radius);
  background: var(--veil);
}

#cell-count { grid-column: span 2; color: var(--paper); text-align: center }
button { padding-inline: 0.4rem; font-size: 0.88rem; white-space: nowrap }

/* On a phone, it goes just above the list of words. */
@media (max-width: 56rem) {
  .chooser { order: 1 }
}
