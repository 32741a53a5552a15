#sheet {
  width: min(100%, max(24rem, (100dvh - 10.25rem) * 540 / 610));
  border-radius: 1rem;
  touch-action: none;
  -webkit-tap-highlight-color: transparent;
}

.tile { cursor: pointer; animation: settle 0.7s 1s backwards }
.tile.loose { fill: #f7cfd0 }
.tile.mirrored { fill: #dccba6 }

.trail {
  fill: none;
  stroke: #ee9d2b;
  stroke-width: 9;
  stroke-linecap: round;
  stroke-linejoin: round;
  pointer-events: none;
}

.cursor { fill: none; stroke-width: 3 }
#sheet:focus-visible { outline: none }
#sheet:focus-visible .cursor { stroke: #ee9d2b }
.hinted { fill: none; stroke: #2fc98a; stroke-width: 3.5; pointer-events: none; animation: appear 0.4s 3 }
.recalled { stroke: #6fb1f7 }
.folds { animation: appear 0.7s 1s backwards }

/* Each leaf starts face down on its neighbor, and flips over the fold between them. */
.leaf { animation: unfold 0.2s calc(var(--turn) * 0.16s - 0.1s) ease-out backwards }

@keyframes unfold {
  0% { opacity: 0; transform: rotate(var(--hinge)) scaleX(-1) rotate(calc(-1 * var(--hinge))) }
  10% { opacity: 1 }
  100% { transform: rotate(var(--hinge)) scaleX(1) rotate(calc(-1 * var(--hinge))) }
}

@keyframes settle { from { fill: var(--frost) } }

/* The paper is pale while it unfolds, so its letters have to be dark. */
#sheet :global(.capital) { animation: settle-letter 0.7s 1s backwards }

@keyframes settle-letter { from { fill: var(--ink) } }
