@import "stet/look";

@palette { color: #4f86d6 }

:root {
  --font-heading: "Iowan Old Style", "Palatino Linotype", Palatino, Georgia, "Liberation Serif", serif;
  --radius: 10px;
  --night: #0b1830;
  --ink: #14274a;
  --paper: #fbfdff;
  --scrap: #2f5185;
  --frost: #b7cdee;
  --candle: #ffcd6b;
  --berry: #ffb3a7;
  --pine: #9be3c0;
  --veil: rgb(183 205 238 / 0.09);
  --hairline: rgb(183 205 238 / 0.2);
}

body { background: var(--night) }

.page {
  min-height: 100dvh;
  padding: 0 clamp(0.75rem, 3vw, 2.5rem) 1rem;
  color: var(--paper);
  background: radial-gradient(70rem 44rem at 36% 24rem, #1b3a6b, transparent 75%), var(--night);
}

.page > header, main { max-width: 80rem; margin-inline: auto }

.page > header {
  display: grid;
  grid-template-columns: 1fr auto 1fr;
  align-items: center;
  gap: 0.25rem 1rem;
  min-height: 4.25rem;
}

h1, h2 { margin: 0; font-family: var(--font-heading); font-weight: 500; letter-spacing: 0 }
h1 { display: flex; align-items: center; gap: 0.5rem; font-size: 1.45rem; white-space: nowrap }
h1 svg { color: var(--candle) }
h2 { font-size: 1.9rem }

/* src/stillness.css keeps this much room once the notice has gone. */
#unread { margin: 0; color: var(--berry); text-align: center }

/* At the card, src/adjuster.css changes these columns. */
main {
  display: grid;
  grid-template-columns: minmax(0, 1fr) 23rem;
  align-items: center;
  gap: 1rem 3rem;
  min-height: calc(100dvh - 5.25rem);
}

.workbench { display: grid; justify-items: center; gap: 0.5rem }
.panel { display: flex; flex-direction: column; gap: 1rem; min-width: 0 }
.panel p { margin: 0; color: var(--frost) }
.panel hgroup p { margin-top: 0.4rem; font-size: 0.95rem; line-height: 1.5 }

dialog { border: 1px solid var(--hairline); color: var(--paper); background: var(--ink) }
dialog h2 { margin-bottom: 1.25rem; font-size: 1.5rem }
dialog p { color: var(--frost) }

/* Buttons */

button { border-color: var(--hairline); color: var(--paper); background: var(--veil); touch-action: manipulation }
button.ghost { border-color: transparent; background: none }
button:hover:enabled { background: var(--hairline) }
button.primary { border-color: transparent; color: var(--ink); background: var(--candle); font-weight: 600 }
button.primary:hover:enabled { background: #ffdc96 }
button.danger { color: var(--berry) }
button.onward { min-height: 3rem; font-size: 1.05rem }
.buttons { display: flex; flex-wrap: wrap; gap: 0.5rem }
.buttons > * { flex: 1 1 auto }

.history { display: flex; justify-content: end }
nav { display: flex; justify-content: center; gap: 0.25rem }
.step { color: var(--frost); font-size: 1rem }
.step span { width: 1.5rem; border-radius: 50%; background: var(--hairline); font-size: 0.8rem; line-height: 1.5rem }
.step[aria-current="step"] { color: var(--paper) }
.step[aria-current="step"] span { color: var(--ink); background: var(--candle); font-weight: 700 }

/* The paper */

.workbench svg[viewBox^="-"] { display: block; overflow: visible; user-select: none; -webkit-user-select: none }
.tile { fill: var(--scrap); transition: fill 0.25s }
.tile.kept { fill: var(--paper) }
.tile.lit { fill: var(--candle) }

.capital {
  fill: #e3edfc;
  font: 600 19px var(--font-heading);
  text-anchor: middle;
  pointer-events: none;
  transition: fill 0.25s;
}

.capital.inked { fill: var(--ink) }
.fold { stroke: #7fb2f5; stroke-width: 1.1; stroke-dasharray: 4 3; opacity: 0.75; pointer-events: none }

@keyframes appear { from { opacity: 0 } }

@media (max-width: 56rem) {
  .page > header { grid-template-columns: 1fr auto; min-height: 3.25rem; padding-block: 0.5rem }
  nav { grid-area: 2 / 1 / 3 / 3 }
  h1 { font-size: 1.2rem }
  h2 { font-size: 1.5rem }
  main { grid-template-columns: minmax(0, 36rem); place-content: start center; min-height: 0 }
}

@media (prefers-reduced-motion: reduce) {
  * { animation: none !important; transition: none !important }
}

/* A card is printed by itself. */
@media print {
  body:has(#card), .page:has(#card) { min-height: 0; background: white }
  .page:has(#card) :is(header, #unread, .panel) { display: none }
  main:has(#card) { display: block; min-height: 0 }
}
