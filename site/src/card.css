#card {
  display: block;
  width: min(100%, max(20rem, (100dvh - 6.5rem) * 5 / 7));
  border-radius: 6px;
  box-shadow: 0 0 0 1px var(--hairline), 0 1.5rem 4rem rgb(0 0 0 / 0.5);
}

.falling {
  transform-box: fill-box;
  transform-origin: center;
  animation: fall 1.1s calc(1s - var(--ring) * 0.1s + var(--drift) * 20ms) ease-in backwards;
}

.trimmed { animation: trim 0.7s calc(1.1s + var(--ring) * 0.08s) backwards }

@keyframes fall {
  from { opacity: 1 }
  to { transform: translate(calc(var(--drift) * 9px), 260px) rotate(calc(var(--drift) * 50deg)) scale(0.4) }
}

@keyframes trim { from { opacity: 1 } }

@media print {
  #card { width: 5in; border-radius: 0; box-shadow: none }
  .falling, .trimmed { visibility: hidden }
}
