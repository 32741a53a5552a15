<svg xmlns="http://www.w3.org/2000/svg" viewBox="-16 -16 32 32">
  <circle r="16" fill="#14274a"/>
  <g fill="none" stroke="#fbfdff" stroke-width="2" stroke-linecap="round">
    <path id="arms" d="M0-12V12M-3-10L0-7L3-10M-3 10L0 7L3 10"/>
    <use href="#arms" transform="rotate(60)"/>
    <use href="#arms" transform="rotate(120)"/>
  </g>
</svg>
