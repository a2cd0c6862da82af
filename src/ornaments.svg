<defs>
  <g id="plane" stroke="#33302a" stroke-linejoin="round">
    <path d="M-8 17q0-3 8-4q8 1 8 4v2h-16z" fill="#f4c542"/>
    <path d="M0-17q5 1 4.5 10l-3 26h-3l-3-26q-0.5-9 4.5-10z" fill="#c8402f"/>
    <rect x="-25" y="-8" width="50" height="10" rx="4.5" fill="#f4c542"/>
    <path d="M-18-8v10M18-8v10" stroke="#c8402f" stroke-width="2.5"/>
    <ellipse cy="-4" rx="2.8" ry="4.5" fill="#cfeaf7"/>
    <path d="M-7-18h14" stroke-width="1.6" stroke-linecap="round"/>
  </g>
  <path id="goose" d="M0-10q1.6 2 0.8 3.5l0.4 4q4-2.5 6.5-1.5q2.5 2 4.3 6q-5-2.5-10 0l-0.5 3l1 2h-5l1-2l-0.5-3q-5-2.5-10 0q1.8-4 4.3-6q2.5-1 6.5 1.5l0.4-4q-0.8-1.5 0.8-3.5z" fill="#57503f"/>
  <g id="flock">
    <use href="#plane"/>
    <use href="#goose" x="-15" y="36"/>
    <use href="#goose" x="15" y="38"/>
    <use href="#goose" x="-22" y="58"/>
    <use href="#goose" x="23" y="61"/>
    <use href="#goose" x="-30" y="80"/>
    <use href="#goose" x="30" y="83"/>
    <use href="#goose" transform="translate(-35 110) rotate(14) scale(0.75)"/>
  </g>
  <g id="rose">
    <circle r="27" fill="#f7f3d6" stroke="#8f8a6e"/>
    <path d="M0-29l5 24l24 5l-24 5l-5 24l-5-24l-24-5l24-5z" transform="rotate(45)" fill="#8f8a6e"/>
    <path d="M0-38l6 32l32 6l-32 6l-6 32l-6-32l-32-6l32-6z" fill="#fff" stroke="#33302a"/>
    <path d="M0 0v-38l6 32zM0 0h38l-32 6zM0 0v38l-6-32zM0 0h-38l32-6z"/>
    <g text-anchor="middle" font-size="14" font-weight="bold">
      <text y="-43">N</text><text x="47" y="5">E</text><text y="53">S</text><text x="-49" y="5">W</text>
    </g>
    <g text-anchor="middle" font-size="10">
      <text x="31" y="-25">NE</text><text x="31" y="32">SE</text><text x="-31" y="32">SW</text><text x="-31" y="-25">NW</text>
    </g>
  </g>
</defs>
