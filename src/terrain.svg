<defs>
  <g id="pine" stroke="#173d2a" stroke-width="0.8" stroke-linejoin="round">
    <path d="M-1.3 0v-5h2.6v5z" fill="#6b4a2b"/>
    <path d="M0-27l5.5 9h-2.5l5 7h-3l5 7h-20l5-7h-3l5-7h-2.5z" fill="#2e6b47"/>
  </g>
  <g id="oak" stroke="#3f5e1f" stroke-width="0.8" stroke-linejoin="round">
    <path d="M-2.5 0l1-9h3l1 9z" fill="#7a5230" stroke="#4d331c"/>
    <path d="M-6-7a5 5 0 0 1-2-9.5a5.5 5.5 0 0 1 7-5.5a5.5 5.5 0 0 1 9 5.5a5 5 0 0 1-2 9.5z" fill="#8fbf4d"/>
  </g>
  <g id="cottage" stroke="#4a3426" stroke-width="0.8" stroke-linejoin="round">
    <path d="M-6 0v-8h12v8z" fill="#fffaf0"/>
    <path d="M-8-8l8-7l8 7z" fill="#c2573a"/>
    <path d="M-1 0v-4h2v4z" fill="#4a3426"/>
  </g>
  <path id="water" d="M5 27c-1-11 8-20 19-19c7 1 10-3 18-1c10 3 15 13 13 23c-2 10-10 16-20 15c-6-1-9 2-16 0c-9-2-13-9-14-18z" fill="#93cbe8" stroke="#3b7ea8"/>
  <path id="tuft" d="M-1.5 0l-2-3M0 0v-4.5M1.5 0l2-3" fill="none" stroke="#b1ac6c" stroke-linecap="round"/>

  <g id="fields">
    <use href="#tuft" x="17" y="20"/>
    <use href="#tuft" x="43" y="30"/>
    <use href="#tuft" x="24" y="46"/>
  </g>
  <g id="pine_wood">
    <use href="#pine" x="30" y="33"/>
    <use href="#pine" x="16" y="44"/>
    <use href="#pine" x="44" y="46"/>
  </g>
  <g id="oak_wood">
    <use href="#oak" x="30" y="30"/>
    <use href="#oak" x="16" y="44"/>
    <use href="#oak" x="43" y="46"/>
  </g>
  <g id="island_lake">
    <use href="#water"/>
    <path d="M18 28c0-6 6-10 12-9s13 1 13 7s-7 9-13 8s-12 0-12-6z" fill="#f0dfa6" stroke="#7d6b38" stroke-width="0.8"/>
    <path d="M22 28c1-5 4-8 7-7s8 0 10 6c-4 4-12 4-17 1z" fill="#5d9442"/>
    <path d="M11 20q2-2 4 0t4 0M35 39q2-2 4 0t4 0" fill="none" stroke="#fff"/>
  </g>
  <g id="boat_lake">
    <use href="#water"/>
    <path d="M29 11v20h-10zM31 14v17h9z" fill="#fff" stroke="#2c3e50" stroke-width="0.8" stroke-linejoin="round"/>
    <path d="M18 33h24l-5 6h-14z" fill="#7a3b22"/>
    <path d="M9 25q2-2 4 0t4 0M42 20q2-2 4 0t4 0" fill="none" stroke="#fff"/>
  </g>
  <g id="church_village">
    <g stroke="#4a3426" stroke-width="0.8" stroke-linejoin="round">
      <path d="M24 45v-22h12v22z" fill="#d9d4c8"/>
      <path d="M23 23l7-13l7 13z" fill="#5b6470"/>
      <path d="M30 10v-7M27.5 5.5h5" stroke-width="1.3"/>
      <path d="M28 45v-6a2 2 0 0 1 4 0v6z" fill="#4a3426"/>
      <circle cx="30" cy="29" r="2.3" fill="#fff"/>
    </g>
    <use href="#cottage" x="13" y="45"/>
    <use href="#cottage" x="47" y="43"/>
  </g>
  <g id="windmill_village">
    <g stroke="#4a3426" stroke-width="0.8" stroke-linejoin="round">
      <path d="M23 45l3-25q4-6 8 0l3 25z" fill="#8a6a4d"/>
      <path d="M28 45v-6h4v6z" fill="#4a3426"/>
      <path d="M0 0h16v5h-12v-5M0 0v16h-5v-12h5M0 0h-16v-5h12v5M0 0v-16h5v12h-5" transform="translate(30 19) rotate(40)" fill="#fff"/>
    </g>
    <use href="#cottage" x="12" y="45"/>
    <use href="#cottage" x="48" y="46"/>
  </g>
</defs>
