<svg xmlns="http://www.w3.org/2000/svg" viewBox="0 0 32 32">
  <path d="M 5 7 H 27 Q 27 15 19 18 V 24 H 13 V 18 Q 5 15 5 7 Z" fill="#1b86d1"/>
  <path d="M 3 8 L 16 1 L 29 8 Z M 9 23 H 23 L 26 31 H 22 L 20 26 H 12 L 10 31 H 6 Z" fill="#22304d"/>
</svg>
