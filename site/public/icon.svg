<svg xmlns="http://www.w3.org/2000/svg" viewBox="0 0 48 48">
  <path d="M24 1 44 12.5V35.5L24 47 4 35.5V12.5Z" fill="#c4432f"/>
  <path d="M24 41V22c-6-4-5-14 0-14s6 10 0 14" fill="none" stroke="#fff" stroke-width="3" stroke-linecap="round"/>
</svg>
