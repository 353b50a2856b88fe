<svg xmlns="http://www.w3.org/2000/svg" viewBox="0 0 32 32">
  <rect width="32" height="32" rx="8" fill="#2f6b4c"/>
  <path d="M16 20c-6 0-8-4-8-9 5 0 8 3 8 9zm0-2c0-7 3-11 9-11 0 7-3 11-9 11z" fill="#e8f2df"/>
  <path d="M5 25q2.75-3 5.5 0t5.5 0 5.5 0 5.5 0" fill="none" stroke="#a9d0dc" stroke-width="2.2" stroke-linecap="round"/>
</svg>
