<svg xmlns="http://www.w3.org/2000/svg" viewBox="-32 -35 64 64" fill="none" stroke-width="5" stroke-linecap="round">
  <path stroke="#2470b8" d="M-13.7 -16C-11 -33 14 -32 14 -11C14 -2 10 6 5.5 10.5"/>
  <path stroke="#cf4436" d="M-13.7 -16C-11 -33 14 -32 14 -11C14 -2 10 6 5.5 10.5" transform="rotate(120)"/>
  <path stroke="#dfa012" d="M-13.7 -16C-11 -33 14 -32 14 -11C14 -2 10 6 5.5 10.5" transform="rotate(240)"/>
</svg>
