<svg xmlns="http://www.w3.org/2000/svg" viewBox="0 0 32 32">
  <path d="M9 2h14a8 8 0 0 1 8 8v7a8 8 0 0 1-8 8h-9l-8 6v-7a8 8 0 0 1-5-7v-7a8 8 0 0 1 8-8Z" fill="#b92b21"/>
  <path d="M16 7v7M16 20h0" stroke="#fffcf3" stroke-width="4" stroke-linecap="round"/>
</svg>
