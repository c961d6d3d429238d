<svg xmlns="http://www.w3.org/2000/svg" viewBox="0 0 32 32">
  <path d="M12 1l4 7 4-7" fill="none" stroke="#8d6a43" stroke-width="2" stroke-linecap="round"/>
  <path d="M16 7L2 30h28z" fill="#e3b04b"/>
  <path d="M16 7L8 20q8 4 16 0z" fill="#ad343c"/>
</svg>
