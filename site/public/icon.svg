<svg xmlns="http://www.w3.org/2000/svg" viewBox="-1 -1 9 9" shape-rendering="crispEdges">
  <rect x="-1" y="-1" width="9" height="9" fill="#eddcb9"/>
  <path d="M.5 3V.5h6v6h-6v-2h4v-2H2" fill="none" stroke="#1b5aa6"/>
</svg>
