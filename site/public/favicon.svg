<svg xmlns="http://www.w3.org/2000/svg" viewBox="0 0 8 8" shape-rendering="crispEdges">
  <path fill="#d9381e" d="M0 0h8v8H0z"/>
  <path fill="#fff" d="M2 1h4v1H2zM1 2h2v1H1zM5 2h2v1H5zM2 3h4v1H2zM1 4h2v2H1zM5 4h2v2H5zM2 6h4v1H2z"/>
</svg>
