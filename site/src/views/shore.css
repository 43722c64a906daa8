.hills { fill: light-dark(#c3d6cf, #23394a) }
.building { fill: light-dark(#a3b8bf, #3b5466) }
.steel { fill: none; stroke: light-dark(#a3b8bf, #3b5466); stroke-width: 4; stroke-linejoin: round }
.quay { fill: light-dark(#8b9ba1, #2d4150) }
