.shoe { flex: none; width: var(--shoe-width, 2rem); height: auto }
.left { scale: -1 1 }
.upper { fill: var(--upper, var(--shoe)) }
.sole { fill: var(--sole, light-dark(#3a332c, #e6ded2)) }
.stitching { fill: none; stroke: var(--stitching, #fffc); stroke-width: 1.5; stroke-linecap: round }
