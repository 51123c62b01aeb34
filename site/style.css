@import "stet/look";

@palette { color: #c99a45 }

/* Bones. A drawing sets these variables to color the bones in it. */
:root { --bone: #f6ecd4; --edge: #3a2c1c; --flesh: #2f6f8f }

.body { fill: var(--bone); stroke: var(--edge); stroke-width: 1.6; stroke-linejoin: round }
.rod, .rod-edge { fill: none; stroke-linecap: round }
.rod { stroke: var(--bone); stroke-width: 4 }
.rod-edge { stroke: var(--edge); stroke-width: 7 }
.hole { fill: var(--edge) }
.flesh { fill: var(--flesh) }

.bestiary { display: grid; grid-template-columns: repeat(3, 1fr) }
.portrait { width: 100%; height: 340px }
