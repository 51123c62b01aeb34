.target { cursor: pointer }
.outline { --bone: #e9bc5c55; --edge: #e9bc5c99 }
.aimed .outline { --bone: var(--brass); --edge: #2b2116 }
.outline-margin, .socket-margin { fill: transparent; stroke: transparent; stroke-width: 14 }
.fitting-socket { fill: transparent; stroke: transparent; stroke-width: 3 }

.tag { outline: none; cursor: pointer }
.tag path { fill: var(--player) }
.tag rect { fill: none; stroke: var(--ivory); stroke-width: 1.5 }
.tag.aimed rect, .tag:focus-visible rect { stroke: var(--brass); stroke-width: 5 }
.tag text { fill: white; font-size: 16px; font-weight: 700; text-anchor: middle }
.tag .star { fill: #ffd666; stroke: #2b2116; stroke-width: 3; paint-order: stroke; font-size: 21px }
