.placard { animation: rise 0.9s ease-out }
@keyframes rise { from { opacity: 0; transform: translateY(40px) } }

.pole { stroke: var(--brass); stroke-width: 5 }
.board { fill: var(--paper) }
.border { fill: none; stroke: var(--player); stroke-width: 2.5 }

text { fill: var(--ink); font-family: var(--font-heading); text-anchor: middle }
.nickname { fill: var(--player); font-size: 28px; font-weight: 700 }
.latin { font-size: 18px; font-style: italic }
.credit { font-family: var(--font-sans); font-size: 11.5px; font-weight: 700; letter-spacing: 0.1em; text-transform: uppercase }
