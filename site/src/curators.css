.shadow { fill: #0005 }
.trousers { fill: none; stroke: #16130f; stroke-width: 9; stroke-linecap: round; stroke-linejoin: round }
.coat { fill: var(--player) }
.collar { fill: var(--ivory) }
.arm { stroke: color-mix(in srgb, var(--player) 75%, black); stroke-width: 9; stroke-linecap: round; transform-origin: 0 -94px }
.head { transform-origin: 0 -104px }
.torso { transform-origin: 0 -42px }
.arm, .head, .torso { transition: rotate 0.5s }
.spectacles { fill: #fff6; stroke: #1b140c; stroke-width: 1.8 }

.player-blue .face { fill: #a9744f }
.player-blue .hair { fill: #1b140c }
.player-red .face { fill: #ecc39c }
.player-red .hair { fill: #e4e0d6 }

.pointing .near { rotate: -118deg }
.pointing .head { rotate: -12deg }
.cheering .near { rotate: -215deg }
.cheering .far { rotate: -135deg }
.cheering .head { rotate: -20deg }
.crushed .torso { rotate: 13deg }
.crushed .head { rotate: 32deg }
.crushed .arm { rotate: -16deg }

/* The two take turns to come into view. */
.daydream { --bone: var(--player-bright); --edge: var(--player); opacity: 0.25; pointer-events: none; animation: haunt 3s ease-in-out infinite alternate }
.daydream.player-red { animation-delay: -3s }
@keyframes haunt { from { opacity: 0.5 } to { opacity: 0.1 } }

@media (prefers-reduced-motion: reduce) {
  .daydream { animation: none }
}
