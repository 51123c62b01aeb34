.picture { flex: 1; width: 100%; height: auto; min-height: 0; overflow: visible; user-select: none }

.post { fill: none; stroke: #0b1211; stroke-width: 7; stroke-linecap: round; stroke-linejoin: round }
.pin { fill: var(--player); stroke: var(--ivory); stroke-width: 1.5 }

.latest { animation: arrive 1.2s ease-out }
.mounted-bones > :global(g) { outline: none }
.mounted-bones > :global(g:focus-visible) { --bone: var(--brass) }
.stray { --bone: #8d8a80 }
.imagined { opacity: 0.75; animation: appear 0.8s }
.picture :global(.beast) { animation: awaken 1.2s }

@keyframes awaken { from { filter: drop-shadow(0 0 30px #ffd666) brightness(1.8) } }
@keyframes arrive { from { filter: drop-shadow(0 0 14px #ffd666) brightness(1.3) } }
@keyframes appear { from { opacity: 0 } }

.lenses {
  position: absolute;
  top: 8px;
  left: 8px;
  display: flex;
  gap: 2px;
  max-width: calc(100% - 16px);
  padding: 3px;
  border-radius: 2em;
  background: #0c1615cc;
}

.lenses button { padding: 4px 12px; border-radius: 2em; color: var(--player-bright, var(--ivory)); font-size: 0.85rem; white-space: nowrap }
.lenses button[aria-pressed="true"] { background: var(--player, #46605b); color: white }

@media (max-width: 620px) {
  .lenses { top: 4px; left: 4px; max-width: calc(100% - 8px) }
  .lenses button { padding: 5px min(7px, 1.4vw); font-size: min(0.72rem, 3.2vw) }
}

@media (max-height: 500px) and (min-width: 621px) {
  .lenses { top: 4px; left: 4px; max-width: calc(100% - 8px) }
  .lenses button { flex: 0 1 auto; min-width: 0; min-height: 24px; padding: 1px min(7px, 0.6vw); font-size: 0.72rem; line-height: 1.1; white-space: normal }
}
