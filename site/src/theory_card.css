.theory {
  display: flex;
  flex-direction: column;
  min-height: 0;
  padding: 10px 14px 8px;
  border-top: 5px solid var(--player);
  border-radius: 8px;
  background: radial-gradient(circle at 50% 45%, #f8f0dc, var(--paper) 60%, #e6d7b4);
  color: var(--ink);
  transition: box-shadow 0.3s;
}

.theory.player-blue { grid-area: blue }
.theory.player-red { grid-area: red }
.to-move { box-shadow: 0 0 0 3px var(--player-bright) }

header { display: flex; justify-content: space-between; align-items: start; gap: 6px }
h2 { margin: 0; font: 700 1.4rem/1.15 var(--font-heading) }
.curator { margin: 0; color: var(--player); font-size: 0.75rem; font-weight: 700; letter-spacing: 0.08em; text-transform: uppercase }
.running { display: flex; flex-wrap: wrap; gap: 0 0.7em; margin: 0; font-size: 0.85rem; line-height: 1.25 }
.total { color: var(--player) }

.score { position: relative; flex: none; min-width: 2.4em; margin: 0; padding-bottom: 1.3em; color: var(--player); text-align: right }
.score strong { font: 700 2.4rem/1 var(--font-heading); font-variant-numeric: lining-nums }

/* The score always keeps room for this, or the mount would shift under the finger that's aiming at it. */
.gain { position: absolute; bottom: 0; right: 0; padding: 0 0.45em; border-radius: 1em; background: var(--player); color: white; font-weight: 700; line-height: 1.3 }

svg { flex: 1; width: 100%; height: auto; min-height: 0 }
svg :global(.flesh) { fill: #e2d3b0 }

.fit-missing { --bone: #fbf6e8; --edge: #8a7a5c }
.fit-stand_in { --bone: var(--player-pale); --edge: var(--player) }
.fit-exact { --bone: var(--player); --edge: #171c26 }
.sought { --bone: #ffd666; --edge: #7a5200 }
.changing { filter: drop-shadow(0 0 5px #ffb400) drop-shadow(0 0 3px #ffb400) }

.tally { display: flex; justify-content: space-between; gap: 0 8px; flex-wrap: wrap; margin: 0; padding: 0; list-style: none; font-size: 0.8rem }
.tally li { margin: 0; white-space: nowrap }

.tally li::before {
  content: "";
  display: inline-block;
  width: 0.75em;
  height: 0.75em;
  margin-right: 0.35em;
  border: 1px solid var(--edge);
  border-radius: 50%;
  background: var(--bone);
}

@media (max-width: 860px), (max-height: 500px) and (min-width: 621px) {
  .theory { padding: 5px 8px; border-top-width: 4px }
  h2 { font-size: 0.95rem }
  .curator { font-size: 0.65rem }
  .running { font-size: 0.7rem }
  .score { font-size: 0.75rem }
  .score strong { font-size: 1.7rem }
  svg { flex: auto; height: 26vw; max-height: 190px }
}

@media (max-width: 620px), (max-height: 500px) {
  .tally { display: none }
}

@media (max-height: 500px) and (min-width: 621px) {
  svg { flex: 1; height: auto }
}
