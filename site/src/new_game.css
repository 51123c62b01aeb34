form { display: grid; gap: 14px; max-width: none }
h2 { margin: 0; font: 700 1.5rem var(--font-heading) }
.alert { margin: 0 }

fieldset { display: grid; gap: 6px; margin: 0; padding: 0; border: 0 }
legend { margin-bottom: 6px; padding: 0; color: var(--player-bright, var(--brass)); font-weight: 700 }
.rivals { grid-template-columns: repeat(4, minmax(0, 1fr)) }
.creatures { grid-template-columns: repeat(6, minmax(0, 1fr)) }

.choice {
  position: relative;
  display: flex;
  flex-direction: column;
  align-items: center;
  gap: 2px;
  padding: 8px 4px;
  border-radius: 8px;
  background: #ffffff0d;
  font-size: 0.85rem;
  line-height: 1.2;
  text-align: center;
}

.choice:hover { background: #ffffff1a }
.choice:has(:checked) { background: #ffffff1f; box-shadow: inset 0 0 0 2px var(--player-bright, var(--brass)) }
.choice:has(:focus-visible) { outline: 2px solid var(--ivory); outline-offset: 1px }
.choice:not(:has(:checked)) :global(.flesh) { fill: #4b4a44 }
.choice :global(.portrait) { width: 100%; height: 84px }

/* The radio button covers its tile, unseen. */
.choice input { position: absolute; inset: 0; width: 100%; height: 100%; margin: 0; opacity: 0; cursor: pointer }

footer { display: flex; flex-wrap: wrap; gap: 6px; margin: 0 }
.cancel { margin-left: auto }

@media (max-width: 620px) {
  .rivals { grid-template-columns: repeat(2, minmax(0, 1fr)) }
  .creatures { grid-template-columns: repeat(3, minmax(0, 1fr)) }
  .choice { padding: 5px 3px; font-size: 0.72rem }
  .choice :global(.portrait) { height: 46px }
  footer button { flex: 1 1 40% }
}
