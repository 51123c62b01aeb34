.crate {
  grid-area: crate;
  display: flex;
  justify-content: center;
  gap: 6px;
  padding: 9px;
  border: 1px solid #2a1a0c;
  border-radius: 8px;
  outline: none;
  background: repeating-linear-gradient(0deg, #6b4724 0 36px, #4a2f16 36px 38px);
}

.compartment {
  position: relative;
  display: flex;
  flex: 1 1 0;
  flex-direction: column;
  align-items: center;
  gap: 0;
  min-width: 0;
  max-width: 150px;
  padding: 2px 4px 4px;
  border-radius: 5px;
  background: #2c1d0f;
  box-shadow: inset 0 2px 8px #000a;
  color: var(--ivory);
  cursor: grab;
  user-select: none;
  transition: background 0.15s;
}

.compartment:hover:enabled { background: #402a15 }
.compartment[aria-pressed="true"]:enabled { background: #5c431b; box-shadow: 0 0 0 3px var(--brass) }
.compartment:disabled { opacity: 1; color: #a08b6c; cursor: default }

.compartment :global(.loose-bone) { width: 100%; height: 66px; transition: opacity 0.3s }
.no-fit :global(.loose-bone) { opacity: 0.45 }
.emptied :global(.loose-bone) { opacity: 0.1 }

.ticket { display: flex; gap: 0.35em; font-size: clamp(0.7rem, 1.1vw, 0.9rem); line-height: 1.2 }
.left { font-weight: 700 }

@media (max-width: 860px), (max-height: 500px) and (min-width: 621px) {
  .crate { display: grid; grid-template-columns: repeat(auto-fill, minmax(64px, 1fr)); gap: 4px; padding: 6px }
  .compartment :global(.loose-bone) { height: 42px }
  .compartment { max-width: none; padding-inline: 0 }
  .ticket { gap: 0.2em; font-size: 0.68rem }
}

@media (max-height: 500px) and (min-width: 621px) {
  .crate { grid-template-columns: repeat(3, 64px); grid-auto-rows: minmax(0, 1fr); gap: 3px; padding: 4px }
  .compartment { min-height: 0 }
  .compartment :global(.loose-bone) { flex: 1; height: auto; min-height: 0 }
}
