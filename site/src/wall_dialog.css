ul { display: grid; grid-template-columns: repeat(auto-fill, minmax(min(240px, 100%), 1fr)); gap: 10px; margin: 0; padding: 0 }

.poster {
  display: flex;
  flex-direction: column;
  margin: 0;
  padding: 10px;
  border-radius: 6px;
  background: var(--paper);
  color: var(--ink);
  text-align: center;
}

.poster :global(.portrait) { width: 100%; height: 160px }
.poster strong { color: var(--player); font: 700 1.2rem var(--font-heading) }
.poster .debate { margin: 0; font-weight: 600 }
.poster small { margin-bottom: 8px; color: #6b5b40; font-style: italic }
.poster button { margin-top: auto; outline-color: var(--ink) }
