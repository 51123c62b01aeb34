.caption {
  position: relative;
  display: flex;
  flex-wrap: wrap;
  align-items: center;
  justify-content: space-between;
  gap: 6px 12px;
  min-height: 62px;
  padding: 8px 16px;
  border-left: 6px solid var(--player-bright);
  background: #17110a;
}

[role="status"] { flex: 1 1 300px }
.afterward { display: flex; flex-wrap: wrap; gap: 6px }

p { margin: 0 }
.prompt { color: var(--player-bright); font: 700 1.2rem/1.3 var(--font-heading) }
.debate { color: var(--brass); font: 700 1.2rem/1.3 var(--font-heading) }
.remark { color: #dccfb2; font-size: 0.92rem; line-height: 1.3 }

@media (max-width: 860px), (max-height: 500px) and (min-width: 621px) {
  .caption { min-height: 78px; padding: 5px 10px }
  .prompt, .debate { font-size: 1rem }
  .remark { font-size: 0.8rem }
}

@media (max-height: 500px) and (min-width: 621px) {
  .caption { gap: 3px 8px; min-height: 62px; padding: 4px 8px }
  .prompt, .debate { font-size: clamp(0.8rem, 1.9vw, 1rem); line-height: 1.15 }
  .remark { font-size: clamp(0.7rem, 1.5vw, 0.8rem); line-height: 1.15 }
  .afterward { flex-wrap: nowrap; gap: 4px }
  .afterward button { flex: 0 1 auto; min-height: 30px; padding: 0 8px; font-size: 0.8rem; line-height: 1.1; white-space: normal }
}
