.caption {
  position: relative;
  min-height: 62px;
  padding: 8px 16px;
  border-left: 6px solid var(--side-bright);
  background: #17110a;
}

p { margin: 0 }
.prompt { color: var(--side-bright); font: 700 1.2rem/1.3 var(--font-heading) }
.remark { color: #dccfb2; font-size: 0.92rem; line-height: 1.3 }

@media (max-width: 860px) {
  .caption { min-height: 78px; padding: 5px 10px }
  .prompt { font-size: 1rem }
  .remark { font-size: 0.8rem }
}
