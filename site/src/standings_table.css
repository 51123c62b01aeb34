.standings :global(:is(th, td)) { height: auto; padding: 4px 8px; white-space: normal; vertical-align: bottom }

@media (max-width: 620px) {
  .standings :global(:is(th, td)) { padding-inline: 4px; font-size: 0.8rem }
}
