.standings :global(:is(th, td)) { padding: 4px 8px; height: auto }
