.sizes :global(table) { width: 100%; table-layout: fixed; }
.sizes :global(:is(th, td)) { padding: 0.25rem 0.2rem; font-size: 0.78rem; }
.sizes :global(:is(th, td):first-child) { width: 3.1rem; padding-inline-start: 0.5rem; }
.sizes :global(input) { padding-inline: 0.4rem; }
