.board-frame { position: relative; height: 100%; overflow: hidden; background: light-dark(#dfe8d2, #1a231c); }
.details { display: grid; grid-template-columns: minmax(0, 1fr); gap: 1.2rem; padding: 1rem; }
.details :global(section) { display: grid; grid-template-columns: minmax(0, 1fr); gap: 0.55rem; }
.details :global(h2) { margin: 0; font-size: 0.95rem; }
