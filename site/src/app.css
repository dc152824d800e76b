.top-bar {
  display: flex;
  flex-wrap: wrap;
  align-items: center;
  gap: 0.25rem 0.6rem;
  padding: 0.45rem 0.9rem;
  border-bottom: 1px solid var(--border);
}

.logo {
  display: grid;
  place-items: center;
  width: 1.9rem;
  height: 1.9rem;
  border-radius: 0.45rem;
  background: var(--marker);
  color: #1c1a12;
  font-size: 1.2rem;
  font-weight: 800;
}

h1 { margin: 0; font-size: 1.05rem; }

.actions { display: flex; margin-inline-start: auto; }

.board-frame { position: relative; height: 100%; overflow: hidden; background: light-dark(#dfe8d2, #1a231c); }

.details { display: grid; grid-template-columns: minmax(0, 1fr); gap: 1.2rem; padding: 1rem; }
.details :global(section) { display: grid; grid-template-columns: minmax(0, 1fr); gap: 0.55rem; }
.details :global(h2) { margin: 0; font-size: 0.95rem; }

@media screen {
  .app { display: grid; grid-template: auto minmax(0, 1fr) / minmax(0, 1fr); height: 100dvh; }
}
