.top-bar {
  display: flex;
  flex-wrap: wrap;
  align-items: center;
  gap: 0.25rem 0.6rem;
  padding: 0.45rem 0.9rem;
  border-bottom: 1px solid var(--border);
}

.logo {
  display: grid;
  place-items: center;
  width: 1.9rem;
  height: 1.9rem;
  border-radius: 0.45rem;
  background: var(--marker);
  color: #1c1a12;
  font-size: 1.2rem;
  font-weight: 800;
}

h1 { margin: 0; font-size: 1.05rem; }

.lot-name { width: 13rem; min-width: 0; text-overflow: ellipsis; }
.lot-name:not(:hover, :focus) { border-color: transparent; background: none; box-shadow: none; }
.tabs { margin: 0 auto; border: 0; box-shadow: none; }
.page { padding: 0; }
.actions :global(.primary) { margin-inline-start: 0.4rem; }
.actions { display: flex; margin-inline-start: auto; }

@media screen {
  .app { display: grid; grid-template: auto minmax(0, 1fr) / minmax(0, 1fr); height: 100dvh; }
  .page { height: 100%; overflow: auto; }
}

@media (max-width: 760px) {
  h1, .logo { display: none; }
  .top-bar { padding: 0.45rem 0.5rem 0; column-gap: 0; }
  .lot-name { flex: 1 1 0; }
  .tabs { order: 1; flex-basis: 100%; justify-content: space-around; }
}

@media print {
  .top-bar { display: none; }
}
