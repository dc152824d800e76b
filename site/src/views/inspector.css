#inspector { padding: 0.5rem 0.75rem 0.8rem; border: 2px solid var(--marker); border-radius: calc(var(--radius) + 2px); }
header { display: flex; align-items: center; justify-content: space-between; min-height: 2.25rem; }
p { margin: 0; font-size: 0.85rem; }
.direction { display: grid; grid-template-columns: 1fr auto; gap: 0.5rem; }
