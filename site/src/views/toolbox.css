.tools { inset: 0.6rem auto auto 0.6rem; flex-direction: column; max-height: calc(100% - 1.2rem); overflow: auto; }

.tools button {
  display: grid;
  flex: none;
  justify-items: center;
  justify-content: center;
  gap: 0.15rem;
  width: 3.4rem;
  padding: 0.45rem 0;
  border-radius: var(--radius);
  font-size: 0.7rem;
  font-weight: 600;
}

.tools :global(svg) { width: 1.2rem; height: 1.2rem; }
.tools button:hover { background: var(--muted); }
.tools button[aria-pressed="true"] { background: var(--marker); color: #1c1a12; }

.hint {
  inset: 0.6rem 0.6rem auto 5rem;
  width: fit-content;
  margin: 0 auto;
  align-items: center;
  gap: 0.6rem;
  padding: 0.3rem 0.75rem;
  font-size: 0.8rem;
  pointer-events: none;
}

.hint button { flex: none; pointer-events: auto; }

@media (max-width: 760px) {
  .tools { inset: 0 0 auto; flex-direction: row; border-radius: 0; }
  .tools button { flex: 1 0 auto; width: auto; padding: 0.3rem 0.1rem; font-size: 0.6rem; white-space: nowrap; }
  .hint { inset: auto 8.4rem 0.6rem 0.6rem; margin: 0; padding: 0.2rem 0.5rem; font-size: 0.68rem; }
}
