.totals { display: grid; grid-template-columns: 1fr 1fr 1.25fr; gap: 0.5rem; margin: 0; }
.totals > div { padding: 0.55rem 0.7rem; border-radius: var(--radius); background: var(--muted); }
.totals dt { font-size: 0.75rem; font-weight: 600; color: inherit; }
.totals dd { margin: 0; font-size: 1.35rem; font-weight: 700; line-height: 1.2; white-space: nowrap; }
.totals small { display: block; font-size: 0.75rem; font-weight: 400; }
#stall-count { background: var(--marker); color: #1c1a12; }
#stall-count dd { font-size: 2.2rem; line-height: 1.15; letter-spacing: -0.02em; }

.finding {
  --tone: light-dark(#c4281c, #ff8a7e);

  display: grid;
  grid-template-columns: auto 1fr auto;
  gap: 0.1rem 0.55rem;
  align-items: center;
  margin: 0;
  padding: 0.6rem 0.7rem;
  border-radius: var(--radius);
  background: color-mix(in srgb, var(--tone) 10%, transparent);
}

.finding.passed { --tone: light-dark(#1d7d4c, #6fd79f); }
.finding :global(svg) { color: var(--tone); }
.finding span { grid-area: 2 / 2 / 3 / 4; font-size: 0.85rem; }

ul { display: grid; gap: 0.35rem; margin: 0; padding: 0; }
li { display: flex; align-items: center; gap: 0.55rem; margin: 0; }
li b { margin-inline-start: auto; }
li::before {
  content: "";
  width: 0.75rem;
  height: 1.05rem;
  border: 1.5px dashed var(--loss);
  background: color-mix(in srgb, var(--loss) 30%, transparent);
}
