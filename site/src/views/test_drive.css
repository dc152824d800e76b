.way-in, .way-out { fill: none; stroke-width: 1.2; stroke-linecap: round; stroke-linejoin: round; }
.way-in { stroke: #4ade80; }
.way-out { stroke: #5cc8ff; stroke-dasharray: 1.5 3; }

.body { fill: var(--marker); stroke: #1c1a12; stroke-width: 0.3; }
.glass { fill: #26323d; }
.roof { fill: var(--marker); }

@media (prefers-reduced-motion: reduce) {
  .car { display: none; }
}
