/* Lengths here are in feet, except inside a tag or a corner, where they're in pixels. */
.asphalt {
  fill: var(--asphalt);
  fill-rule: evenodd;
  stroke: var(--curb);
  stroke-width: 2;
  stroke-linejoin: round;
  paint-order: stroke;
}

.aisles { fill: var(--line); opacity: 0.06; }

.stall { fill: var(--stall); }
.stall[data-kind="accessible"] { fill: var(--accessible-stall); }
.stall[data-kind="van"] { fill: var(--van-stall); }
.lines, .hatching, .bars, .outlines, .red-lines { fill: none; stroke: var(--line); stroke-width: 0.38; stroke-linecap: round; }
.red-lines { stroke: var(--red-paint); }
.arrow { fill: var(--line); }
.symbol-square { fill: #2f74d8; }
.symbol { fill: none; stroke: white; stroke-width: 2.2; stroke-linecap: round; stroke-linejoin: round; }

.obstacle rect { stroke-width: 0.5; stroke-linejoin: round; }
.obstacle[data-kind="pole"] rect { fill: #ffe28a; stroke: #7a6114; stroke-width: 0.25; }
.obstacle[data-kind="drain"] rect { fill: var(--drain); }
.obstacle[data-kind="island"] rect { fill: #7fa86a; stroke: var(--curb); }
.obstacle[data-kind="building"] rect { fill: #d8cdbb; stroke: #a2937b; stroke-width: 0.9; }
.glow { fill: #ffe28a; opacity: 0.16; }
.grate { stroke: #23282e; stroke-width: 0.12; }

.gate { --tag: var(--gate); --tag-text: white; }
.gate[data-kind="entrance"] { --tag: #1d7d4c; }
.gate[data-kind="exit"] { --tag: var(--exit); }
.gate path { stroke: var(--tag); stroke-width: 2.4; }

text { font-size: 10.5px; font-weight: 600; text-anchor: middle; dominant-baseline: central; }
.tag rect { fill: var(--tag, #15181cd9); }
.tag text { fill: var(--tag-text, white); }
.corner circle { fill: white; stroke: #23282e; stroke-width: 1.5; }
.corner text { fill: #23282e; }

/* It's dotted, so that nobody takes it for paint, and backed, so that it shows along a line. */
.leader, .leader-backing { stroke-linecap: round; vector-effect: non-scaling-stroke; }
.leader { stroke: #44474b; stroke-width: 1.8px; stroke-dasharray: 0 3.5px; }
.leader-backing { stroke: white; stroke-width: 2.6px; }
