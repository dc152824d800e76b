.area { fill: #8d96a0; fill-opacity: 0.25; }
.area[data-kind="fire_lane"] { fill: var(--red-paint); fill-opacity: 0.14; }

.lost { fill: var(--loss); fill-opacity: 0.22; stroke: var(--loss); stroke-width: 0.3; stroke-dasharray: 1.2 0.9; }
.lost:is([data-verdict="outside"], [data-verdict="overlapping"]) { fill-opacity: 0.06; stroke-opacity: 0.6; }

.snag { stroke-width: 9; opacity: 0.6; }
.snag[data-passage="trap"] { stroke: var(--no-way-out); }
.snag[data-passage="unreached"] { stroke: var(--no-way-in); }
.snag[data-passage="blocked"] { stroke: var(--obstructed); opacity: 0.9; }

.selected, .measured { fill: none; stroke: var(--marker); stroke-width: 2.5px; vector-effect: non-scaling-stroke; }
.measured { stroke: #e09b00; stroke-width: 2px; stroke-dasharray: 6 5; }
.length { --tag: var(--marker); --tag-text: #1c1a12; }
.handle, .traced { fill: var(--marker); stroke: #1c1a12; stroke-width: 2; }
.handle { cursor: move; }
.crosshair { fill: var(--marker); stroke: #1c1a12; }
