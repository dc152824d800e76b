@import "stet/look";

@palette { color: #f2b705; gray: neutral; buttons: ink }

:root {
  --marker: #ffc928;
  --no-way-out: #ff5647;
  --no-way-in: #b58cff;
  --obstructed: #ff9d2e;
  --red-paint: #e5261a;
}

/* A lost stall has the same color on the board as in the list beside it. */
[data-verdict] { --loss: #8d96a0; }
[data-verdict="no_way_out"] { --loss: var(--no-way-out); }
[data-verdict="no_way_in"] { --loss: var(--no-way-in); }
[data-verdict="no_parking"] { --loss: #2ec4b6; }
[data-verdict="no_side_space"] { --loss: #ff6ec0; }
[data-verdict="obstructed"], [data-verdict="blocked"] { --loss: var(--obstructed); }

/* A group of controls that floats over the board. */
.floating {
  position: absolute;
  display: flex;
  padding: 0.15rem;
  border-radius: calc(var(--radius) + 2px);
  background: var(--background);
  box-shadow: 0 1px 5px #0003;
}

/* A few short fields, side by side. */
.fields { display: grid; grid-auto-flow: column; grid-auto-columns: minmax(0, 1fr); gap: 0.5rem; align-items: end; }
.fields label { font-size: 0.8rem; }
.fields input { width: 100%; min-width: 0; }
