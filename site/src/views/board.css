#board {
  --asphalt: #363b42;
  --stall: #2c3036;
  --accessible-stall: #2f74d8;
  --van-stall: #1d55b3;
  --line: #f6f5ef;
  --curb: #a9ada6;
  --drain: #9fb4c4;
  --gate: #2a6f8f;
  --exit: #9a4a1c;

  position: absolute;
  inset: 0;
  width: 100%;
  height: 100%;
  touch-action: none;
  user-select: none;
  outline: none;
}

#board.over-photo { --asphalt: #14181c55; --stall: #14181c44; }
#board.drawing { cursor: crosshair; }

.grid { fill: none; stroke: light-dark(#3c503028, #ffffff1a); stroke-width: 0.4; }

.zoom { inset: auto 0.6rem 0.6rem auto; }
