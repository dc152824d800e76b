/* The crew would take any blue or red here for paint, so nothing else has those colors. */
.crew-sheet {
  display: grid;
  grid-template-columns: minmax(0, 1fr);
  gap: 1rem;
  background: white;
  color: #1b1e22;
  print-color-adjust: exact;
}

header { display: flex; align-items: start; justify-content: space-between; gap: 1rem; }
h2, h3, h4, p, dl, dd { margin: 0; }
h2 { font-size: 1.6rem; overflow-wrap: anywhere; }
h3 { font-size: 1.15rem; break-after: avoid; }
h4 small { font-weight: 400; }
section { display: grid; grid-template-columns: minmax(0, 1fr); gap: 0.5rem; break-inside: avoid; }

.drawing {
  --asphalt: white;
  --stall: white;
  --accessible-stall: white;
  --van-stall: white;
  --line: #1b1e22;
  --curb: #7b8086;
  --drain: #b0b2b5;
  --gate: #62666b;
  --exit: #2b2d30;

  width: 100%;
  max-height: 560px;
}

.zero { fill: #0b9e45; stroke: white; stroke-width: 1.2; }
.alert { border: 2px solid; background: #ffe9a3; color: inherit; font-weight: 600; }

.measurements { padding-top: 0.8rem; border-top: 1px solid #d9dbde; }
dl { display: grid; grid-template-columns: auto 1fr; gap: 0.1rem 1rem; }
dt { font-weight: 600; }

/* Each mark is a tick on a yellow tape, followed by what lies between it and the next. */
.tape {
  display: grid;
  grid-template-columns: repeat(auto-fill, minmax(5.9rem, 1fr));
  gap: 0.4rem 0;
  margin: 0;
  padding: 0;
  font-size: 0.85rem;
  line-height: 1.3;
}

.tape li { display: grid; margin: 0; padding: 0.2rem 0 0.2rem 0.3rem; border-left: 2px solid; background: #ffe9a3; white-space: nowrap; }
.tape span, .tape small { font-size: 0.72rem; }
.tape small { color: #55503f; }
.tape li:is([data-next="accessible"], [data-next="van"]) { background: #dedfe1; }
.tape li[data-next="hatching"] { background: repeating-linear-gradient(135deg, #dedfe1 0 5px, white 5px 10px); }
.tape li:is([data-next="gap"], [data-next="end"]) { background: none; }

@media screen {
  .crew-sheet { max-width: 56rem; margin: 1.2rem auto; padding: clamp(1rem, 4vw, 2.5rem); box-shadow: 0 1px 10px #0003; }
}

@media print {
  button { display: none; }
}
