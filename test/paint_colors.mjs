#!/usr/bin/env node
// Checks that a crew sheet shows as much blue and red as it tells the crew to paint, and no more.
// A page test can't read colors, so this measures them in a picture of the whole printed sheet.
import assert from "node:assert/strict";
import { execFileSync } from "node:child_process";
import { readFileSync } from "node:fs";
import { inflateSync } from "node:zlib";

// Each has its number of accessible stalls, any feet of red line, and the Stet that opens it.
const lots = [
  { name: "example", symbols: 5, open: `tab = open_tab("/")` },
  {
    name: "slanted",
    symbols: 2,
    open: `var lot = drive_through(angle: :sixty);
      lot.aisles[0].rows[0].marks[1] = Mark { kind: :van };
      lot.aisles[0].rows[1].marks[0] = Mark { kind: :accessible };
      tab = open_plan(sketch.turned(lot, 30))`,
  },
  {
    name: "fixtures",
    symbols: 0,
    open: `var lot = drive_through();
      lot.gates.push(sketch.gate(45, 0, :both));
      lot.obstacles = [obstacle(:pole, 4, 9), obstacle(:drain, 13, 9), obstacle(:island, 4, 50),
        obstacle(:building, 13, 50)];
      tab = open_plan(lot)`,
  },
  {
    name: "areas",
    symbols: 0,
    redFeet: 228,
    open: `var lot = drive_through();
      lot.obstacles = [block(:fire_lane, at(0, 18), at(90, 42)),
        block(:hatched_area, at(9, 42), at(15, 60)), block(:building, at(40, 42), at(90, 70))];
      tab = open_plan(lot)`,
  },
];

// How wide a line is drawn, in feet. Dots hide a little of it, and its blurred edges add a little.
const stroke = 0.38;

// In square feet. The white figure hides up to a quarter of each square.
const square = 16;
const figure = 4;

// Saves the picture, and returns how many of its pixels make a foot in the drawing.
function photograph({ name, open }) {
  const steps = `${open};
    tab.resize(1000, 900, pixel_ratio: 2.0); tab.click("Crew sheet"); tab.set_printing(true);
    tab.screenshot("colors-${name}", whole_page: true);
    box = tab.bounding_box(css(".drawing"));
    frame = tab.attribute(css(".drawing"), "viewBox") else "";
    "{box.width} {box.height} {frame}"`;
  const line = steps.replace(/\s+/g, " ");
  const printed = execFileSync("stet", ["eval", "site/src/views/crew_sheet.stet", line]).toString();
  const answer = printed.match(/=> "(.*)"/) ?? assert.fail(printed);
  const [width, height, , , feetAcross, feetDown] = answer[1].split(" ").map(Number);
  return 2 * Math.min(width / feetAcross, height / feetDown);
}

// What each of PNG's five filters expects a byte to be, from its neighbors.
function predicted(filter, left, up, corner) {
  if (filter < 4) return [0, left, up, (left + up) >> 1][filter];
  const miss = (byte) => Math.abs(left + up - corner - byte);
  return [left, up, corner].reduce((best, byte) => (miss(byte) < miss(best) ? byte : best));
}

function* pixelsOf(png) {
  assert.deepEqual([png[24], png[25], png[28]], [8, 2, 0], "the picture should be plain 8-bit RGB");
  const chunks = [];
  for (let at = 8; at < png.length; at += 12 + png.readUInt32BE(at)) {
    const body = png.subarray(at + 8, at + 8 + png.readUInt32BE(at));
    if (png.toString("ascii", at + 4, at + 8) === "IDAT") chunks.push(body);
  }

  const bytes = inflateSync(Buffer.concat(chunks));
  let above = new Uint8Array(3 * png.readUInt32BE(16));
  for (let at = 0; at < bytes.length; at += 1 + above.length) {
    const row = bytes.subarray(at + 1, at + 1 + above.length);
    for (let i = 0; i < row.length; i++) {
      row[i] += predicted(bytes[at], row[i - 3] ?? 0, above[i], above[i - 3] ?? 0);
      if (i % 3 === 2) yield [row[i - 2], row[i - 1], row[i]];
    }

    above = row;
  }
}

function compare(lot, color, area, least, most) {
  const expected = `${least.toFixed(1)} to ${most.toFixed(1)}`;
  console.log(`${lot.name}: ${area.toFixed(1)} sq ft of ${color}, and expected ${expected}`);
  if (!(least <= area && area <= most)) process.exitCode = 1;
}

for (const lot of lots) {
  const pixelArea = photograph(lot) ** -2;
  const picture = readFileSync(`tmp/screenshots/colors-${lot.name}.png`);
  let [blues, reds] = [0, 0];
  for (const [red, green, blue] of pixelsOf(picture)) {
    // Even a pale blue counts, but the sheet's cool grays don't.
    if (blue > green && blue - red > 30) blues++;

    // So do pink and rust, but not the yellows.
    if (red - green > 60) reds++;
  }

  compare(lot, "blue", blues * pixelArea, lot.symbols * (square - figure), lot.symbols * square);
  const drawn = (lot.redFeet ?? 0) * stroke;
  compare(lot, "red", reds * pixelArea, 0.9 * drawn, 1.2 * drawn);
}
