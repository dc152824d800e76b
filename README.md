# Parking Lot Striping Plan

A web page for planning how to repaint a parking lot. You trace the lot and drag out its aisles. It packs straight or angled stalls along them, follows the arrows to find traps, and gives you a stall count, the gallons of paint and a sheet of tape measurements for the crew.

It's written in Stet and has no server. Stet's pages are experimental, and this one has been tried only in Chromium.

    stet run --watch                   # serves it at http://127.0.0.1:8080
    stet prove --thorough              # proves the claims
    stet test --thorough --scripts     # runs the tests, which need Node 22.15 and Chromium

## Using it

The first visit opens an example that has one trap to mend. **New lot** starts your own.

1. Trace the **Edge**, over a photo if you have one. Add gates, poles, drains, islands and buildings.
2. Drag out each **Aisle** the way that cars will drive, and set its direction and angle. Drag a row to slide it along its aisle, or press **Best fit**.
3. Click a stall to watch a car drive to it and out again, to make it accessible, or to leave it out.
4. Put your own sizes and paint under **Dimensions**, clear the checks, and print the **Crew sheet**.

Drag the grass to pan, and use the wheel or two fingers to zoom. **Help** lists the keys. The browser keeps one plan, and you can download others as files. The photo isn't part of a plan, so it isn't in those files, and Undo doesn't change it.

## The rules that it keeps

The rules are in site/src/rules, which has no vars or views. A proof covers every call that returns.

| Proved | Only tested |
|-|-|
| A stall that counts is wholly inside the lot: its middle is inside, and no part of the edge cuts into it. | Telling whether one point is inside. |
| It misses every obstacle, in that a straight line can be drawn between the two. | Making the shapes of stalls and obstacles from their sizes. |
| Its room to back out is inside the lot, and misses every pole, island and building. | That this room is as wide as the stall's mouth, and reaches the aisle's far side, less half an inch all round. |
| The stretch of aisle in front of it has a route from an entrance and a route to an exit. A stretch is found to be a trap just when it has the first and not the second. | Turning the drawing into a network: where aisles and gates join, what's blocked, and which stretch a stall faces. |
| No link that's made along an aisle goes against its arrow, or through a closed stretch. | That every open stretch gets its links. |
| An accessible stall that counts has a side space, which is inside the lot and misses every obstacle. | That the space is beside its stall, as wide as the table says, and off the aisles. |
| A stall that counts overlaps no aisle, no other such stall, and no side space of one. This leaves out the outer half inch of each stall and side space, to allow for rounding. | That a sound stall does count. |
| When no stall counts, there's always a check to clear. | That the page says "Ready to paint" only when there's none. |
| A line that repeats an earlier one, as where two stalls share it, adds nothing to the length. A line that's partly covered adds just its bare part. | Finding which parts are covered, listing the lines, and adding them up. |
| The gallons for an area are rounded up, by less than a tenth. | Working out that area. |

Packing, snapping, the tape measurements, the wording of the checks, the number of accessible stalls required and all that the page draws are only tested. One test follows the crew sheet as a crew would, and has to chalk every side line to within an inch. Another, test/blue_paint.mjs, measures the blue in a picture of the sheet.

## What was decided where the brief is silent

- Lengths are in feet and inches, to the quarter inch, on a board that's 4,000 feet square. A stall may touch the edge or an obstacle.
- A car is assumed to be able to turn round in a two-way aisle, so a two-way dead end isn't a trap, even with angled stalls. Turning circles aren't checked.
- Aisles join where their center lines cross, or where one ends within half the other's width of its center line. A gate serves an aisle that runs through it, or that comes within 2 feet more than that of its middle. The way across has to be open, as an aisle does, and may run along the edge.
- A pole, an island or a building in the middle 7 feet of an aisle closes it there. Cars can drive over a drain.
- A stall is "Blocked in front" if a pole, an island or a building stands anywhere on the aisle straight across from its mouth, or if the aisle hangs over the edge there. That's square to the aisle, even for an angled stall. What only touches that ground blocks nothing, and up to half an inch is taken as touching, to allow for rounding.
- Where two rows overlap, the aisle that was drawn first keeps its stalls.
- An accessible stall with no clear side space doesn't count at all. The quota and the least widths follow the 2010 ADA Standards. Slopes, signs, the path to the door and local codes aren't checked.
- When no stall counts and there's no other check to show, the check is "No stalls count yet". A plan that only loses some of its stalls can still be ready.
- Only stalls that count are painted, each up both sides and across its head. Lines within an inch of each other are one line. Arrows and symbols are in the paint total and the drawing, but have no tape measurements.
- The only blue paint is a 4-foot square behind each accessible symbol, and nothing else on the crew sheet is blue. The board also colors the whole of an accessible stall, to make it easy to find.

Drawing and selecting need a mouse or a finger. Dragging slows to about 16 frames a second on a lot of 1,000 stalls.

## The code

| In site/src | |
|-|-|
| rules/ | From a `Plan` to stalls (packing), a network (roads, routes, traffic), verdicts (survey), checks (findings), paint and tape. Begin with survey.stet. |
| editing/ | Picking, snapping, dragging and the best fit, as plain functions. |
| state/ | The open plan and its history, the tools, the camera and the photo. |
| views/ | What's drawn, with its styles and its page tests. |

It uses Stet's look, data_table, panes, gestures, undo, uploads, icons, dialog, toasts, tabs, tooltips and shortcuts. It leaves two parts that might have fitted. extra/zoomable makes a drag pan, where here a drag mostly draws, so the board uses extra/gestures directly. widgets/menus isn't needed, since the few commands fit in the top bar.
