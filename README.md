# Parking Lot Striping Plan

A web page for planning how to repaint a parking lot. You trace the lot and drag out its aisles. It packs straight or angled stalls along them, follows the arrows to find traps, and gives you a stall count, the gallons of paint and a sheet of tape measurements for the crew.

It's written in Stet and has no server. Stet's pages are experimental, and this one has been tried only in Chromium.

    stet run --watch                   # serves it at http://127.0.0.1:8080
    stet prove --thorough              # proves the claims
    stet test --thorough --scripts     # runs the tests, which need Node 22.15 and Chromium

## Using it

The first visit opens an example that has one trap to mend. **New lot** starts your own.

1. Trace the **Edge**, over a photo if you have one. Add gates, poles, drains, islands and buildings.
2. Drag out each **Aisle** the way that cars will drive, and set its direction and angle. Drag a row to slide it along its aisle, or press **Best fit**.
3. Click a stall to watch a car drive to it and out again, to make it accessible, or to leave it out.
4. Drag out a **Fire lane**, or **Hatching** for a walkway or a loading zone, wherever nobody may park.
5. Put your own sizes and paint under **Dimensions**, clear the checks, and print the **Crew sheet**.

Drag the grass to pan, and use the wheel or two fingers to zoom. With no mouse, Tab to the board: the arrows move a crosshair, Enter clicks, and Space begins or ends a drag. **Help** lists the keys.

The browser keeps one plan, and you can download others as files. An edge that you haven't closed waits under **Edge** until you finish it, press Escape there or open another plan. The photo isn't part of a plan, so it isn't in those files, and Undo doesn't change it.

## The rules that it keeps

The rules are in site/src/rules, which has no vars or views. REVIEWS.md lists the known bugs, and says which are mended.

A stall, a side space, a gap or a fire lane is judged by its *core*, which is all but its outer half inch. Below, *solid* means a pole, an island or a building.

These are only tested, and every proof depends on them:

- The basic geometry: an obstacle's or an area's shape, whether a point is in the lot, and how long a line is.
- That a good stall does count. The proofs only keep bad ones out.
- That the page shows and prints the answers that were proved.

| Proved | Only tested, or not checked |
|-|-|
| A stall's or a side space's core leaves out no more than half an inch, before it's rounded. After that, each of its corners is within 1¼ inches of the real one, across the board and down it. | That the core lies inside its stall or side space. |
| A stall that counts has its core wholly inside the edge that you traced, and off every obstacle and no-parking area. | Which reason a lost stall is given. That half an inch is enough to keep a flush row on a slant. |
| A stall that's marked as left out doesn't count. | That a mark stays by its ground, through the edits that Marked stalls lists. |
| A stall or a side space takes up as much of its aisle as the table's width and its angle call for, to within ⅜ inch. | Its depth, its lean, and where its corners fall on the ground. |
| A stall that counts has room to back out that's inside the lot, with nothing solid in it, and no other stall that counts. | That this room is as wide as the stall and reaches the aisle's far side, but for half an inch. Past an aisle's end, another row's side space may be in it. |
| A stall that counts has a route from an entrance, and a route to an exit. A stretch of aisle is a trap just when it has the first and not the second. | Where an aisle is cut into stretches, and where two aisles join. |
| Along an aisle, a route follows the arrows, and takes only open stretches. Those have nothing solid in their middle 7 feet, but for an inch at each end. | That a clear stretch is open, and that one outside the lot, in a neck, in a tight gap beside the edge or across a fence is closed. Nothing checks that all 7 feet are in the lot, or that the table's aisle is that wide. |
| A route begins at a gate that lets cars in, and ends at one that lets them out. That gate's typed width is at least 7 feet, and the route's aisle runs through it or comes within reach. Nothing solid is on the 7-foot square outside, but for its outer half inch. | Placing a gate on the edge, telling which way is out, that the way from the gate to the aisle is clear, and that a gate in reach does serve. |
| An accessible stall that counts has a side space right beside it, at the door that you chose. That space's core is inside the lot, and off every obstacle and no-parking area. | That the passenger's door is on the car's right. |
| Judged by their cores, no stall that counts overlaps another, or another's side space. Neither it nor its side space overlaps an aisle. | Which of the table's widths an aisle takes. |
| A plan with no checks has a stall that counts, and no stretch of over 2 inches that's a trap, blocked or out of reach. Nothing solid is in a fire lane's core. | Which stretches are let off for being outside the lot, and the size of a lane's core. That a shorter stretch gets a check if it's blocked, that no two aisles run against each other, that every gate fits a car and leads into the lot, that the edge doesn't cross itself, and that a sound plan has no checks. |
| In a plan with no checks, every accessible stall counts, and the quota is met. The table gives an accessible stall at least 8 feet, a side space 5, and a van stall with its side space 16. | The quota's numbers. An accessible stall that has dropped off the end of its row is left out of this. |
| A hatched gap stays off the cores of the stalls that count and their side spaces. Its own core stays off the aisles, and the ground kept for reaching them. | Finding the gaps, and that a free one does get hatched. |
| Where a stretch is cut out of an area's or a gap's line, just that stretch goes. | Finding those stretches, and laying out the outlines and bars. So it's only tested that this paint stays in the lot, and off solid things and stalls. |
| Apart from areas and gaps, the lines to paint are just those of the stalls that count and their side spaces. Neighbors in a row share the very same line, or have a side space between them. | That all of the areas' and gaps' paint reaches the totals. |
| The totals count a line once if it's repeated exactly, and in full if it lies along no other. They take red lines first, then white lines, then bars. | Lines that overlap without having the very same ends, as head-to-head rows' often do. It's only tested that the overlap is counted once. |
| Before rounding, the rows' and areas' feet of lines, of red lines and of hatching each add up to exactly their total. Rounding to feet moves a figure by 6 inches at most. | That each row and area gets the right figure, and is on the sheet once. Which of two gets a shared line. |
| The gallons cover those lengths, the arrows and the symbols, with less than a tenth of a gallon over in each color. | Laying out the hatching. |
| An arrow that's counted, taken as 8 feet by 3, is inside the lot and off everything solid, but for its outer half inch. | Where arrows go, that one with room is kept, that none repeats another, and that a pair stays or goes together. |
| Each walk to a Zero or an End is checked for buildings, and marked if that check finds one. | That the check is right, and that the nearest clear walk is taken. |

A proof covers every call that returns. That a length fits the map is checked at run time, whenever one is rounded.

How many stalls a row holds, snapping, Best fit, the tape's readings and the wording of the checks are only tested too. The broadest tests do these things:

- Drive a car to every stall of generated lots and out again. The car's middle has to stay on the lot and off anything solid.
- Send a car between generated edges and obstacles, and compare whether it gets through with the measured gap.
- Drag, fit and mark generated rows, and measure how far each marked stall moves.
- Follow the crew sheet as a crew would, and chalk every side line and every area's corner to within an inch.
- Compare the totals, and each row's and area's feet, with a model that paints a foot at a time.
- Compare the sheet's directions with every walk through generated yards of buildings.
- Look for a hidden corner letter, Zero, stall-sized area or area's name, in generated rectangular lots.
- Measure the blue and the red in a picture of the sheet (test/paint_colors.mjs).

## Where no car fits

- An aisle, or the way across to one, is closed where its center line passes between the edge and something solid that are under 7 feet apart, less half an inch for touching. Running along the edge counts as passing between. A gate's opening isn't edge here, but its two ends are.
- That closes the ground square across from the edge, and the shortest line from a corner or a gate's end. An aisle that only ends in the nook where something solid meets the edge is open.
- Only the part of something solid that's in the lot makes such a gap. What stands outside a gate is judged by the rule for gates, below.
- However slightly something solid closes an aisle, a check says that it's blocked. An aisle may end against a wall, or up to half an inch inside one.
- A two-way aisle may still narrow to one car's width. Nothing checks that two cars can pass.

## Aisles that run against each other

Two aisles get a check, which costs no stalls, when all of these hold. Each allows half an inch.

- They're within 15° of parallel.
- Their center lines run side by side, under 7 feet apart, for over 12 feet. That's measured along whichever gives more, and even outside the lot.
- One lets cars go against the other's one-way arrows. So two two-way aisles never get it.

## Marked stalls

A *mark* makes a stall left out, accessible or a van stall. It goes by the stall's number in its row.

- After Best fit, or a drag of either end of an aisle, each marked stall is within half a standard stall of where it was, measured from an end that didn't move. One that falls off the row comes back when there's room, without pushing the others any further than that.
- After you change a stall's kind or its side space, each other left-out mark in that row goes to the standard or left-out stall nearest its old place, one mark to a stall. Those nearer the row's start choose first. Accessible and van stalls keep their numbers.
- **No other edit keeps a mark by its ground.** Marks go along with a row that's slid, or an aisle that's moved, and keep their numbers when an angle or a dimension changes. Even the half stalls can add up. So **ground that must stay bare needs a hatched area.**

## Arrows

- Arrows are spread evenly along each aisle, wherever it's open, and a two-way aisle has them in pairs. Each is 8 feet by 3.
- One is neither drawn nor counted if it's more than half an inch over the edge, onto something solid, or onto an earlier painted arrow that points the same way, within 15°. A gate's opening is edge here. The others stay where they are.
- A two-way aisle loses both of a pair, so that it never looks one-way. An aisle can lose all its arrows, and no check says so.

## Where nobody may park

- An *area* is a fire lane or a hatched area. A stall or a side space that's in one by more than its outer half inch doesn't count. Cars drive over areas, and tapes are pulled across them.
- A pole, an island or a building that's more than half an inch into a fire lane gives a check.
- A *gap* is the ground between two stalls that count in one row, beyond their side spaces. It's hatched, unless an aisle, the ground kept for reaching one, or a stall that counts or its side space is more than half an inch into it. Then all of it stays bare, as a row's ends do.
- A fire lane is a red outline. A hatched area or gap is a white outline with bars 3 feet apart, one of them through its middle. They're at 45° to the area's sides or the gap's aisle, and lean against angled stalls.
- That paint stops at the lot's edge, at poles, islands and buildings, and at any earlier area or hatched gap. The order is fire lanes, then hatched areas, each by number, then gaps, by row. What runs along the edge or a wall, to within half an inch, is painted.
- A shared line is counted once, and it's red if either line is. Red is rounded up to its own tenth of a gallon, and nothing else on the crew sheet is red.

## Each row's and area's feet of paint

- Under its heading, the crew sheet gives each row and area its feet of lines, of red lines and of hatching. A row's take in its side spaces and hatched gaps.
- Each is rounded to the nearest foot, and left out if that's 0. If all are, it reads "Paint: none". But for that rounding, they add up to the totals under Quantities.
- **The ticket doesn't say who is paid for a shared line.** All of it goes to one row or area, in the order that the totals already take: a fire lane, else a row that has a stall or a side space on it, else a hatched area, else a row that has a gap on it. Between two of a kind, it goes to the first on the sheet. So of two rows that are head to head, the first has the back line, whichever is painted first.

## The crew sheet's drawing

- A Zero's dot is always at its true place. A corner's letter stands aside, out of the lot, if it would touch a Zero or a small area.
- An area is *small* if its name is longer than it, or would hide over a quarter of it. Its name then goes beside it. So does a name that would touch a Zero, a letter, a tag, an accessible symbol or a small area.
- A letter or a name that has moved has a dotted gray line to its corner or area. It goes a little further to spare stalls, hatching and arrows, but may cover them. Where no place nearby is clear, it takes the one that hides the fewest things.
- A row's tag that would touch a small area slides to the nearest of its stalls where it's clear, if there is one.
- On the board, which can be zoomed, nothing moves.

## What was decided where the brief is silent

- Lengths are in feet and inches, to the quarter inch, on a board that's 4,000 feet square.
- The outer half inch of a stall or its side space may be over the edge or on an obstacle, in level lots too, so that rounding can't cost a slanted row its stalls. (Dragging an aisle into an exact fit rounds it once more, which loses a corner stall at about one heading in a hundred.) Stalls are still drawn, painted and measured at full size.
- A car is assumed to be able to turn round in a two-way aisle, so a two-way dead end isn't a trap, even with angled stalls. Turning circles aren't checked.
- Aisles join where their center lines cross, or where one ends within half the other's width of its center line. A gate serves an aisle that runs through it, or that comes within 2 feet more than that of its middle. The way across has to be open, as an aisle does, and may run along the edge.
- A gate under 7 feet wide lets nobody in or out. That goes by the width that you typed, even where a short side draws it narrower.
- Cars cross the edge at a gate's middle, or where an aisle's center line runs through it. They need ground just outside that place, 7 feet wide and 7 feet out, with no pole, island or building on it. Up to half an inch is taken as touching. A gate with no such place is blocked, and no ground is kept between it and an aisle.
- A gate gets one check at most: too narrow, else blocked, else leads nowhere. Other gates still serve.
- A pole, an island or a building in the middle 7 feet of an aisle closes it there. Cars can drive over a drain.
- The lot's edge closes an aisle where its center line is outside, passes through a neck of under 7 feet, or crosses a fence that was traced as part of the edge. A center line that runs within an inch of one side of the lot is inside.
- A stall is "Blocked in front" if a pole, an island or a building stands anywhere on the aisle straight across from its mouth, or if the aisle hangs over the edge there. That's square to the aisle, even for an angled stall. What only touches that ground blocks nothing, and up to half an inch is taken as touching, to allow for rounding.
- The cost that a check gives is the stalls that open onto its own stretches. Those that are cut off further on have their own check.
- Where two rows overlap, or a stall is more than half an inch into another's room to back out, the aisle that was drawn first keeps its stall. The other "Overlaps another row".
- An accessible stall with no clear side space doesn't count at all. The quota and the least widths follow the 2010 ADA Standards. Slopes, signs, the path to the door and local codes aren't checked.
- An accessible stall that drops off the end of its row has no check beyond the quota. It comes back when there's room.
- When no stall counts and there's no other check to show, the check is "No stalls count yet". A plan that only loses some of its stalls can still be ready.
- Of the stalls, only those that count are painted, each up both sides and across its head. Lines within an inch of each other are one line. Arrows and symbols are in the paint total and the drawing, but have no tape measurements.
- Zero and End are each measured from the nearest side that they're beside and that gives a clear walk, starting at its nearer corner unless only the other's walk is clear. If no walk is clear, the nearest side is used and the directions add "This passes through a building." That isn't a check.
- Only a building stops a walk, even where the walk leaves the lot. It may run along a wall, or up to half an inch inside one, but not between two buildings that share a wall, since that's how an L-shaped one is drawn.
- An area's or a gap's paint is judged by the middle of its line. It may run between an island and the lot's edge, but as with a walk, not between two solid things that share a wall. A piece under 2 inches long is left out.
- A bar that lies along a line is part of that line, and isn't counted as hatching.
- Areas are renumbered when an earlier one is deleted, as aisles are. Where an area covers an aisle, a click on the aisle's center line selects the aisle, unless it's at the area's own middle.
- An area is measured along the longer side with fewer walks through buildings, or else the one that's in the lot. Its corners are the ones that you drew, even past the edge. It's on the crew sheet even if no stall counts, once the lot has an edge.
- A fire lane is blocked even by something that's in a part of it outside the lot.
- The only blue paint is a 4-foot square behind each accessible symbol, and nothing else on the crew sheet is blue. The board also colors the whole of an accessible stall, to make it easy to find.

Dragging slows to about 16 frames a second on a lot of 1,000 stalls, and further if it has hundreds of gaps.

## The code

| In site/src | |
|-|-|
| rules/ | From a `Plan` to stalls (packing), a network (roads, narrows, pinches, routes, traffic), verdicts (survey), checks (findings), no-parking ground (areas, gaps, zones, clipping), paint, each row's and area's feet of it (owners, shares) and tape. An area is saved as a kind of obstacle. Begin with survey.stet. Packing's lemmas are in rules/proofs/. |
| editing/ | Picking, snapping, dragging, the best fit and renumbering marks, as plain functions. |
| state/ | The open plan and its history, the tools, the camera and the photo. |
| views/ | What's drawn, with its styles and its page tests. labels.stet places the letters and tags. |

It uses Stet's look, data_table, panes, gestures, undo, uploads, icons, dialog, toasts, tabs, tooltips and shortcuts. It leaves two parts that might have fitted. extra/zoomable makes a drag pan, where here a drag mostly draws, so the board uses extra/gestures directly. widgets/menus isn't needed, since the few commands fit in the top bar.
