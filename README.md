# Parking Lot Striping Plan

This is a web page for planning how to repaint a parking lot. You trace the lot and drag out its aisles. The page packs straight or angled stalls along them, and follows the arrows to find traps. It gives you a stall count, the gallons of paint and a sheet of tape measurements for the crew.

It's written in Stet and has no server. Stet's pages are experimental, and this one has been tried only in Chromium.

## Running it

You need Stet and Node 22.15, and the tests need Chromium too.

    stet run --watch                   # serves it at http://127.0.0.1:8080
    stet prove --thorough              # proves the claims
    stet test --thorough --scripts     # runs the tests

The first visit opens an example that has one trap to mend.

1. Press **Select** on "Aisle 6 is a trap", and then **Two-way**. Now 118 stalls count, and the plan is "Ready to paint".
2. Open the **Crew sheet**. It has 16.6 gal of white, 0.8 gal of blue, 3,712 ft of lines, 414 ft of hatching, 26 arrows and 5 symbols.

## Planning your own lot

1. Press **New lot**, and trace the **Edge**, over a photo if you have one. Add gates, poles, drains, islands and buildings.
2. Drag out each **Aisle** the way that cars will drive, and set its direction and angle. Drag a row to slide it along its aisle, or press **Best fit**.
3. Click a stall to watch a car drive to it and out again, to make it accessible, or to leave it out.
4. Drag out a **Fire lane** or **Hatching** wherever nobody may park.
5. Put your own sizes and paint under **Dimensions**, clear the checks, and print the **Crew sheet**.

Drag the grass to pan, and use the wheel or two fingers to zoom. With no mouse, Tab to the board: the arrows move a crosshair, Enter clicks, and Space begins or ends a drag. **Help** lists the keys.

The browser keeps one plan, and you can download others as files. An edge that you haven't closed waits under **Edge** until you finish it, press Escape there or open another plan. The photo isn't part of a plan, so it isn't in those files, and Undo doesn't change it.

## The rules

A *solid* is a pole, an island or a building. An *area* is a fire lane or a hatched area. Cars drive over drains and areas. Lengths are in feet and inches, to the quarter inch, on a board that's 4,000 feet square.

### The half inch

Rounding mustn't cost a slanted row its stalls, so every lot, even a level one, is allowed half an inch in two ways.

- **Touching.** What's up to half an inch into something, or over the edge, only touches it, and the rules below ignore that. This goes for stalls, side spaces, room to back out, gaps, arrows, fire lanes, the ground outside a gate, an aisle's end, painted lines and walks. Stalls are still drawn, painted and measured at full size.
- **Slack.** A row may overrun its aisle by half an inch. The limits for necks, pinches, aisles that run against each other and arrows that repeat each allow that much too. At exactly 6' 11½", a pinch is open but a neck is closed.

### Stalls

A stall counts when all of these hold. Only those that count are painted.

- You haven't left it out, and it's on *free ground*. That's inside the lot, and off every obstacle, area and aisle, and off the ground kept for reaching an aisle.
- A route along the arrows leads to it from an entrance, and on to an exit.
- It has room to back out, which is the aisle straight across from its mouth, even for an angled stall. It's "Blocked in front" if a solid is there, or if the aisle hangs over the edge there.
- It overlaps no other stall that counts or its side space, and neither stall is in the other's room to back out. The aisle that was drawn first keeps its stall, and the other "Overlaps another row". Past an aisle's end, another row's side space may be in that room.
- If it's accessible, it has a side space on free ground, at the door that you chose.

The quota of accessible stalls follows the 2010 ADA Standards. So do the least widths, which are 8 feet for a stall, 5 for a side space, and 16 for a van stall with its side space.

### Marked stalls

A *mark* makes a stall left out, accessible or a van stall. It goes by the stall's number in its row.

- After Best fit, or a drag of either end of an aisle, each marked stall is within half a standard stall of where it was, measured from an end that didn't move.
- One that falls off its row comes back when there's room, without pushing the others any further than that. Until then it has no check beyond the quota.
- After you change a stall's kind or its side space, each other left-out mark in that row goes to the standard or left-out stall nearest its old place, one mark to a stall. Those nearer the row's start choose first. Accessible and van stalls keep their numbers.
- No other edit keeps a mark by its ground. Marks go along with a row that's slid or an aisle that's moved, and keep their numbers when an angle or a dimension changes. Even the half stalls can add up, so **ground that must stay bare needs a hatched area.**

### Aisles

Aisles join where their center lines cross, or where one ends within half the other's width of its center line. A car is assumed to turn round in a two-way aisle, so a two-way dead end isn't a trap, even with angled stalls.

A car needs 7 feet. So an aisle, or the *way across* to one from a gate or another aisle, is closed in these places:

- A solid is in its middle 7 feet, however slightly. An aisle may end against a wall.
- Its center line is outside the lot. One that runs within an inch of one side is inside.
- Its center line crosses a fence that was traced as part of the edge, or passes through a *neck*, where two parts of the edge are under 7 feet apart.
- Its center line passes through a *pinch*, where the edge and a solid are under 7 feet apart. Running along the edge counts as passing through.

A pinch is the ground square across from the edge, or the shortest line from a corner or a gate's end. A gate's opening makes no pinch, though its two ends can. Only the part of a solid that's in the lot makes one. An aisle that only ends in the nook where a solid meets the edge is open.

### Gates

- A gate under 7 feet wide lets nobody in or out. That goes by the width that you typed, even where a short side draws it narrower.
- A gate serves an aisle that runs through it, or that passes near its middle. Near is within half the aisle's width plus 2 feet, measured to the center line. The way across may run along the edge.
- Cars cross the edge at a gate's middle, or where an aisle's center line runs through it. They need a 7-foot square just outside that place, with no solid on it. A gate with no such place is blocked, and no ground is kept between it and an aisle.
- A gate gets one check at most: too narrow, else blocked, else leads nowhere. Other gates still serve.

### Checks

A plan is "Ready to paint" when it has no checks, even if it loses some stalls. If no stall counts and there's no other check, the check is "No stalls count yet".

- An aisle gets a check if any of it is blocked, or if over 2 inches of it is a trap or can't be reached. The cost that it gives is the stalls that open onto its own stretches, since those that are cut off further on have their own check.
- Two aisles *run against each other* if one lets cars go against the other's one-way arrows, they're within 15° of parallel, and their center lines are under 7 feet apart for over 12 feet. That's measured along whichever gives more, and even outside the lot. It costs no stalls, and two two-way aisles never get it.
- A fire lane is blocked if a solid is in it, even in a part that's outside the lot.
- There are also checks for an edge that crosses itself, an accessible stall that doesn't count, an angled van stall that unloads on the driver's side, the quota and the least widths.

### Areas and gaps

- A *gap* is the ground between two stalls that count in one row, beyond their side spaces. It's hatched, unless an aisle, the ground kept for reaching one, or a stall that counts or its side space is in it. Then all of it stays bare, as a row's ends do.
- A fire lane is a red outline. A hatched area or gap is a white outline with bars 3 feet apart, one of them through its middle. They're at 45° to the area's sides or the gap's aisle, and lean against angled stalls.
- That paint stops at the lot's edge, at solids, and at any earlier area or hatched gap. The order is fire lanes, then hatched areas, each by number, then gaps, by row.
- It's judged by the middle of its line. It may run along the edge or a wall, or between an island and the edge, but not between two solids that share a wall. A piece under 2 inches long is left out.
- Areas are renumbered when an earlier one is deleted, as aisles are. Where an area covers an aisle, a click on the aisle's center line selects the aisle, unless it's at the area's own middle.

### Arrows

- Arrows are 8 feet by 3, and are spread evenly along each aisle, wherever it's open.
- One is neither drawn nor counted if it's over the edge (even in a gate), on a solid, or on an earlier painted arrow that points the same way, within 15°. The others stay where they are.
- A two-way aisle has them in pairs, and loses both of a pair, so that it never looks one-way. An aisle can lose all its arrows, and no check says so.

### Paint

- A stall is painted up both sides and across its head. The only blue is a 4-foot square behind each accessible symbol. The gallons take in arrows and symbols, and each color is rounded up to a tenth of a gallon.
- Lines within an inch of each other are one line. It's counted once, and it's red if either is. A bar that lies along a line is part of that line, and isn't hatching.
- The crew sheet gives each row and area its feet of lines, of red lines and of hatching. A row's take in its side spaces and hatched gaps. Each is rounded to the nearest foot, and left out if that's 0. If all are, it reads "Paint: none".
- All of a shared line goes to a fire lane, else a row that has a stall or a side space on it, else a hatched area, else a row that has a gap on it. Between two of a kind, it goes to the first on the sheet, whichever is painted first.

### Tape measurements

- Each row and area has a Zero and an End. Arrows and symbols have no measurements.
- Zero and End are each measured from the nearest side that it's beside and that gives a clear walk, starting at the nearer corner unless only the other's walk is clear. If no walk is clear, the nearest side is used, and the directions add "This passes through a building." That isn't a check.
- Only a building stops a walk, even outside the lot. A walk may run along a wall, but not between two buildings that share one, since that's how an L-shaped one is drawn.
- An area is measured along the longer side with fewer walks through buildings, or else the one that's in the lot. Its corners are the ones that you drew, even past the edge. It's on the sheet even if no stall counts, once the lot has an edge.

### The crew sheet's drawing

- Nothing on the sheet is red or blue but the paint of those colors. The board also colors the whole of an accessible stall.
- A Zero's dot is always at its true place. A corner's letter stands aside, out of the lot, if it would touch a Zero or a small area.
- An area is *small* if its name is longer than it, or would hide over a quarter of it. Its name then goes beside it. So does a name that would touch a Zero, a letter, a tag, an accessible symbol or a small area.
- A letter or a name that has moved has a dotted gray line to its corner or area. It goes a little further to spare stalls, hatching and arrows, but may cover them. Where no place nearby is clear, it takes the one that hides the fewest things.
- A row's tag that would touch a small area slides to the nearest of its stalls where it's clear, if there is one. On the board, which can be zoomed, no label moves.

## What's proved, and what's only tested

A proof covers every call that returns. That a length fits the map is checked at run time, whenever one is rounded. The proofs only keep bad stalls out, so it's only tested that a good one counts. They also rest on two things that are only tested: the basic geometry (shapes, lengths and whether a point is in the lot), and that the page shows and prints the proved answers.

Below, a shape's *core* is all but its outer half inch.

| Subject | Proved | Only tested |
|-|-|-|
| Sizes | A stall or a side space takes up as much of its aisle as its width and angle call for, to within ⅜ inch. Its core lacks no more than half an inch before rounding, and each corner is then within 1¼ inches of the real one, each way. | Tests cover its depth, lean and place, that its core is inside it, and that half an inch keeps a flush row on a slant. |
| Stalls | A stall that counts isn't left out. Its core and its side space's are inside the traced edge, and off every obstacle, area and aisle. Its core is off those of the other stalls that count and their side spaces. Its side space is right beside it, at the chosen door. | Tests cover the reason that a lost stall is given, which width an aisle takes, and that the passenger's door is on the right. |
| Backing out | A stall that counts has room to back out that's inside the lot, with no solid in it and no other stall that counts. | Tests cover that room's size. |
| Routes | A stall that counts has a route from an entrance and a route to an exit. A stretch is a trap just when it has the first and not the second. Along an aisle, a route follows the arrows, and has no solid in its middle 7 feet, but for an inch at each end of a stretch. | Tests cover where aisles are cut and joined, that a clear stretch is open, and that the edge, necks, fences and pinches close one. |
| Gates | A route begins at a gate that lets cars in, and ends at one that lets them out. That gate is typed as at least 7 feet wide, is in reach of the route's aisle, and has no solid on the core of its square outside. | Tests cover where a gate sits, which way is out, that the way across is clear, and that a gate in reach does serve. |
| Checks | A plan with no checks has a stall that counts, and no stretch of over 2 inches that's a trap, blocked or out of reach. No solid is in a fire lane's core. Each accessible stall that's on its row counts, and the quota and least widths are met. | Tests cover shorter stretches, those let off as outside the lot, a fire lane's core, the quota's numbers, the other checks, and that a sound plan has none. |
| Areas and gaps | A hatched gap is off the cores of the stalls that count and their side spaces. Its own core is off the aisles and the ground kept for reaching them. Where a stretch is cut out of an area's or a gap's line, just that stretch goes. | Tests cover finding the gaps and those stretches, and laying out the paint. So it's only tested that this paint stays in the lot, and off solids and stalls. |
| Arrows | A counted arrow's core is inside the lot and off every solid. | Tests cover the other rules for arrows. |
| Lines | Apart from areas and gaps, the lines are just those of the stalls that count and their side spaces. Neighbors share the very same line, or have a side space between them. The totals take red lines, then white, then bars. They count an exact repeat once, and a line that lies along no other in full. | Tests cover lines that overlap without the very same ends, as head-to-head rows' often do. They also cover laying out the hatching, and that all of the areas' and gaps' paint reaches the totals. |
| Quantities | The gallons cover the lines, arrows and symbols, with less than a tenth over in each color. The rows' and areas' feet add up to exactly the totals, and rounding then moves each by 6 inches at most. | Tests cover that each row and area gets the right figure, and is on the sheet once. |
| Tape | Each walk is checked for buildings, and marked if that check finds one. | Tests cover that check, the choice of walk and the tape's readings. |

How many stalls a row holds, moving marks, snapping, Best fit, the labels and the checks' wording are only tested too. The broadest tests drive a car to every stall of generated lots, chalk the lines from the crew sheet to within an inch, and compare the totals with a model that paints a foot at a time.

## Known limits

Some things aren't checked:

- Turning circles, slopes, signs, the path to the door and local codes aren't checked.
- Nothing checks that two cars can pass, that all of a car's 7 feet are in the lot, or that the table's aisles are that wide.
- A gate serves even if a building outside covers most of it, so long as the square where cars cross is clear.
- A gate in an inner wall that's traced as part of the edge counts as a way to the street.

Laying out a lot has these faults:

- Dragging an aisle into an exact fit rounds it once more, which loses a corner stall at about one heading in a hundred.
- A way across that runs exactly along the edge may be closed at a corner, which can only cost stalls.
- Best fit may slide a left-out stall off the end of its row.
- A length with a period after "ft" is misread or refused, so that `8ft.6in` becomes 8' 0½".
- On a touch screen, a tap on the board drops a size that you've typed and not yet entered.
- Escape throws away an unclosed edge even from a text field, and Undo can't bring it back.

The crew sheet has these faults:

- Where two corners are a few feet apart, one's letter can hide the other's.
- The tags of head-to-head rows that run up and down can hide each other's names.
- A fire lane's name can hide an arrow, even a one-way lane's only one.
- The sheet says that bars are about 3 feet apart, but a side space's are spaced along its side line, so at 45° they're 1' 7" apart measured square.

The photo has these faults:

- If its file is moved or renamed while the page is open, the photo and its scale can be erased.
- A lot that's traced over 2,000 feet from the photo's left side is cut short, with no message.
- An SVG file is accepted as the photo, but never shown.

Very large lots are slow. Dragging drops to about 16 frames a second at 1,000 stalls, and further with hundreds of gaps. Best fit can freeze the page for seconds at 5,000 stalls, and for minutes at 25,000. In a 1,000-foot lot, the rows' names on the sheet are a third of their usual size.

## The code

It's in site/src, with each module's tests beside it. Begin with rules/survey.stet.

| Folder | What's there |
|-|-|
| rules/ | These plain functions go from a `Plan` (plan, dimensions, pieces) to stalls (packing), routes (routes, traffic, trip), verdicts (survey) and checks (findings). Then come no-parking ground (areas, gaps, zones, clipping), what's painted (markings, arrows), how much (layers, stripes, estimate), whose it is (owners, shares) and the tape. The half inch is in leeway, and the 7 feet in clearance. An area is saved as a kind of obstacle. |
| rules/roads/ | roads.stet builds the network from gates, junctions and legs. ground judges a path against the barriers, which are solids, pinches and narrows. slivers says which tiny legs get a check. |
| rules/proofs/ | This has packing's lemmas. |
| editing/ | Picking, snapping, dragging, the best fit and renumbering marks are plain functions too. |
| state/ | This has the open plan and its history, the tools, the camera and the photo. |
| views/ | This has what's drawn, with its styles. labels.stet places every letter, name and tag. |

Tests draw their plans with rules/sketch.tests, read them back with rules/answers.tests, and drive the page with driver.tests. test/paint_colors.mjs measures the blue and the red in a picture of the sheet.

The page uses Stet's look, data_table, panes, gestures, undo, uploads, icons, dialog, toasts, tabs, tooltips and shortcuts. It leaves two parts that might have fitted. extra/zoomable makes a drag pan, where here a drag mostly draws, so the board uses extra/gestures directly. widgets/menus isn't needed, since the few commands fit in the top bar.
