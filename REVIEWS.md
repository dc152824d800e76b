# Reviews

## 2027-01-08, at 1abe458

I drove the built page in Chromium, with real mouse and key events.

- **Numbers.** On 243 random plans (6,998 stalls; turned lots, all angles, areas and accessible stalls), a separate model agreed with the crew sheet. The stalls were in the lot and off obstacles, the areas' paint stopped where it should, the three totals were right, the rows' and areas' feet added up to them, and the tape led to every stall and area.
- **Saved work.** None of these lost anything without warning: a field left half typed, Replace and then Undo, downloading and reopening, an odd name, empty and cut-off files, two tabs and full storage. Nothing panicked in 158 random edits.
- **Size.** Lots of 960 to 25,620 stalls.

Places below are in feet, with x to the right and y down. Sizes are the default ones, gates are 24-foot In and out, and aisles are two-way at 90°. A *lane* is an aisle with both rows off.

### Bugs, worst first

**1. Stalls count when the only way to them is a 4-foot gap between a building and the edge.**
- Input: a lot from (0, 0) to (150, 60), with a gate at (0, 12) and a building from (20, 4) to (60, 60). Lanes run from (0, 0) to (72, 0) and from (72, 0) to (72, 30), and an aisle from (72, 30) to (150, 30). 3B-4 is a van stall.
- Right: 0 stalls, and a check that aisle 1 is blocked. SPEC.md counts only stalls that connect to an entrance and an exit, and everywhere else a car needs 7 feet. With the building's outline traced as part of the edge instead, the page does say that.
- Seen: 13 stalls and "Ready to paint". It's the same with the first lane at y = 2 and a gap of 5½ feet. README.md's rules for obstacles and for the edge each let this through.

**2. A van stall counts with another stall across its mouth.**
- Input: a lot from (0, 0) to (160, 100), with gates at (0, 30) and (122, 100). Aisle 1 runs from (0, 30) to (92, 30), and aisle 2 from (122, 100) to (122, 18), each with only row A on. Row 2A is slid by 1 foot. 1A-10 is a van stall with its space on the driver side.
- Right: 1A-10 and 2A-9 don't both count. The van stall's mouth runs from x = 86 to 97, and 2A-9 stands right against it from x = 92, so a parked car leaves the van 6 feet. SPEC.md says that every stall can be entered and left. A pole at (94, 21) does make it "Blocked in front".
- Seen: 19 stalls and "Ready to paint", with 1A-10 as the lot's only accessible stall.

**3. Best fit paints a stall on ground that was left out.**
- Input: a lot from (0, 0) to (90, 60), with a gate at (0, 30) and an aisle from (0, 30) to (90, 30). Drag row 1A a foot to the left, and leave out the stall from x = 35 to 44, say for a dumpster. Select the aisle, and press Best fit.
- Right: the stall that's left out is the one from 36 to 45, as it is when the row is dragged to that very same position.
- Seen: the one from 27 to 36 is left out and hatched. The one from 36 to 45 counts and is painted, over 8 of the 9 feet that she left out. The page says only "That gained 1 stall."

**4. On the crew sheet, one corner's letter hides another that the directions need.**
- Input: corners at (0, 0), (120, 0), (120, 3), (240, 3), (240, 200) and (0, 200), with a gate at (0, 40) and an aisle from (0, 40) to (110, 40).
- Right: the letter B shows, since both rows' Ends read "From corner B, go 12' toward A". The last ticket asked for a hidden letter to be shown for just this reason, and paper can't be zoomed.
- Seen: C covers B. In a 400-foot lot, a 4-foot step in the edge or a 3-foot cut corner hides a letter wholly.

**5. On the crew sheet, rows that run up and down hide each other's names.**
- Input: a lot from (0, 0) to (300, 200), with a gate at (0, 15) and a lane from (0, 15) to (300, 15). Aisles run from y = 15 to y = 195 at x = 270, 210, 150, 90 and 30, drawn in that order.
- Right: each row's name can be read. It's how the crew finds the row that a tape and a "Paint:" line are for.
- Seen: the tags of head-to-head rows overlap. The names 2B, 3B, 4B and 5B are under their neighbors' tags, with only a part of the B left clear.

**6. The crew is told to paint arrows inside a building and outside the lot.**
- Input: bug 1's plan, with the building from (20, 16) to (60, 60) and the first two lanes meeting at (72, 12), so that the first runs from (0, 12). That leaves a usable 16-foot driveway.
- Right: every arrow that's drawn and counted is on the lot's pavement.
- Seen: "Ready to paint", with an arrow at (54, 17.5), inside the building, and another at (18, 17.5), partly in it. In bug 1's own plan, two of the 10 arrows under Quantities are 5½ feet outside the lot.

### For the owner to decide

- **Should an aisle have to fit a car?** With the table's two-way aisle set to 3 feet, bug 3's lot with a van stall has 19 stalls and is "Ready to paint". A gate that narrow is refused.
- **Should angled stalls count in a two-way dead end?** README.md assumes that a car can turn round. A 110-foot dead end at 45° is "Ready to paint", though one row can be entered only by turning round first, and the other left only by turning round after.
- **Who is paid for a shared line?** Of two like rows head to head, the first reads 288 ft and the second 198 ft. A crew that paints the second on an earlier night paints 288 ft, and is paid for 198.
- **Do very large lots matter?** Best fit froze the page for 2 seconds at 2,300 stalls, 18 seconds at 5,216 and over 6 minutes at 25,620. In a 1,000-foot lot, the rows' names on the sheet are a third of their usual size.
