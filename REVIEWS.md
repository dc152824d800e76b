# Reviews

Bugs 1, 2, 3, 6, 7 and 10 are mended. The other eight are open, and on each question for the owner, the behavior that's described stands.

## 2027-01-08, at 1abe458

I drove the built page in Chromium, with real mouse and key events.

- **Numbers.** On 243 random plans (6,998 stalls; turned lots, all angles, areas and accessible stalls), a separate model agreed with the crew sheet. The stalls were in the lot and off obstacles, the areas' paint stopped where it should, the three totals were right, the rows' and areas' feet added up to them, and the tape led to every stall and area.
- **Saved work.** None of these lost anything without warning: a field left half typed, Replace and then Undo, downloading and reopening, an odd name, empty and cut-off files, two tabs and full storage. Nothing panicked in 158 random edits.
- **Size.** Lots of 960 to 25,620 stalls.

Places below are in feet, with x to the right and y down. Sizes are the default ones, gates are 24-foot In and out, and aisles are two-way at 90°. A *lane* is an aisle with both rows off.

### Bugs, worst first

**1. Stalls count when the only way to them is a 4-foot gap between a building and the edge.**
- Input: a lot from (0, 0) to (150, 60), with a gate at (0, 12) and a building from (20, 4) to (60, 60). Lanes run from (0, 0) to (72, 0) and from (72, 0) to (72, 30), and an aisle from (72, 30) to (150, 30). 3B-4 is a van stall.
- Right: 0 stalls, and a check that aisle 1 is blocked. SPEC.md counts only stalls that connect to an entrance and an exit, and everywhere else a car needs 7 feet. With the building's outline traced as part of the edge instead, the page does say that.
- Seen: 13 stalls and "Ready to paint". It's the same with the first lane at y = 2 and a gap of 5½ feet. README.md's rules for obstacles and for the edge each let this through.

**2. A van stall counts with another stall across its mouth.**
- Input: a lot from (0, 0) to (160, 100), with gates at (0, 30) and (122, 100). Aisle 1 runs from (0, 30) to (92, 30), and aisle 2 from (122, 100) to (122, 18), each with only row A on. Row 2A is slid by 1 foot. 1A-10 is a van stall with its space on the driver side.
- Right: 1A-10 and 2A-9 don't both count. The van stall's mouth runs from x = 86 to 97, and 2A-9 stands right against it from x = 92, so a parked car leaves the van 6 feet. SPEC.md says that every stall can be entered and left. A pole at (94, 21) does make it "Blocked in front".
- Seen: 19 stalls and "Ready to paint", with 1A-10 as the lot's only accessible stall.

**3. Best fit paints a stall on ground that was left out.**
- Input: a lot from (0, 0) to (90, 60), with a gate at (0, 30) and an aisle from (0, 30) to (90, 30). Drag row 1A a foot to the left, and leave out the stall from x = 35 to 44, say for a dumpster. Select the aisle, and press Best fit.
- Right: the stall that's left out is the one from 36 to 45, as it is when the row is dragged to that very same position.
- Seen: the one from 27 to 36 is left out and hatched. The one from 36 to 45 counts and is painted, over 8 of the 9 feet that she left out. The page says only "That gained 1 stall."

**4. On the crew sheet, one corner's letter hides another that the directions need.**
- Input: corners at (0, 0), (120, 0), (120, 3), (240, 3), (240, 200) and (0, 200), with a gate at (0, 40) and an aisle from (0, 40) to (110, 40).
- Right: the letter B shows, since both rows' Ends read "From corner B, go 12' toward A". The last ticket asked for a hidden letter to be shown for just this reason, and paper can't be zoomed.
- Seen: C covers B. In a 400-foot lot, a 4-foot step in the edge or a 3-foot cut corner hides a letter wholly.

**5. On the crew sheet, rows that run up and down hide each other's names.**
- Input: a lot from (0, 0) to (300, 200), with a gate at (0, 15) and a lane from (0, 15) to (300, 15). Aisles run from y = 15 to y = 195 at x = 270, 210, 150, 90 and 30, drawn in that order.
- Right: each row's name can be read. It's how the crew finds the row that a tape and a "Paint:" line are for.
- Seen: the tags of head-to-head rows overlap. The names 2B, 3B, 4B and 5B are under their neighbors' tags, with only a part of the B left clear.

**6. The crew is told to paint arrows inside a building and outside the lot.**
- Input: bug 1's plan, with the building from (20, 16) to (60, 60) and the first two lanes meeting at (72, 12), so that the first runs from (0, 12). That leaves a usable 16-foot driveway.
- Right: every arrow that's drawn and counted is on the lot's pavement.
- Seen: "Ready to paint", with an arrow at (54, 17.5), inside the building, and another at (18, 17.5), partly in it. In bug 1's own plan, two of the 10 arrows under Quantities are 5½ feet outside the lot.

### For the owner to decide

- **Should an aisle have to fit a car?** With the table's two-way aisle set to 3 feet, bug 3's lot with a van stall has 19 stalls and is "Ready to paint". A gate that narrow is refused.
- **Should angled stalls count in a two-way dead end?** README.md assumes that a car can turn round. A 110-foot dead end at 45° is "Ready to paint", though one row can be entered only by turning round first, and the other left only by turning round after.
- **Who is paid for a shared line?** Of two like rows head to head, the first reads 288 ft and the second 198 ft. A crew that paints the second on an earlier night paints 288 ft, and is paid for 198.
- **Do very large lots matter?** Best fit froze the page for 2 seconds at 2,300 stalls, 18 seconds at 5,216 and over 6 minutes at 25,620. In a 1,000-foot lot, the rows' names on the sheet are a third of their usual size.

## 2027-01-08, at e282c98

The code is the same, so I looked where the review above didn't, again in Chromium. Its terms and defaults apply here, and its numbering goes on.

- **Tried, and found the bugs below.** Aisles on top of each other, gates in odd places, changing an earlier entry, typed lengths, the photo, and emulated touch.
- **Tried, and found nothing.** The example's sheet printed whole to a PDF, from dark mode. 110 random lots with one-way loops kept their count and checks when turned, and when traced the other way round. Nothing panicked in 2,700 random keys, clicks, touches and resizes. Keys pressed in a dialog, a shaky tap and a pinch changed nothing. A curved lot of 500 corners and 522 stalls opened, and gave its sheet, in under a second.

### Bugs, worst first

**7. A trap is "Ready to paint" once a second aisle is dragged back over it.**
- Input: a lot from (0, 0) to (150, 52), with a gate at (0, 26) and a one-way 45° aisle from (0, 26) to (150, 26). 1B-2 is a van stall. The check says "No arrows lead out", so choose Aisle and drag from (150, 26) back to the gate.
- Right: no stall counts, or there's a check. Cars go both ways on the same 13 feet, where her table asks for 22. With the first aisle set to Two-way instead, 0 stalls fit.
- Seen: 19 stalls and "Ready to paint". The crew gets 6 arrows, in three pairs that lie on each other and point opposite ways.

**8. The photo and its scale are erased if its file is moved.**
- Input: choose a PNG as the photo, and set its scale with the Tape. Rename the file on disk. Without reloading, go to Crew sheet and back to Layout.
- Right: the photo is still there, since the browser has its own copy. It is if the page is reloaded just after the renaming. Remove the photo asks first, because Undo can't bring it or its scale back.
- Seen: "That file isn't a picture that this browser can show." The photo is gone, even after a reload, and its saved width went from 600 feet back to 300.

**9. On a touch screen, a typed size is dropped by a tap on the board.**
- Input: bug 3's lot and aisle, with 1B-1 as a van stall and an island from (18, 0) to (27, 18). Tap the island, type 27 for its Width, and tap the grass, as one does to put the keyboard away.
- Right: the island is 27 feet wide and 16 stalls count, as after the same steps with a mouse.
- Seen: it's still 9 feet wide, with 18 stalls, "Ready to paint" and no message. Two of those stalls are on the island that she typed. A tap on another island drops the width too.

**10. Ordinary edits move a left-out stall, and paint its ground.** Bug 3 has this for Best fit alone.
- Input: a lot from (0, 0) to (150, 60), with a gate at (150, 30) and an aisle from (40, 30) to (150, 30). 1B-9 is a van stall, and 1A-5, from x = 76 to 85, is left out. Then either (a) drag the aisle's start to (4, 30), or (b) make 1A-1 a van stall.
- Right: no stall is painted on the ground that she left out, or the page tells her. In (a) the row only gains four stalls at its start, so every old line is where it was.
- Seen: in (a) the left-out stall jumps 36 feet, to x = 40, and so does the van stall. In (b) it moves to x = 83, a stall is painted over 7 of its 9 feet, and the plan is "Ready to paint".

**11. On the crew sheet, a fire lane's name hides a one-way lane's only arrow.**
- Input: a lot from (0, 0) to (180, 120), with a gate at (0, 30) and an aisle from (0, 30) to (168, 30). A one-way lane runs from (168, 30) to (168, 90), and two-way lanes go on to (12, 90) and (12, 30). A fire lane covers (156, 30) to (180, 90).
- Right: the arrow at (168, 60) shows. Only the drawing tells the crew where arrows go and which way they point. README.md lets a name cover one only if it has moved, and this one hasn't.
- Seen: "Fire lane 1" covers all of it, so nothing shows that the lane is one-way.

**12. A lot is cut short when it's traced over 2,000 feet from the photo's left side.**
- Input: a photo that's scaled to 3,000 feet wide, with a lot in it from (1850, 700) to (2150, 900). Trace the lot, and stretch the Tape across it.
- Right: a 300-foot lot, or a message. README.md gives the board as 4,000 feet square, and the photo can't be moved.
- Seen: the two right corners land at x = 2000, and the Tape reads 150'. There's no message, and nothing on the photo marks where the board ends.

**13. A length with a period after "ft" is misread.**
- Input: type `8ft.6in` as the 90° stall width in bug 3's lot, with 1B-1 as a van stall.
- Right: 8' 6", or a refusal.
- Seen: the field becomes 8' 0½", with 21 stalls and "Ready to paint". `8 ft. 6 in.` is refused.

**14. An SVG site plan is accepted as the photo, and never shown.**
- Input: press Choose a photo, and pick a valid SVG file.
- Right: it shows, or is refused with a message, as a damaged PNG is.
- Seen: a broken-image icon and no message. The panel goes on to ask for its scale.

### For the owner to decide

- **Should 7 feet of a gate have to be clear?** In bug 3's lot, with a van stall, move the gate to (0, 18) and put a building from (-20, 0) to (0, 26). Only 4 feet of the gate are open, yet 19 stalls count and the plan is ready. That follows your rule, since the aisle runs through the gate's very end, and the ground outside the curb beside it is clear.
- **Should a gate in an inner wall count as a way to the street?** Trace a 1-foot wall as part of the edge: (0, 0), (40, 0), (40, 60), (41, 60), (41, 0), (131, 0), (131, 62), (0, 62). Put a gate on each face at y = 30, and an aisle from (0, 30) to (131, 30), with 1B-7 as a van stall. The lot has no gate to the outside, yet 25 stalls count and it's ready.
- **How far apart are an angled side space's bars?** The sheet says "Bars about 3' apart", and gives no other spacing for them. At 45° they're 3 feet apart along the side line, but 1' 7" apart measured square, as all other bars are measured. The row is paid for 85 ft of hatching, where bars 3 feet apart come to about 45.
- **Should Escape in a text field throw away an unclosed edge?** Click some corners with Edge, begin to type the lot's name, and press Escape. All the corners go, and they aren't in Undo's history.
