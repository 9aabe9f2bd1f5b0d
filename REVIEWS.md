# Reviews

## 2027-01-09, at 00ca77c

Three bugs were seen on the built page, in Chromium. None marks a place usable when it isn't, or loses data. Each input starts from the example.

### Bugs, worst first

**1. A suggestion gives up the bed, though she sits no better and no place becomes usable.**

- Input: she moves "With their hands". Give the dining table an underside of 690 and a gap between legs of 700, and the bed 550 for both heights. Add a table of 690, 720, 700 and 560. Choose frame height 460, "Self-propel 24 in", and swing-away plates at 110. The chair "Fits", the bed is "Usable", and both tables are "Not usable". Press "Suggest a fit with this cushion".
- Right: keep the bed, or find no better chair. What the owner settled in README.md is that a suggestion may give up furniture *to seat someone better*, and this chair already fits.
- Seen: it offers frame height 380 with plates at 50. The chair still "Fits", both tables are still "Not usable", and the bed goes from "Usable" to "Not usable", with the seat 99 mm below the mattress. The dialog does show that.

**2. With no hip width, a suggestion leaves the frame overloaded, and says that there's no better chair.**

- Input: enter a weight of 130, and clear the hip width. Ask for a suggestion, use it, and ask again.
- Right: a seat of 500 mm, whose frame carries 160 kg. That option shows "−1" and no "+", and choosing it clears the last concern. README.md rules out a suggestion from which one option would clear another concern at no cost, and said that a check which can't be made doesn't hold it back.
- Seen: the first suggestion keeps the 440 mm seat, rated for 125 kg. The second says "No better chair was found. You could try another cushion, or other furniture", and neither of those can help.

**3. The supplier's list says that feet on a fixed footboard rest on the floor.**

- Input: choose frame height 340 and "Fixed footboard", and enter a lower leg of 450.
- Right: the feet are on the board, 70 mm up, since "a fixed footboard is always in place" (README.md). The knees are lifted by one amount, 109 mm.
- Seen: one open concern says "The feet rest on the floor, which lifts the knees 39 mm", and the next "The feet rest on the footplates, which lifts the knees 109 mm". With her own lower leg of 430, the first reads 19 mm and is marked "Fine".

### For the owner to decide

- **Should a suggestion change a part that it can't check?** Choose frame height 340, clear the lower leg, and set the bed's lowest height to 550. It offers frame height 460, with no concerns "in what was checked". Enter her lower leg again, and her feet hang 101 mm above the floor. Likewise, with no weight, it swaps a 500 mm seat (160 kg) for a 440 mm one (125 kg). The dialog counts the unchecked points, but doesn't say that the change bears on them. Settle this along with bug 2, where it's cautious instead.
- **Should a certain misfit be a concern while a measurement is missing?** Clear the width across elbows, and give the garden door an opening of 600. The wheels alone are 640 mm wide, yet the door is only unchecked, and isn't among the open concerns.
- **Is "Usable" enough when the door's own swing isn't checked?** The example's bedroom door is "Usable" whichever way it opens. On the short list that's all the supplier sees of it, apart from the small print.
- README.md's question about unchecked places on the short list is still open. They stay in full, which hides nothing.

### What was tried

- 600 random fittings on the page, with their limits met or missed by a millimeter, against a separate model of the heights, tables, doors, turns and beds. All agreed. 200 more, with fields blank or at their extremes, caused no panic.
- 8,500 random suggestions, each against every single option and slider notch. The only misses were 20 cases of bug 2.
- Odd numbers in a field, and shared, blank, Arabic and 300-letter names on the short list, its copied text and its print styles.
- Files that are cut short, doubled, start with a byte order mark or repeat a place, and the same file twice. Full storage. A second tab that changes things under an open question or suggestion.
- Tapping between places at 390 by 800 px, with no on-screen keyboard. A home with 300 more doors, where the slowest step took 2.3 s.

One blemish: at a table whose top is 1050 mm high, the drawing's "armrest room" label is out of the frame. The check under it still gives the number.
