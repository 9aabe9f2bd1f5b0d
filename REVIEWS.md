# Reviews

The six bugs below have been fixed, and README.md has the owner's answers to the questions. The blemishes remain.

## 2027-01-09, at 00ca77c

Three bugs were seen on the built page, in Chromium. None marks a place usable when it isn't, or loses data. Each input starts from the example.

### Bugs, worst first

**1. A suggestion gives up the bed, though she sits no better and no place becomes usable.**

- Input: she moves "With their hands". Give the dining table an underside of 690 and a gap between legs of 700, and the bed 550 for both heights. Add a table of 690, 720, 700 and 560. Choose frame height 460, "Self-propel 24 in", and swing-away plates at 110. The chair "Fits", the bed is "Usable", and both tables are "Not usable". Press "Suggest a fit with this cushion".
- Right: keep the bed, or find no better chair. What the owner settled in README.md is that a suggestion may give up furniture *to seat someone better*, and this chair already fits.
- Seen: it offers frame height 380 with plates at 50. The chair still "Fits", both tables are still "Not usable", and the bed goes from "Usable" to "Not usable", with the seat 99 mm below the mattress. The dialog does show that.

**2. With no hip width, a suggestion leaves the frame overloaded, and says that there's no better chair.**

- Input: enter a weight of 130, and clear the hip width. Ask for a suggestion, use it, and ask again.
- Right: a seat of 500 mm, whose frame carries 160 kg. That option shows "−1" and no "+", and choosing it clears the last concern. README.md rules out a suggestion from which one option would clear another concern at no cost, and said that a check which can't be made doesn't hold it back.
- Seen: the first suggestion keeps the 440 mm seat, rated for 125 kg. The second says "No better chair was found. You could try another cushion, or other furniture", and neither of those can help.

**3. The supplier's list says that feet on a fixed footboard rest on the floor.**

- Input: choose frame height 340 and "Fixed footboard", and enter a lower leg of 450.
- Right: the feet are on the board, 70 mm up, since "a fixed footboard is always in place" (README.md). The knees are lifted by one amount, 109 mm.
- Seen: one open concern says "The feet rest on the floor, which lifts the knees 39 mm", and the next "The feet rest on the footplates, which lifts the knees 109 mm". With her own lower leg of 430, the first reads 19 mm and is marked "Fine".

### For the owner to decide

- **Should a suggestion change a part that it can't check?** Choose frame height 340, clear the lower leg, and set the bed's lowest height to 550. It offers frame height 460, with no concerns "in what was checked". Enter her lower leg again, and her feet hang 101 mm above the floor. Likewise, with no weight, it swaps a 500 mm seat (160 kg) for a 440 mm one (125 kg). The dialog counts the unchecked points, but doesn't say that the change bears on them. Settle this along with bug 2, where it's cautious instead.
- **Should a certain misfit be a concern while a measurement is missing?** Clear the width across elbows, and give the garden door an opening of 600. The wheels alone are 640 mm wide, yet the door is only unchecked, and isn't among the open concerns.
- **Is "Usable" enough when the door's own swing isn't checked?** The example's bedroom door is "Usable" whichever way it opens. On the short list that's all the supplier sees of it, apart from the small print.
- README.md's question about unchecked places on the short list is still open. They stay in full, which hides nothing.

### What was tried

- 600 random fittings on the page, with their limits met or missed by a millimeter, against a separate model of the heights, tables, doors, turns and beds. All agreed. 200 more, with fields blank or at their extremes, caused no panic.
- 8,500 random suggestions, each against every single option and slider notch. The only misses were 20 cases of bug 2.
- Odd numbers in a field, and shared, blank, Arabic and 300-letter names on the short list, its copied text and its print styles.
- Files that are cut short, doubled, start with a byte order mark or repeat a place, and the same file twice. Full storage. A second tab that changes things under an open question or suggestion.
- Tapping between places at 390 by 800 px, with no on-screen keyboard. A home with 300 more doors, where the slowest step took 2.3 s.

One blemish: at a table whose top is 1050 mm high, the drawing's "armrest room" label is out of the frame. The check under it still gives the number.

## 2027-01-09, second review, at bda4e57

This looked where the review above didn't. Its three bugs are still open, since no code has changed. Three more were seen on the built page, in Chromium. None marks a place usable when it isn't. Each input starts from the example.

### Bugs, worst first

**4. For a fully measured resident, the page finds "no better chair" and leaves the frame overloaded, though the next seat up costs nothing.**

- Input: enter a weight of 130 and a hip width of 490. Give the garden door an opening of 800 and a threshold of 0. Choose frame height 380, seat width 470 and armrest height 240. All four places are "Usable", and the chair has two concerns: the seat is 20 mm narrower than the hips, and the frame is rated for 125 kg. Press "Suggest a fit with this cushion".
- Right: the 500 mm seat, which shows "−1" and no "+". Choosing it clears the overload, brings the seat to 10 mm wider than the hips, and keeps all four places usable. README.md says that for a fully measured resident, no one option would clear another concern at no cost.
- Seen: "No better chair was found. You could try another cushion, or other furniture." Unlike in bug 2, nothing is missing.

**5. On a phone, scrolling the "Chair" step can change the chair.**

- Input: at 390 by 800 px, with Chromium's emulated touch screen, choose frame height 340, so that the chair "Fits". Scroll with a finger that moves straight up, and happens to start on the "Armrest height" slider, near its right end and away from its knob.
- Right: the page scrolls and the chair stays as it was, as it does when the finger starts on a size or a kind of wheel.
- Seen: the page scrolls, and the armrest height goes from 270 to 350 mm. That's saved, and there's no undo. The drawing that stays in view shows no concern, and the first plain warning is on the supplier's list, which now asks for 350 mm. The same swipe took "Footplate height" from 70 to 190 mm. This may be how Chromium treats any slider, and it wasn't tried on a real phone.

**6. In high contrast mode, nothing shows which seat width, seat depth or frame height is chosen.**

- Input: open "Chair" with forced colors on, as Windows' contrast themes set them. It was emulated, both light and dark.
- Right: 440, 440 and 400 stand out from the other sizes, as the chosen cushion does.
- Seen: every size looks the same. The lack of a "+" or "−" doesn't tell either, since depth 410 and height 420 have none. The present step's name, "Chair", can't be read: it's white on pale gray, or black on near black.

### For the owner to decide

- **Should a very low threshold be questioned?** Type 2 for the garden door's, meaning 2 cm, and the door is "Usable", though 20 mm is over the limit. The field does say "mm". But the page catches centimeters in most other fields, and here the slip gives a wrong "Usable".
- **Should a suggestion find what one notch of a slider would mend?** Choose frame height 340. Enter an elbow height of 199 and a table clearance of 110, and give the dining table an underside of 715 and a gap between legs of 1000. It says "No better chair was found", yet armrest height 260, in place of 270, makes the table "Usable" and leaves no concern. The sliders have no numbers, so nothing else points to it. README.md allows a miss, and this one was only seen with a clearance over 100 mm.
- **Should a table's drawing show every reason that it isn't usable?** With frame height 340, an underside of 700 and a gap between legs of 600, the table is "Not usable", and every mark on its drawing is green or plain. Only the words give the reason.
- **Should the drawing from above stay in view on a tablet too?** At 1024 by 768 px, a corridor of 1100 gives what the ticket mended for phones: "Not usable" beside the drawing from the front, where nothing is wrong. The one from above starts at the foot of the window.

### What was tried

- 9,300 suggestions on the page, each against a separate search that changes all the parts together. In 2,500 ordinary homes, none was beaten. In about 2,200 homes made tight on purpose, 12 were: one as in bug 4, ten by lower armrests, and one by two changes at once.
- Printing to PDF on A4, A5 and Letter on its side, from dark mode, straight after copying, and with 42 gathered names and pages of notes. Nothing was lost.
- The drawings' labels for 500 residents of ordinary sizes on the list, and 200 on a phone. None was cut off or covered another.
- Six screens from 320 px wide to a tablet, including a phone on its side and one as short as a keyboard leaves it. Tabbing both ways through "Resident" never hid the focused field.
- Real key presses, an input method, and Ctrl+Z after opening another file. Double clicks on "Next", "Add door", "Remove" and the suggestion's buttons. Going back to the page after another tab had changed it. Storage that's blocked or unreadable, and odd names in "Save file".

Blemishes:

- With "No footrests", using a suggestion also resets the hidden footplate height, as from 110 to 50, and doesn't list that change.
- On A5, or Letter on its side, a turn's drawing goes on the page after its caption and its door's name.
- At an elbow height of 80, the "elbow" and "seat" labels overlap.
- With a resident's name of 300 letters, or 90 Chinese characters, "Save file" gave no file and no message in headless Chromium.
