# Wheelchair Fit Preview

A web page that seats a figure of a care home resident in a wheelchair, and checks the result against the home's own tables, doors and bed. It has no server, and what you enter stays in your browser.

It opens on an example, in which a deep cushion leaves Margaret's feet off the floor and her knees against the dining table. Try a lower frame, or press **Start your own**.

1. **Resident.** Enter their measurements. The figure shows where the tape goes.
2. **Home.** Choose the clearances, and add each table, door and bed. Say whether each door takes a turn.
3. **Chair.** Choose the cushion, seat, wheels, armrests and footrests. Each option shows how many concerns it would add ("+1") and how many it would remove ("−2"), and the page can suggest a chair.
4. **Supplier list.** Print or copy the options, the open concerns and whatever is unchecked, in full or as a short list.

**Save file** and **Open file** pass a fitting between relatives and the therapist. A file is refused if it lacks any of the chair's nine choices, or how the resident moves the chair. Every tab shows the same fitting. The page asks before it removes a place or replaces a fitting, and does neither if another tab has changed it since it asked.

It's written in Stet, whose pages are experimental, and has been tried only in Chromium.

    stet run --watch    # serves it at http://127.0.0.1:8080
    stet test           # runs the tests, and with --scripts the one of high contrast mode too
    stet prove          # proves the claims
    stet release        # writes the site to site/dist

## What the owner has settled

- **Concerns are never netted.** An option shows those that it adds apart from those that it removes, and an overload is said in words.
- **Swing-away plates are swung aside** for someone who pushes with their feet.
- **A suggestion may give up furniture** only to seat someone better, and says what it costs.
- **A door that opens off a corridor is checked for the turn,** both in and out.
- **A file without the way of moving is refused,** and the sliders stay without numbers.
- **The sample range and the limits stay,** as stated rules of thumb.
- **"Every height" means the sitter's heights.**
- **Hoists stay out.**
- **Unchecked places stay in full on the short list,** so the supplier sees which measurement is missing.
- **A suggestion goes by the checks that can be made,** and may change a part that it can't check.
- **A check that lacks a measurement stays unchecked,** even where a misfit is certain.
- **"Usable" doesn't cover the door's own swing.**
- **A threshold is taken as typed,** so 2 means 2 mm.
- **A drawing needn't mark every concern.** Only a phone keeps the drawing from above in view.

## What it assumes

The brief gives no figures, so these were chosen for the page, and no clinician has reviewed them. The range is made up. The page prepares a talk with a supplier, and doesn't replace a trial in a real chair.

- A cushion sinks in proportion to the sitter's weight, until a fifth of it is left. The sinking is rounded down to a millimeter.
- The sitter is upright, with their shins vertical. A floor or a footplate that's too close lifts their knees.
- Someone who pushes with their feet, or with hands and feet, has swing-away plates swung aside in every scene. They aren't drawn, and their height isn't checked. The slider and the supplier's list say so, in a remark that isn't an unchecked point. A fixed footboard is always in place, so with one, "Feet to the floor" is worded as what would happen without it. It still says whether the seat is low enough to push from.
- At a table, the edge is 350 mm from the backrest. Armrests have to pass under it, or end before it, by the clearance.
- Hands on the push rims add 25 mm to each side.
- A bed is for a level, sideways transfer. Hoists aren't covered.
- The other limits, such as a threshold of 15 mm, are rules of thumb in site/src/rules/checks.stet. Each is shown with its check.
- A new fitting starts with clearances of 20 mm at tables and 25 mm on each side at doors. Nothing else that's measured has a default.

## Turning at a door

Each door has an approach.

- **With a turn,** it has a corridor width, and two more checks: "Turning in" and "Turning out".
- **Straight on,** it has neither. A corridor width that was typed is hidden and kept.
- **Not said,** both checks are unchecked, and the corridor width is hidden and kept. New doors start so, as do those in older files and browser storage. A file with an unknown approach is refused.

The chair makes a quarter turn on the spot, opposite the door's middle, about the middle of its rear axle, 60 mm ahead of the backrest. **Shunting back and forth may need less room, and the door's own swing isn't checked.**

- The *front reach* runs from the axle to the toes or any plates in place. The *back reach* is the rear wheel's radius, or 230 mm for the handles if that's more, or 530 mm when someone pushes. The supplier's "Length in use" is both reaches, without a helper.
- An end's *swing* is √(reach² + half width²), plus the door clearance.
- The end at the doorway swings into it, so it needs only its *tucked swing*: √(swing² − half opening²), but at least half the width plus the clearance.
- Turning in needs a corridor of the front's tucked swing plus the back's swing, and turning out the reverse. Exactly enough is fine.
- Half the width and each root are rounded up, and half the opening down. The root of a negative is 0.

A door with a turn is also drawn from above, in its scene and on the supplier's list. The drawing shows whichever turn needs the wider corridor, and the two checks give the numbers for each. On a phone, it's the drawing that stays in view while that door's corridor width has the focus.

## The short list

**Short list** shortens "Home" on the supplier's list, on the screen, on paper and in the copied text.

- A place that has a concern, or anything unchecked, keeps its drawings and measurements.
- The usable places are named in one line after those, in the order of their scenes, as in "Usable: Bedroom door, Bed". Places that share a name are each named. With none, there's no line.
- The clearances and the rest of the list stay as they are.
- The tick isn't part of the fitting, and isn't saved or printed. It lasts until its tab is reloaded.

## The rules that it keeps

These are proved for every chair in the range and every measurement, as statements about the model above. The claims about checks and verdicts are in site/src/rules/promises.stet, which starts again from the raw measurements. The others are beside their functions.

**Every height includes the cushion as compressed by the sitter.** The seat, soles, knees, elbows, shoulders and hanging palm are worked out from the top of the compressed cushion. So are the checks of the feet, the armrest height, the reach, the knees, the eating height and the bed. Armrests and footplates are fixed to the frame, so the body moves against them. A chair that's marked "Fits" never leaves the feet dangling. With plates that are swung aside, every height and check is as with no footrests, and there's room to push with the feet.

**A door or a table is usable only with the chosen clearance, to the millimeter.** A door is usable exactly when the wheels, hands, elbows and hips all have the clearance on both sides, its threshold is low enough, and either it's straight on or its corridor is wide enough for both turns. A table is usable exactly when the knees, armrests, sides, toes and any footplates that are in place all have it, and its top is low enough to eat at. When a bed is usable, and when a chair fits, are proved both ways too. Each check is made whenever it applies, and is held to its amount and its limits.

**A usable turn clears the walls and the door's frame.** Going in and going out, there's a spot to turn on where one end's corners keep the clearance from the far wall, the other's from both jambs, and the chair's side from the door's wall. The door itself, as it swings open, isn't checked.

**More room never makes a concern.** A check that's fine stays fine with a wider corridor, a wider opening or a smaller clearance.

**A missing measurement shows as unchecked.** A measurement counts as missing if its field is blank, isn't a whole number within the field's limits, or is one of a pair that's the wrong way round, such as a table's top and underside. Otherwise the checks use just what was typed.

- A check is unchecked exactly when a measurement that it needs is missing, or it's a turn at a door whose approach isn't said.
- A place with such a check is labeled unchecked, even if it also has a concern.
- A place needs every measurement of its own, and a table or a door needs its clearance too. Only a door that's straight on can do without a corridor width.
- A missing measurement that no check needs, such as the arm length of someone who is pushed, is still an unchecked point on the supplier's list.

**No place and no open point is left out.** However many places there are, each has one scene, with its own name, approach and measurements. A new one has no measurements, and replaces no other. The supplier's list has every concern and every unchecked point of every scene. Its only other points are the missing measurements that no check needs. The copied text has them all.

**The short list hides no problem.** Short or full, the copied text has every concern and every unchecked point. Each place is either given in full or gathered for the "Usable" line, never both. It's gathered exactly when the list is short and all of its checks were made and are fine. The line is there only if some are gathered, and has each of their names. That it names no other place is only tested, as are its wording and order.

**An option that would add a concern always counts it, whatever else it removes.** A concern is one check in one scene. It's added if it's a concern with the option and isn't now, and removed if the reverse. Both counts are exact, and they're never netted. A check that can't be made isn't counted, and the two sliders have no numbers. A cushion or a seat width, chosen or not, is called overloaded exactly when the weight is entered and is over its rating.

**A suggestion never changes the cushion,** since that's chosen to protect the skin. It has fewer concerns than the present chair, and no concern about how the person sits is new or larger. So it never gives up the rims that they push or, once their weight is entered, a frame that carries them.

- These rules cover only the checks that can be made. With the lower leg missing, a suggestion can leave the feet off the floor.
- It first shows each scene's labels before and after, and every concern that the chair would have, with the new ones marked. Which concerns those are, and which are new, is proved for each scene. The labels are only tested.

**A suggestion never leaves a concern that one change would clear at no cost,** and nor does "No better chair was found". One change is any option but the cushion, or any position of one slider. No cost means that it adds no concern, and makes none about how they sit larger. This holds with measurements missing too. The search may still miss a better chair that takes several changes at once.

**A suggestion never gives up a place unless it seats them better.** To give up a place is to give a concern to one that has none now, even if it has something unchecked. Better means fewer concerns about how they sit. Among the chairs that it weighs, it prefers the fewest concerns about how they sit, then the fewest places given up, then the fewest concerns in all. That order is only tested.

### Where the proofs stop

They begin at a fitting, with the text of its fields, and end at the labels, the supplier's list and its copied text. No claim covers what a button or a field does, or what the screen and the paper show. They take the range's figures and each field's limits from their tables, and the sentence for each point from the code that writes it. They say nothing about a call that panics or runs out of memory.

## What's only tested

- That what's typed reaches the right field of the right place, also from two tabs at once, and that a blank or mistyped field is itself marked unchecked.
- That the screens show every scene, check and point that they're given, with the right color and shape. One home in the tests has forty doors. On a wide screen, scenes that don't fit go on further rows, and more than five are counted above them.
- The drawings, the numbers on them, and the wording of each point, which only ever puts the feet where they're drawn.
- That each option is counted with the chair that it would give, and is shown with those counts and any overload. No number covers another or a label.
- That a file which lacks a choice or has an unknown approach is refused, and that every saved file opens.
- That a new door's approach isn't said, nor that of a door in an older file or browser storage.
- The rest of the supplier's list: the options, the heights, width and length under "In this chair", and each place's line under "Home".
- That ticking "Short list" changes nothing outside "Home", nor the fitting, its file or the browser's storage, and that a line of 43 names isn't cut off.
- That scrolling never changes the fitting, wherever it starts. A finger sets a slider by dragging it sideways, and the mouse and the keys set it too. Touch has only been emulated.
- Which drawing stays in view on a phone, and that it doesn't cover the field.
- That in high contrast mode, light or dark, whatever is chosen or current stands out and can be read. That mode has only been emulated.
- The range's figures and each field's limits.
- That a suggestion finds a chair which takes several changes at once, and puts back whatever didn't need to change.
- That a place can be added however a file has numbered the others.
- Saving, files, the questions before work is lost, fitting a phone's width, and that a turn's labels can be read on a phone and on paper.

A drawing needs every size, so it uses a typical one for any that's missing. That figure, swing or furniture turns gray, and no number is written from the guess.

## The code

- site/src/rules has the measurements, the range, the turn, the checks, what another chair would change, and the report. It has no vars or views.
- site/src/drawing has the scale drawings, in millimeters.
- site/src/views has the forms, the preview and the supplier's list. site/src/session.stet has the state.
- test has a Python script that drives Chromium in high contrast mode, which a page test can't turn on.

It uses Stet's look, tabs, dialogs, toasts, icons, zoomable, data_table (for the options) and the file button from uploads. It leaves out extra/panes, since the form has one useful width and moves under the drawing on a phone, and tooltips, since each hint is always on show, where a finger can't miss it. widgets/range_slider is for two thumbs, so the sliders are the browser's own, kept from moving under a scroll. The lists of a name and a value aren't tables, so they don't use data_table.
