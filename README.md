# Wheelchair Fit Preview

This web page helps relatives and a therapist choose a wheelchair for a care home resident. It seats a figure of the resident's size in the chair, checks the result against the home's own tables, doors and bed, and makes a list to take to the supplier. It has no server, so what you enter stays in your browser.

The range of parts is made up, and the limits are rules of thumb that no clinician has reviewed. The page prepares a talk with a supplier, and doesn't replace a trial in a real chair.

## Try it

Run `stet run --watch` in this folder, and open http://127.0.0.1:8080.

1. The page opens on the step **Chair**, with an example. Margaret's deep cushion leaves her feet 41 mm above the floor, and her knees too close to the dining table. So the chair has "1 concern", and the table is "Not usable".
2. Press **Suggest a fit with this cushion**. It offers a frame height of 340 mm in place of 400 mm. Press **Use this chair**. Now the chair "Fits", and the table is "Usable".
3. The garden door still has "1 unchecked". Go to **Home**, and enter 10 for its threshold. It becomes "Usable".
4. Go to **Supplier list**, tick **Short list**, and press **Print** or **Copy as text**. Besides her options and measurements, the copied text has these lines:

```
Open concerns
None in what was checked.

Unchecked
Every check was made.
```

For a real resident, press **Start your own**. Enter their measurements under **Resident**, where the figure shows where the tape goes. Under **Home**, choose the clearances and add each table, door and bed. Then choose the parts under **Chair**. **Save file** and **Open file** pass the fitting between relatives and the therapist.

## The rules, and how each is checked

A *place* is a table, a door or a bed. A *scene* shows the sitter in the chair, alone or at one place. A *concern* is one check that fails in one scene. A † marks an answer that the owner has settled.

What's **proved** holds for every chair in the range and every measurement. The proofs begin at a fitting, with the text of its fields, and end at the labels, the supplier's list and its copied text. They don't cover what a button or a field does, what the screen and the paper show, or a call that panics or runs out of memory. They take the range's figures, each field's limits and the wording of each point as given, so those are **only tested**. The files that are named below hold the claims, and are in site/src/rules.

### Sitting in the chair

The sitter is upright, with their shins vertical, and a floor or a footplate that's too close lifts their knees. A cushion sinks in proportion to their weight, rounded down to a millimeter, until a fifth of it is left. Armrests and footplates are fixed to the frame, so the body moves against them.

Someone who pushes with their feet, or with hands and feet, has swing-away plates swung aside in every scene.† A fixed footboard is always in place.

**Proved** (promises/heights.stet):

- Every height of the sitter† includes the compressed cushion: the seat, soles, knees, elbows, shoulders and hanging palm. So do the checks of the feet, the armrest height, the reach, the knees, the eating height and the bed.
- A chair that "Fits" never leaves the feet dangling.
- With plates swung aside, every height and check is as with no footrests, and there's room to push with the feet.

**Only tested:**

- Plates that are swung aside aren't drawn. The slider and the list say that their height isn't checked, in a remark that isn't an unchecked point.
- The feet are only ever said to be where they're drawn. With a footboard, "Feet to the floor" is worded as what would happen without it, which still says whether the seat is low enough to push from.

### What fits, and what's usable

The sample range and the limits stay as they are.† The limits, such as 15 mm for a threshold, are in checks.stet, and each is shown with its check. A table's edge is 350 mm from the backrest, and hands on the push rims add 25 mm to each side. A bed is for a level, sideways transfer, and hoists aren't covered.†

**Proved** (promises/verdicts.stet, each_check.stet and more_room.stet):

- A door is usable exactly when the wheels, hands, elbows and hips all have the chosen clearance on both sides, to the millimeter, its threshold is low enough, and it's either straight on or has a corridor that's wide enough for both turns.
- A table is usable exactly when the knees, armrests, sides, toes and any footplates in place all have the clearance, and its top is low enough to eat at. Armrests may pass under it or end before it.
- A bed is usable, and a chair fits, exactly when all of their checks are within their limits.
- Each check is made whenever it applies, and is held to its amount and its limits.
- A check that's fine stays fine with a wider corridor, a wider opening or a smaller clearance.

### Turning at a door

Each door has an approach. **With a turn,** it has a corridor width, and is checked for "Turning in" and "Turning out".† **Straight on,** it has neither. While the approach is **not said,** both checks are unchecked. Without a turn, a corridor width that was typed is hidden and kept.

The chair makes a quarter turn on the spot, opposite the door's middle, about the middle of its rear axle, 60 mm ahead of the backrest. Shunting back and forth may need less room. "Usable" doesn't cover the door's own swing.†

- The *front reach* runs from the axle to the toes or any plates in place. The *back reach* is the rear wheel's radius, or 230 mm for the handles if that's more, or 530 mm when someone pushes. The list's "Length in use" is both reaches, without a helper.
- An end's *swing* is √(reach² + half width²), plus the door clearance.
- The end at the doorway swings into it, so it needs only its *tucked swing*, which is √(swing² − half opening²), but at least half the width plus the clearance.
- Turning in needs a corridor of the front's tucked swing plus the back's swing, and turning out needs the reverse. Exactly enough is fine.
- Half the width and each root are rounded up, and half the opening down. The root of a negative is 0.

**Proved** (promises/turns.stet): Both checks follow these sums. At a usable door, going in and going out, there's a spot to turn on where one end's corners keep the clearance from the far wall, the other's from both jambs, and the chair's side from the door's wall.

**Only tested:** A new door's approach isn't said, and nor is that of a door in an older file or browser storage.

### Missing measurements

A measurement is missing if its field is blank, isn't a whole number within the field's limits, or is one of a pair that's the wrong way round, such as a table's top and underside. Otherwise the checks use just what was typed, so a threshold of 2 means 2 mm.† A new fitting has clearances of 20 mm at tables and 25 mm on each side at doors, and nothing else that's measured has a default.

**Proved** (promises/missing.stet, measures.stet, checks.stet and wording.stet):

- The checks get every measurement that isn't missing, and nothing in place of one that is.
- A check is unchecked exactly when a measurement that it needs is missing, even where a misfit is certain,† or when it's a turn whose approach isn't said.
- A place with such a check is labeled unchecked, even if it also has a concern.
- A place needs every measurement of its own, and a table or a door needs its clearance too. Only a door that's straight on can do without a corridor width.

**Only tested:** What's typed reaches the right field of the right place, also from two tabs at once, and a blank or mistyped field is itself marked unchecked.

### Options

Each option shows how many concerns it would add ("+1") and how many it would remove ("−2"). The two are never netted, and an overload is said in words.† The two sliders have no such numbers.†

**Proved** (effect.stet):

- Both counts are exact, so an option that would add a concern always counts it. A check that can't be made isn't counted.
- A cushion or a seat width, chosen or not, is called overloaded exactly when the weight is entered and is over its rating.

**Only tested:** Each option is counted with the chair that it would give, and is shown with those counts and any overload. No number covers another or a label.

### Suggestions

A suggestion goes by the checks that can be made, and may change a part that it can't check.† So with the lower leg missing, it can leave the feet off the floor. It may also miss a better chair that takes several changes at once.

**Proved** (suggestion.stet and effect.stet):

- It never changes the cushion, which is chosen to protect the skin.
- It has fewer concerns than the present chair, and none about how the person sits is new or larger. So it never gives up the rims that they push or, once their weight is entered, a frame that carries them.
- It gives up a place only to seat them better,† which means with fewer concerns about how they sit. To give up a place is to give a concern to one that has none now, even if it has something unchecked.
- It never leaves a concern that one change would clear at no cost, even with measurements missing, and nor does "No better chair was found". One change is any option but the cushion, or any position of one slider. No cost means that it adds no concern, and makes none about how they sit larger.
- For each scene, it works out every concern that the chair would have, and which of them are new.

**Only tested:**

- It first says what it costs,† by showing each scene's labels before and after, and those concerns with the new ones marked.
- Among the chairs that it weighs, it prefers the fewest concerns about how they sit, then the fewest places given up, then the fewest concerns in all.
- It finds some chairs that take several changes at once, and puts back whatever didn't need to change.

### Places and the supplier's list

**Short list** shortens "Home" on the screen, on paper and in the copied text. A place with a concern keeps its drawings and measurements. So does one with anything unchecked, so that the supplier sees which measurement is missing.† The usable places are gathered in one line after those, as in "Usable: Bedroom door, Bed".

**Proved** (fitting.stet and report.stet):

- However many places there are, each has one scene, with its own name, approach and measurements. A new one has no measurements, and replaces no other.
- The list has every concern and every unchecked point of every scene. Its only other points are the missing measurements that no check needs, such as the arm length of someone who is pushed, which are listed as unchecked. The copied text has them all, short or full.
- Each place is either given in full or gathered, never both. It's gathered exactly when the list is short and all of its checks were made and are fine. The line is there only if some are gathered, and has each of their names.

**Only tested:**

- The line names no other place. It follows the order of the scenes, names each of the places that share a name, and isn't cut off at 43 names.
- The tick changes nothing else on the list, not even the clearances. It isn't part of the fitting, isn't saved or printed, and lasts until its tab is reloaded.
- The list gives the right options, the right figures under "In this chair", and the right line for each place.

### Drawings, the screen and saving

All of these are **only tested.**

- The screens show every scene, check and point, with the right color and shape, and fit a phone's width. One home in the tests has forty doors. On a wide screen, scenes that don't fit go on further rows, and more than five are counted above them.
- The drawings are to scale, and their numbers are right, though a drawing needn't mark every concern.† It uses a typical size for any that's missing. That figure, swing or furniture turns gray, and no number is written from the guess.
- A door with a turn is also drawn from above, in its scene and on the list, for whichever turn needs the wider corridor, while the checks give the numbers for both. Its labels can be read on a phone and on paper. On a phone, and only there,† it's the drawing that stays in view while that door's corridor width has the focus, and it doesn't cover the field.
- Scrolling never changes the fitting, wherever it starts. A finger sets a slider by dragging it sideways, and the mouse and the keys set it too.
- In high contrast mode, light or dark, whatever is chosen or current stands out and can be read.
- The fitting is saved in the browser, and every tab shows the same one. The page asks before it removes a place or replaces a fitting, and does neither if another tab has changed it since it asked.
- Every saved file opens, and a place can be added however it has numbered the others. A file is refused if it lacks any of the chair's nine choices, lacks how the resident moves the chair,† or has an unknown approach.

## Known limits

- Stet's pages are experimental. This one has been tried only in Chromium, where touch and high contrast mode were emulated.
- With "No footrests", using a suggestion can reset the hidden footplate height, as from 110 to 50 mm, without listing that change.
- At a table whose top is as high as 1050 mm, the armrests' label is out of the drawing's frame. The check under it still gives the number.
- At an elbow height of 80 mm, the "elbow" and "seat" labels overlap.
- On A5 paper, or Letter on its side, a turn's drawing goes on the page after its caption and its door's name.
- With a resident's name of 300 letters, or 90 Chinese characters, **Save file** gives no file and no message in headless Chromium.

## The code

    stet test           # runs the tests, and with --scripts the one of high contrast mode too
    stet prove          # proves the claims
    stet release        # writes the site to site/dist

- site/src/rules has the measurements, the range, the checks, the suggestion and the report, with no vars or views. The claims in its promises folder start again from the raw measurements, and the others are beside their functions.
- site/src/drawing has the scale drawings, in millimeters, with the one from above in its overhead folder.
- site/src/views has the forms, the preview and the supplier's list, and site/src/session.stet has the state.
- The page tests are in site/src, with a file for each subject, and share helpers.tests. A page test can't turn on high contrast mode, so a Python script in test drives Chromium for that.

The page uses Stet's look, tabs, dialogs, toasts, icons, zoomable, data_table (for the options) and the file button from uploads. It leaves out extra/panes, since the form has one useful width and moves under the drawing on a phone, and tooltips, since each hint is always on show, where a finger can't miss it. widgets/range_slider is for two thumbs, so the sliders are the browser's own, kept from moving under a scroll. The lists of a name and a value aren't tables, so they don't use data_table.
