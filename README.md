# Wheelchair Fit Preview

A web page that seats a figure of a care home resident in a wheelchair, and checks the result against the home's own tables, doors and bed. It has no server, and what you enter stays in your browser.

It opens on an example, in which a deep cushion leaves Margaret's feet off the floor and her knees against the dining table. Try a lower frame, or press **Start your own**.

1. **Resident.** Enter their measurements. The figure shows where the tape goes.
2. **Home.** Choose the clearances, and add each table, door and bed.
3. **Chair.** Choose the cushion, seat, wheels, armrests and footrests. Each option shows how many concerns it would add or remove, and the page can suggest a chair.
4. **Supplier list.** Print or copy the options, the open concerns and whatever is unchecked.

**Save file** and **Open file** pass a fitting between relatives and the therapist.

It's written in Stet, whose pages are experimental, and has been tried only in Chromium.

    stet run --watch    # serves it at http://127.0.0.1:8080
    stet test           # runs the tests
    stet prove          # proves the claims
    stet release        # writes the site to site/dist

## What it assumes

The brief gives no figures, so these were chosen for the page, and no clinician has reviewed them. The range is made up. The page prepares a talk with a supplier, and doesn't replace a trial in a real chair.

- A cushion sinks in proportion to the sitter's weight, until a fifth of it is left. The sinking is rounded down to a millimeter.
- The sitter is upright, with their shins vertical. A floor or a footplate that's too close lifts their knees.
- At a table, the edge is 350 mm from the backrest. Armrests have to pass under it, or end before it, by the clearance.
- A door is approached straight on, so **room to turn isn't checked**. Hands on the push rims add 25 mm to each side.
- A bed is for a level, sideways transfer. Hoists aren't covered.
- The other limits, such as a threshold of 15 mm, are rules of thumb in site/src/rules/checks.stet. Each is shown with its check.
- A new fitting starts with clearances of 20 mm at tables and 25 mm on each side at doors. Nothing else that's measured has a default.

## The rules that it keeps

These are proved for every chair in the range and every measurement, as statements about the model above. Most of the claims are in site/src/rules/promises.stet, which starts again from the raw measurements.

**Every height includes the cushion as compressed by the sitter.** The seat, soles, knees, elbows, shoulders and hanging palm are each proved to be worked out from the top of the compressed cushion. Armrests and footplates are fixed to the frame, so the body moves against them. A chair that's marked "Fits" never leaves the feet dangling.

**A door or a table is usable only with the chosen clearance, to the millimeter.** A door is usable exactly when the wheels, hands, elbows and hips all have the clearance on both sides, and its threshold is low enough. At a usable table, the knees, armrests, sides, toes and footplates all have it. That a table with enough room is then marked usable is proved for its knee check, and only tested for the rest.

**A missing measurement shows as unchecked.** A check has no answer exactly when a measurement that it needs is missing, and a place with such a check is always labeled unchecked, even if it also has a concern. Any missing measurement of a table, door or bed leaves it unchecked. A number is only used if it's the one in the field, and within its limits.

**A suggestion never changes the cushion,** since that's chosen to protect the skin. It has fewer concerns than the present chair, and no more about how the person sits. The search isn't proved, and may miss a better chair: its answer is checked on every call, and dropped if it's no better.

## What's only tested

- All that the page shows: the drawings, the sentences, the numbers beside the options, and that the supplier's list leaves nothing out.
- That each field's text reaches the right place's checks, and that a blank or mistyped field is itself marked unchecked. That mark also covers a measurement that no check needs, such as the arm length of someone who is pushed.
- The limits for reach, seat size, armrest height, load, eating height and the bed, each at the last value that passes and the first that doesn't.
- Saving, files, two tabs at once, and fitting a phone's width.

A drawing needs every size, so it uses a typical one for any that's missing. That figure or furniture turns gray, and no number is written from the guess.

## The code

- site/src/rules has the measurements, the range, the checks and the report. It has no vars or views.
- site/src/drawing has the scale drawings, in millimeters.
- site/src/views has the forms, the preview and the supplier's list. site/src/session.stet has the state.

It uses Stet's look, tabs, dialogs, toasts, icons, zoomable, data_table (for the options) and the file button from uploads. It leaves out extra/panes, since the form has one useful width and moves under the drawing on a phone, and tooltips, since each hint is always on show, where a finger can't miss it. The lists of a name and a value aren't tables, so they don't use data_table.
