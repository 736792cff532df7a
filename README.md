# The Serpent Draws Tighter

This is a web page for making contour prints. You draw a loop, as tangled as you like, and it becomes a serpent swallowing its tail. The serpent moves fastest where it bends most, which is called curve shortening. As it shrinks, it sheds patterned skins, and they build into a shaded print of the shape that you drew.

It's HTML and SVG, written in Stet. Stet's pages are experimental, and this one has only been tried in Chromium.

## Make a print

You need Stet, and Node 22.15 or later. Run this command in the project's folder, and leave it running.

    stet run --watch

Then open this link in a browser.

<http://127.0.0.1:8080/#woad.scales.steadily.draw-0-3434s434s4s434s4>

You'll see an orange serpent lying round a dark blue square. It rounds off its corners and shrinks toward the middle, leaving bands of scales that grow paler as they go in. After about 35 seconds it's a tiny coil, and the list beside the sheet says "Tiny" and "50 skins". If your browser asks for less motion, press **Play** to start it.

To make a print of your own:

1. Press **Clear**, and drag on the sheet to draw a loop. It hatches when you let go. You can draw more loops inside it or round it.
2. Tap the sheet to put a pin in a serpent's way. Tap a pin to pull it out, or drag it to move it.
3. Choose an ink, a pattern, and how often the serpents shed. The slider traces a skin on the sheet.
4. Press **Download as SVG** to keep the print, or **Copy a link** to share it.

You can also turn on **Draft** to build a shape in pieces before it hatches, or choose a **symmetry** to have each stroke mirrored or repeated round the middle 2 to 12 times. With the keyboard, the arrows move a pen, Space starts or ends a loop, and Enter pins.

## What's proved, and what's only tested

Time passes in small steps, called ticks. Nothing is proved but what this section says. Most of the proofs are about what one tick, stroke, pin, pull or move does to the sheet. Undo, Replay, Clear, an example, a link and a new spacing swap the whole sheet for another, and are only tested. So are measuring a length or an area, and that the page passes on what you did.

**A stroke that crosses itself is split into simple loops before it moves.**

- Proved: the smoothed outline that hatches never crosses or touches itself, and is at least 12 cm long and 6 cm² in area. Each such outline becomes the body and first skin of a serpent, while there's room.
- Checked at run time: that a plain stroke's tracing closes up and stays on its grid, and that a symmetric stroke's outline never crosses or touches itself, by a check that's proved. If any of those failed, the stroke would end in a panic. That none fails is only tested.
- Only tested: that the loops are the stroke's own and none is missing, and that they keep apart from each other and from living serpents. The proof that two loops share no corner covers just one level of a plain stroke's nesting, before smoothing.

**Each skin is shorter than the one before, and skins are numbered without gaps.**

- Proved: both of those. The length is that of the skin's own outline, and is checked at every shedding. No tick, stroke, pin, pull or move removes a serpent, or removes or changes a skin.

**No skin is covered by the print of a serpent that went round its own when it was shed.**

- Proved: no skin is printed under a serpent that was found to go round it, and as many skins are printed as were shed.
- Checked at run time: that there's such an order. If serpents were found to go round one another in a ring, the sheet would end in a panic. Bodies that never cross can't do that.
- Only tested: finding which go round which, that each skin is printed once, and that the sheet and the downloads follow that order.

**A serpent never gets longer.**

- Proved, because it's checked at every tick: that, and so it's never longer than its last skin. A step that would lengthen a body is tried again with more care, or else not taken.
- Only tested: that it does shorten, until it's tiny or taut.

**A serpent sheds at regular intervals.**

- Proved: each tick makes every moving serpent one tick older. It sheds only at its interval, a number of ticks that never changes, and then just if it's a millimeter shorter than its last skin, so one that's nearly taut may miss a turn.
- Only tested: how long the interval is, for each spacing.

**A serpent stops when it's tiny or held tight by pins.**

- Proved: it's called tiny just when it's 8 cm long or less.
- Proved: it's called held only when it has shortened by under 0.01 mm in its last 20 ticks, and was last found touching a pin or another serpent. If it touches another, it waits until they're all still.
- Proved: once it has been counted as still for 20 ticks, one that goes round two pins is held if it touches pins alone. If it touches another serpent, it's held when all are still and one that goes round two pins touches a pin.
- Proved, because it's checked at every tick: no serpent is held unless it goes round at least two pins, and some held serpent was found touching a pin.
- Proved: a stopped serpent neither shifts nor sheds. A held one stays held until a pin is pulled or moved, and that wakes every one.
- Only tested: finding what it touches and which pins it goes round, that a held body is taut, and that every sheet comes to rest. One that goes round fewer than two pins ends up tiny.

**A symmetric stroke hatches whole, and its copies fare alike and are shaded alike.**

- Proved: all of its loops hatch if there's room for them all, and otherwise none.
- Proved: every other serpent on a sheet has its shading reversed, but a symmetric stroke's serpents are all shaded as its first would be alone, and reversed once for each of that stroke's loops that they're found to be inside. No serpent's direction of shading ever changes.
- Proved: the mirrored copy of the line that you draw is exact.
- Only tested: finding which loops are inside which, and that on an empty sheet, turning or mirroring what it hatches gives the same serpents.

**A draft loses nothing by itself.**

- Proved: adding a piece puts it at the end and keeps the rest, Take back removes just the last piece or corner, and Discard all of them. A snapped corner is on the nearest point of the grid.
- Proved: only those three, Hatch, Undo and Redo can hand the page a new draft. Hatch does so only if its stroke is reported to have hatched a serpent. Adding, taking back and discarding save nothing themselves but the draft. Its bookmark, which says where the sheet is waiting, is saved afterward.
- Only tested: that the report is right, and what Undo and Redo bring back.

**A reload doesn't change what Hatch makes of a draft,** unless another tab has changed the draft or its drawing.

- Proved: Hatch makes no stroke while the sheet is on its way back to where it was waiting.
- Only tested: that the bookmark is kept up to date, which draft and drawing it's good for, and that the sheet comes back to just that moment.

**A move never adds or loses a pin, and moves no other.**

- Proved: that, at the moment of each move, whether it's new or replayed, and even with all of the pins in. The pin arrives, unless it's no longer on the sheet or another is at that very place, and then nothing changes.
- Proved: letting go of a pin that's found to be in hand is read as a move of that pin if it's found to have gone anywhere, and otherwise as a pull of it. Either is refused if the pin has left the sheet. No other gesture is read as a move.
- Only tested: finding whether a pin is in hand, and telling a drag from a tap. The tests can't see the mouse's hand, and read the class that sets it.

**A drawing is recorded and saved.**

- Proved: each pin, pull, move and stroke that hatches is recorded with its tick, and stays in the record. That doesn't say what it will do when it's replayed (see [Limits](#limits)).
- Proved: no stroke or tick moves a pin, and a pull takes out only its own.
- Proved: if the browser refuses a save, the page says so. A link that opens is within the limit on points.
- Proved: the list of earlier drawings never has more than eight. A drawing that's added is then in the list, and taking one out loses no other. Adding to a drawing that's listed, or undoing that, costs no other its place.
- Only tested: that adding a drawing loses none but the oldest, that the record is what's saved, and that whatever is saved or linked opens again.

**These are only tested.**

- The motion is curve shortening: a circle, an ellipse and a horseshoe move as the theory says.
- A free serpent's bands are equal in area, to within 3%, between skins that have no bend under 1 cm in radius.
- No body crosses itself or another, and none passes through a pin, on random scribbles and while strokes and pins come and go, or pins are moved.
- A drawing gives exactly the same print from a replay, a reload, a link or the earlier drawings.
- The page's gestures, figures, chart and download show what the rules worked out, and the sheet fits the window.

## The other rules

These settle what SPEC.md leaves open. The sheet is 1,000 mm across.

### Strokes

- The serpents wait while you draw or carry a pin. Your first stroke replaces the opening example.
- Escape drops a stroke. The keyboard's is also dropped by tabbing off the sheet, and a drag by leaving the window.
- A plain stroke is closed by a straight line. A stroke is cut where it crosses a living serpent or comes within about 1.5 cm of one, so that bodies never cross. A tiny serpent is in nobody's way.
- The loops are traced on a 2.5 mm grid, which is square, or a wheel of rings and spokes for a symmetric stroke. Those that are too small are dropped as slips of the hand.
- A stroke that circles one place more than eight times gives only eight loops there, or three if it retraces the very same line, and the page says that turns were left out.
- If a stroke hatches nothing, but would have on an empty sheet, the page says that it was too close to a serpent.

### The flow

- A tick is 3 steps of the flow. A serpent that's held back pulls harder, and takes up to 48, so that a lone one is taut in seconds and not minutes. It doesn't if it's just waiting for a closely nested one to draw away.
- On the screen, the pace of the ticks follows the widest serpent that's moving.
- No part of a serpent goes more than 4 mm in a tick, so at sharp bends it falls behind the theory. A five-pointed star's first band has 59% of the area of the later ones, and a long sliver's bands may never even out.
- Pins snag from either side, and one that's put right on a body's line may end up on either. A serpent doesn't swell to make room for a pin that's put close to it.
- A thin tip slips out from between pins that it isn't hooked round. If it's wedged for 10 ticks all the same, and goes round fewer than two pins, it brushes right past them.
- A serpent that's wrapped round a held one is held too.

### The print

- Skin 1 is the shape that was drawn. Where a body swells outside that shape, its skins are only faint lines.
- The widest serpent is underneath, going by the area that each hatched with, and a serpent's later skins are always above its earlier ones.
- A skin that has to be above another serpent is raised no higher than it must be. But the serpents inside it rise with it, old skins and all.
- "Skins only" leaves the bodies, coils and pins out of the download.

### Moving a pin

- With Draft off, a drag that starts on a pin moves it, and draws nothing. "On a pin" means near enough that a tap there would pull it, and the nearest wins. The mouse shows a hand there. With the keyboard, Space picks it up, the arrows carry it, and Space or Enter sets it down.
- The pin is shown under the pointer, and is lifted over any body on the way. It lands where it's let go, to the nearest millimeter, from 20 to 980.
- A press that never goes anywhere is a tap, and pulls the pin. One that goes away and comes back is a move, and so is a drag outward from the margin. If that leaves the pin just where it was, nothing happens.
- A pin that's let go within a tap's reach of any other goes back, and the page says why. Whatever drops a stroke puts it back too. If it leaves the sheet while it's in hand, as by Undo or Replay, the page says so, whether or not it had been carried anywhere. None of those is a step to undo.
- For a stroke, what counts is whether Draft is on when you let go. But a pin that's picked up with Draft off stays in hand, even if Undo brings a draft back.

### Drafts

- While Draft is on, a drag or Space adds a freehand piece, and a tap or Enter adds a corner and touches no pin. Straight lines join them in order. Escape drops only the piece in hand.
- With Snap, a new corner goes to a 25 mm grid, which runs from 25 to 975. Freehand pieces don't snap.
- Hatch makes the draft one stroke, and empties it. If nothing hatches, the page says why, and the draft stays.
- While the draft has anything in it, the serpents wait and Draft stays on. It's still on once the draft is empty. The opening example fades behind a draft, and Hatch replaces it.
- Until it's hatched, a draft changes no serpent, skin, pin or saved drawing, and is in no link or download.
- A draft outlasts a reload, Clear, an example, a link and an earlier drawing. Each open tab has its own, and the one that was changed last is saved.

### Symmetry

- The choice applies to the draft and to new strokes, and each stroke keeps the symmetry that it hatched with. Pins are never copied.
- With turns, a point over 480 mm from the middle counts as moved straight in to that circle, for all of the rules below. The draft keeps the point itself.
- Each copy is on the sheet, and within a millimeter of its true place. What's shown while you draw is the stroke that's made.
- A line that ends 40 mm or less from its start closes on itself, and so does each copy. They all go round the same way, and are split together, as one stroke.
- Any other line joins its copies in one outline. With Mirror, end joins end and start joins start. With turns, each end joins the start of the nearer neighboring copy, clockwise on a tie.
- One wedge decides for every copy. The stroke is sampled in one wedge of the sheet, or one half with Mirror, at points up to 3 mm apart, and that's repeated all round. Two parts are joined just where a chain of neighboring points inside the stroke links them. So a neck or a gap under about 5 mm may be joined or parted, but it's the same in every copy, and a loop near the least size hatches in every copy or in none.
- No point is within 6 mm of the middle. So petals that meet only there hatch apart if there's 20° between them, and their tips stop that far short. A neck through the middle needs to be 14 mm wide to be sure of holding.
- A living serpent cuts only the copies that come near it. Copies may move a little differently.
- Copies that lie on one another count as retracings, so a shape that's already symmetric gives up to three nested loops, or four where its copies don't quite coincide.

### Undo

- The last 50 steps can be undone, until the page is reloaded.
- A move is one step, and so is each change to a draft. Undoing one of those changes leaves the serpents where they are, unless it was Hatch.

### Saving

- Your drawing is saved in the browser. Pins in the opening example aren't saved, except with a draft.
- Clear or an example replaces the saved drawing, and so does a stroke, a pin or a move on a linked print, or on another tab's drawing. A link, an ink, a pattern or a spacing never replaces its strokes and pins.

### Reloading

- The symmetry outlasts a reload. The speed goes back to Normal, Snap and "Skins only" are off, and so is Draft if it's empty.
- With no draft, your drawing plays again from the start.
- With a draft, the sheet comes back to the moment at which it was waiting, in the same ink, pattern, spacing and symmetry, and waits there. That goes for a linked print, a blank sheet and the opening example too. Each tab keeps its own moment, and a new tab at the same address takes the one that was saved last.
- Until it's there, the sheet shows the start of the drawing, the line above it says how far it has got, and Hatch is disabled. Discard doesn't stop it, but Replay or any change to the sheet does.
- A draft waits at the start of the saved drawing if another tab has changed that drawing's strokes, pins or spacing, or if an older version of the page saved the draft.

### Earlier drawings

- A drawing that's replaced joins "Earlier drawings", which keeps the newest. Sheets that have never had a stroke or a pin don't join it, and nor do untouched examples. Adding to a drawing, or undoing that, doesn't count as replacing it.
- The same strokes and pins are listed once, in their latest ink. A drawing's picture shows a moved pin where it ended up.
- Choosing one swaps it with the saved drawing, and Undo swaps them back, inks and all.
- If another tab has pushed a tab's drawing into the list, adding to it or undoing that takes it out again, and the other tab's goes in.
- If the list can't be saved, the saved drawing is left alone.

### How much a sheet and a link hold

- A sheet holds 40 serpents and 60 pins.
- A link holds 100 strokes, with 100,000 points and 1 km of line in all, and 5,000 pins, pulls and moves, in at most a million characters. A symmetric stroke is one stroke, but every copy's points and line count, joins included.
- A larger link is refused, and so is a stroke, tap or move that would take a drawing past those limits. A drawing that was saved larger still opens, but gets no link.

### Layout and motion

- In any window that's at least 320 pixels each way, the whole sheet can be in view at once, with the draft's buttons below it. If the window is at least 100 pixels wider than it's tall, there are 44 or more on each side of the sheet to scroll by.
- For someone who has asked for less motion, the page and each link open paused.

## Limits

- A loop that's drawn round two nested serpents can be wholly hidden, under the inner one's print.
- A change partway through a replay can alter or cancel a later one, with no notice, and a reload with no draft is a replay. The record knows a pin by its place, so if you move one early, a later pull or move from its old place does nothing, and nor does a later pin or move to its new one. The drawing may then end with more or fewer pins. On a drawing with 60 pins, one that's put in early costs the last.
- Tabbing off the sheet doesn't drop a drag.
- A small nudge counts as a tap, and pulls the pin. On an upright phone that's up to about 25 mm, and a pin that's let go 30 mm from another goes back.
- Many nested serpents on pins take minutes to be held. Twenty took over three.
- "Look closer" slows a moving maze, to about a third of its speed.
- The latest skin can't be traced, even once its serpent has stopped.
- Only one draft is saved, so one tab's replaces another's, which is gone after a reload.
- Choosing an ink, a pattern or a spacing in a tab that was left open restyles the saved drawing, even if it's another tab's.
- With the browser's storage full, Hatch gives up the saved draft without saving the stroke. The page says that it couldn't save, and after a reload both are gone.
- With eight earlier drawings, Clear and then Undo loses the oldest.
- A blank sheet whose pin was put in and pulled again counts as a drawing, and takes a place in "Earlier drawings".
- A link that's cut short may open as another drawing, with no warning.
- The browser's Back button doesn't leave a link that was opened in the same tab. Its print stays until Undo, or a reload with no draft.

## The code

`stet prove` proves the claims, and `stet test` runs the tests. `stet release` writes site/dist, which has to be served at the top of a site.

The code is all in site/src, and no two files import each other.

| Part | Files |
|-|-|
| Making a stroke, or moving a pin | spot, gesture, trail, grip, draft, symmetry |
| Splitting a stroke | untangle, grid, region. On the square grid: square_grid, loops, smoothing. On the wheel: wheel, threading, crossings |
| The flow | body, pens, edge_index, geometry |
| Serpents and their record | skins, serpent, nesting, sheet, session, promises |
| Whose drawing it is, and what's saved | design, scene, step, shelf, bookmark |
| Working out what to show | impressions, patterns, inks, anatomy, paths, pace, notices, examples, labyrinth |
| The page's state | keeping, settings, drafting, stage, inspector, history, hand |
| What changes or uses that state | studio, saving, clock, returning, address, sharing, commands |
| Views | app, hint, plate, print, figures, sketch, draft_bar, toolbar, controls, ledger, keepsakes, earlier, dialogs |

When the page opens, `keeping` reads the browser's storage, and `settings`, `drafting` and `stage` take their first values from it. `returning` then reads any bookmark. Last, `address` opens any link, and has `returning` set out for the bookmark's moment.

After that, what the person does to the sheet goes through `studio`. It has `history` record the step, puts the new scene on the `stage`, and has `saving` store what changed. In between, `clock` moves the serpents on.

Tests are named for a file, or for a subject such as reloading. They share helpers, sheet_helpers and page_helpers.

The page uses Stet's look, icons, dialog, toasts, tooltips, shortcuts, extra/undo and extra/zoomable. Zoomable is only in "Look closer", since on the sheet a drag has to draw. extra/data_table is left out, since the serpents are a short list to pick from, with nothing to sort or filter.
