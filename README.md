# The Serpent Draws Tighter

Draw a loop, as tangled as you like, and it becomes a serpent swallowing its tail. It moves fastest where it bends most (curve shortening), and sheds patterned skins that build into a print of the shape that you drew.

- **Drag** on the sheet to draw. Draw inside or round a serpent to nest them.
- **Tap** to put in a pin, or to pull one out.
- With the keyboard, the arrows move a pen, Space starts or ends a loop, and Enter pins.
- Choose an ink and a pattern, trace any skin with the slider, and download the print or copy a link to it.

It's a web page of HTML and SVG, written in Stet. Stet's pages are experimental, and this one has only been tried in Chromium.

    stet run --watch    # serves it at http://127.0.0.1:8080
    stet prove
    stet test
    stet release        # writes the site to site/dist, to be served at the top of a site

## The rules, and how they're checked

**A stroke that crosses itself is split into simple loops before it moves.** The loops are traced on a 2.5 mm grid. It's proved that each traced loop is closed and never crosses or touches itself, and that no two from one tracing share a corner. Finding them from the stroke, keeping the different levels of nesting apart, and smoothing them are only tested, on known shapes and on generated strokes.

**Each skin is shorter than the one before, and skins are numbered without gaps.** This is proved, for the length of each skin's own outline. Measuring an outline is only tested. The rule holds because the length is checked at every shedding, and a skin that wouldn't be a millimeter shorter isn't shed. That happens when a serpent is nearly taut.

**It sheds at regular intervals.** It's proved that a tick sheds only at the serpent's interval, and always does then if the body is a millimeter shorter than its last skin. The intervals are in the flow's own time. The pace on the screen follows the widest serpent that's moving.

**A serpent stops when it's tiny or held tight by pins.** It's proved that it's called tiny just when it's 8 cm long or less, and that a tick neither moves a stopped serpent nor makes it shed. It's also proved that it's called held only when it has been counted as still for 20 ticks, and was last found touching a pin or another serpent. Finding what it touches is only tested. So is that a held body is taut, and that every sheet comes to rest.

These are only tested:

- The motion is curve shortening: a circle, an ellipse and a horseshoe move as the theory says.
- No body crosses itself or another, and none passes through a pin, on random scribbles with random pins.
- A replay or a link gives exactly the same print.
- The page's gestures, figures, chart and download show what the rules worked out.

## What the brief left open

- A stroke is closed by a straight line. It's also cut where it crosses a living serpent, so that bodies never cross.
- Loops under 12 cm long or 6 cm² are dropped as slips of the hand. A stroke that circles one place more than eight times gives only eight loops there.
- Pins snag from either side. One pin can't hold a serpent, which ends up tiny round it. A serpent that's wrapped round a held one is held too, and pulling any pin lets them all try again.
- A snagged serpent pulls harder, so that it's taut in seconds and not minutes. Its length can waver slightly as it settles round the pins.
- Skin 1 is the shape that was drawn. Where a body swells outside that shape, its skins are only faint lines.
- A tiny serpent is in nobody's way.
- The serpents wait while you draw. Your first stroke replaces the opening example.
- A sheet holds 40 serpents and 60 pins.
- Your drawing is saved in the browser, and plays again from the start after a reload. With several tabs, the last change wins. Opening a link doesn't replace it until you change something.

## The code

It's all in site/src.

| Part | Files |
|-|-|
| Splitting a stroke | untangle, region, loops |
| The flow | body, pens, edge_index, geometry |
| Serpents and their record | skins, serpent, sheet, session, design |
| Working out what to show | impressions, patterns, inks, anatomy, paths, pace, gesture, notices, examples, labyrinth |
| The page's state | studio, hand, settings, inspector, keeping, commands |
| Views | app, plate, print, figures, toolbar, controls, ledger, keepsakes, dialogs |

It uses Stet's look, icons, dialog, toasts, tooltips, shortcuts, extra/undo and extra/zoomable. Zoomable is only in "Look closer", since on the sheet a drag has to draw. extra/data_table is left out, since the serpents are a short list to pick from, with nothing to sort or filter.
