# Reviews

## 2027-01-09, of 68e6038

Two small bugs, both seen in Chromium. Places are in millimeters, and each case starts on a cleared, paused sheet.

### Bugs, worst first

**1. Undo while a pin is in hand can add a pin, or pull another, if the pin hasn't been carried yet.**

- Input: with the keyboard's pen at (500, 500), press Enter, Space, the right arrow four times, and Space. The one pin is at (600, 500). Press Space to pick it up again, then Ctrl+Z, then Space to set it down, as the hint still says to.
- Right answer: one pin, at (500, 500), and a notice that nothing moved. README.md says that if Undo or Replay takes a pin off the sheet while it's in hand, "nothing moves, and the page says so", and that it's no step to undo.
- What it did: there are two pins, at (500, 500) and (600, 500), and both are saved. There's no notice, and the move can't be redone.
- With the mouse: tap (280, 300) and (300, 300). Press at (292, 300), press Ctrl+Z, and let go. The pin at (280, 300), which was never in hand, is pulled too.
- With Replay: draw the square from 100 to 900, play for a second, and press Enter, Space, R and Space at (500, 500). The pin is recorded a second time, at tick 0, with no notice.

**2. Tabbing off the sheet doesn't drop a drag.**

- Input: tap (300, 300), drag it with the mouse to (600, 450), press Tab, and let go.
- Right answer: the pin is back at (300, 300). README.md says "A stroke is dropped by Escape or by tabbing off the sheet, and a drag also by leaving the window", and that whatever drops a stroke puts a pin back.
- What it did: the focus left the sheet, and the pin moved to (600, 450). A stroke that's dragged, with Tab before letting go, hatches too. The owner may prefer to change that sentence.

### For the owner to decide

I saw each of these. An owner could fairly accept them, but each could hurt someone.

- **A change partway through a replay can silently cancel a later one, and every reload is a replay.** Draw the square from 100 to 900, tap (300, 500), play for two seconds, and tap (700, 500). Reload, pause, drag the first pin to (700, 500), and play. The drawing ends with one pin where it had two. Likewise, a pin that's moved before its recorded pull is never pulled. README.md gives both, but they sit badly with the ticket's "A move never adds or loses a pin". It doesn't say that on a drawing with 60 pins, one that's put in early in a replay costs the last one.
- **A small nudge pulls the pin out.** On a phone 390 pixels wide, a finger's drag from (300, 300) to (325, 300) is a tap. Undo brings the pin back. On that phone, a pin that's let go 30 mm from another goes back.
- **Many nested serpents on pins take minutes.** Twenty circles round the middle, with radii of 470, 450, … 90 and pins at (470, 500) and (530, 500), took 196 s to be held at Normal speed, on the built site. Without the pins they were tiny in 63 s. The page kept answering. README.md says that a snagged serpent is "taut in seconds and not minutes".
- **One tab's draft replaces another's.** Open two tabs, draft four corners in the first and one in the second, and reload the first. Its four corners are gone, with no list to find them in.
- **With eight earlier drawings, Clear and then Undo loses the oldest.** The list is left with seven.
- **A link that's cut short may open as another drawing, with no warning.** `#woad.beads.often.draw-0-3434s434s4s434s4` is a square, and without its last four characters it's a triangle.

### What else I tried, and found nothing

- 2,000 random sheets, with scribbles, symmetry, up to 40 pins, and pins put or moved onto bodies. All came to rest, and no crossing was seen. One pin changed sides, and it was right on the body's line, as README.md allows. Five sheets failed the tests' check for slack. I looked at four, and saw only small kinks among crowded pins.
- 4,000 more strokes, in every symmetry, through the middle and across living serpents. None panicked, and their loops kept apart.
- The proved rules on skins, length, stopping and moves, on 20 random drawings run as the page's JavaScript. Each also played again exactly from its link.
- In Chromium: letting go outside the sheet, Escape during a finger's drag, Ctrl+Z after Clear, eight window sizes, links with empty strokes or cues out of order, and 150 random steps. A link of 100 12-fold strokes opened in under 3 s.

## 2027-01-09, a second review, of 90718d5

One bug, in the print. I looked where the review above didn't, and didn't try its findings again. Places are in millimeters.

### Bug

**A loop that's drawn round a serpent can hide the skins that it sheds.**

- Input: draw the square from 100 to 900, and play until the serpent is 130 cm long. Draw the square from 200 to 800, which goes right round it, and play on. Or open `#woad.scales.steadily.draw-0-3434s434s4s434s4.draw-2700-6868p068p0p068p0`.
- Right answer: the inner serpent's skins show. SPEC.md says that shed skins build into the print and that serpents can be nested, and README.md says "Draw inside or round a serpent to nest them". A test in impressions.tests states the rule: "a serpent that's drawn round another is printed under it".
- What it did, in Chromium: the outer serpent is printed on top. The middle of the inner one's print vanishes as the stroke hatches, and it then shrinks over flat color, leaving nothing, while its count goes from 40 skins to 50. Hiding those last ten skins changes no pixel in the middle of the finished print.

### For the owner to decide

I saw each of these in Chromium, on the built site.

- **After a reload, a draft hatches at the very start of the drawing, and may be cut up.** Draw the square from 100 to 600, and let it finish. Draft the square from 400 to 900, which would now hatch whole, and reload. The print is back at its first skin, and can't play while there's a draft. Hatch gives an L and a small square, cut by a serpent that had long gone. The only way round is Discard, wait, and Undo.
- **Two tabs on one drawing can push every other out of "Earlier drawings".** With three drawings listed, open your drawing in a second tab, and put in nine pins, changing tabs after each. The list is then eight versions of that drawing, and the three are gone for good.
- **A tab that was left open restyles another's drawing.** Leave one tab on the opening example, and draw in Woad in a second. Choose Ember and Seldom in the first, and reload the second. The drawing is now saved in Ember, with fewer skins, and there's no notice.
- **With the browser's storage full, Hatch gives up the saved draft without saving the stroke.** The page does say that it couldn't save, but after a reload both are gone.
- **A phone on its side is hard to scroll.** At 667 by 375, the sheet fills the screen but for 12 pixels at each side. A swipe draws a stroke, and the buttons are out of view.
- **The last skin can't be traced,** even once the serpent has stopped. A test asks for that, but README.md says "trace any skin with the slider".
- **The browser's Back button doesn't leave a link** that was opened in the same tab. The address loses the link, but the sheet keeps its print until a reload or Undo.
- **A pin that's put in and pulled again makes a blank sheet count as a drawing,** which takes one of the eight places. README.md says that blank sheets aren't listed.

### What else I tried, and found nothing

- The flow, built as a native program, on 6,200 sheets. They had the six examples, spirals, combs, slivers, and snapped and symmetric drafts, with up to 60 pins in rows, in pairs and on corners, and with loops drawn round held serpents. All came to rest, with no crossing at the end, and no free span bowed by over 3 mm. No pin changed sides at any tick, unless it was right on the line.
- 4,000 snapped strokes, in every symmetry, against winding numbers that I worked out separately. No large loop was missing or added. Petals 20° apart hatched apart in every fold, and a 15 mm neck through the middle held at 26 angles.
- Mazes of 20 to 67 m in Chromium, shedding often. The slowest finished in 101 s. "Look closer" slows a moving maze, from 30 s to 97 s for the shortest.
- The download is well-formed XML. Shortcuts work on a fresh page, and Ctrl+Z in a dialog and typing in the symmetry list leave the sheet alone.
- Undo after a link keeps the link's ink, which an earlier ticket settled.
