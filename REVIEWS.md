# Reviews

## 2027-01-09, of 68e6038

Two small bugs, both seen in Chromium. Places are in millimeters, and each case starts on a cleared, paused sheet.

### Bugs, worst first

**1. Undo while a pin is in hand can add a pin, or pull another, if the pin hasn't been carried yet.**

- Input: with the keyboard's pen at (500, 500), press Enter, Space, the right arrow four times, and Space. The one pin is at (600, 500). Press Space to pick it up again, then Ctrl+Z, then Space to set it down, as the hint still says to.
- Right answer: one pin, at (500, 500), and a notice that nothing moved. README.md says that if Undo or Replay takes a pin off the sheet while it's in hand, "nothing moves, and the page says so", and that it's no step to undo.
- What it did: there are two pins, at (500, 500) and (600, 500), and both are saved. There's no notice, and the move can't be redone.
- With the mouse: tap (280, 300) and (300, 300). Press at (292, 300), press Ctrl+Z, and let go. The pin at (280, 300), which was never in hand, is pulled too.
- With Replay: draw the square from 100 to 900, play for a second, and press Enter, Space, R and Space at (500, 500). The pin is recorded a second time, at tick 0, with no notice.

**2. Tabbing off the sheet doesn't drop a drag.**

- Input: tap (300, 300), drag it with the mouse to (600, 450), press Tab, and let go.
- Right answer: the pin is back at (300, 300). README.md says "A stroke is dropped by Escape or by tabbing off the sheet, and a drag also by leaving the window", and that whatever drops a stroke puts a pin back.
- What it did: the focus left the sheet, and the pin moved to (600, 450). A stroke that's dragged, with Tab before letting go, hatches too. The owner may prefer to change that sentence.

### For the owner to decide

I saw each of these. An owner could fairly accept them, but each could hurt someone.

- **A change partway through a replay can silently cancel a later one, and every reload is a replay.** Draw the square from 100 to 900, tap (300, 500), play for two seconds, and tap (700, 500). Reload, pause, drag the first pin to (700, 500), and play. The drawing ends with one pin where it had two. Likewise, a pin that's moved before its recorded pull is never pulled. README.md gives both, but they sit badly with the ticket's "A move never adds or loses a pin". It doesn't say that on a drawing with 60 pins, one that's put in early in a replay costs the last one.
- **A small nudge pulls the pin out.** On a phone 390 pixels wide, a finger's drag from (300, 300) to (325, 300) is a tap. Undo brings the pin back. On that phone, a pin that's let go 30 mm from another goes back.
- **Many nested serpents on pins take minutes.** Twenty circles round the middle, with radii of 470, 450, … 90 and pins at (470, 500) and (530, 500), took 196 s to be held at Normal speed, on the built site. Without the pins they were tiny in 63 s. The page kept answering. README.md says that a snagged serpent is "taut in seconds and not minutes".
- **One tab's draft replaces another's.** Open two tabs, draft four corners in the first and one in the second, and reload the first. Its four corners are gone, with no list to find them in.
- **With eight earlier drawings, Clear and then Undo loses the oldest.** The list is left with seven.
- **A link that's cut short may open as another drawing, with no warning.** `#woad.beads.often.draw-0-3434s434s4s434s4` is a square, and without its last four characters it's a triangle.

### What else I tried, and found nothing

- 2,000 random sheets, with scribbles, symmetry, up to 40 pins, and pins put or moved onto bodies. All came to rest, and no crossing was seen. One pin changed sides, and it was right on the body's line, as README.md allows. Five sheets failed the tests' check for slack. I looked at four, and saw only small kinks among crowded pins.
- 4,000 more strokes, in every symmetry, through the middle and across living serpents. None panicked, and their loops kept apart.
- The proved rules on skins, length, stopping and moves, on 20 random drawings run as the page's JavaScript. Each also played again exactly from its link.
- In Chromium: letting go outside the sheet, Escape during a finger's drag, Ctrl+Z after Clear, eight window sizes, links with empty strokes or cues out of order, and 150 random steps. A link of 100 12-fold strokes opened in under 3 s.
