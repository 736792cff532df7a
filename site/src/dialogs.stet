// A close look at the print, and an explanation of it.
import icons { Icon }
import extra/zoomable { Zoomable }
import widgets/dialog { Dialog }
import widgets/shortcuts
import ./commands
import ./geometry { sheet_size }

view Heading(title: Str, on.close) {
  <header>
    <h2>{title}</h2>
    <button class="ghost icon" aria-label="Close" on.click={on.close()}>
      <Icon name={icons.x}/>
    </button>
  </header>
}

pub view CloseLook(on.close) {
  <Dialog class="close-look" aria-label="A closer look" on.close={on.close()}>
    <Heading title="A closer look" on.close={on.close()}/>
    <Zoomable label="The print" wheel_zooms={true}>
      <svg viewBox="0 0 {sheet_size} {sheet_size}" role="img" aria-label="The print">
        <use href="#print"/>
        <use href="#figures"/>
      </svg>
    </Zoomable>
  </Dialog>
}

pub view Explanation(on.close) {
  <Dialog class="explanation" aria-label="How it works" on.close={on.close()}>
    <Heading title="How it works" on.close={on.close()}/>
    <p>
      "Every part of a serpent moves toward the inside of its bend, and the sharper the bend, the "
      "faster it goes. This is called "
      <em>"curve shortening"</em>
      ". However tangled a loop is, it never runs into itself, and grows rounder as it shrinks."
    </p>
    <p>
      "Once its sharpest points have worn away, a free serpent swallows area at a steady rate, so "
      "each skin encloses about the same amount less than the one before. The skins are far apart "
      "where it rushed, and close where it crept."
    </p>
    <p>
      "A stroke is cut wherever it crosses itself or a living serpent, and each loop hatches. Pins "
      "snag a body from either side. It takes at least two to hold one tight."
    </p>
    <p>
      "Drag a pin to move it, or tap it to pull it out. With the keyboard, Space picks it up, the "
      "arrows carry it, and Space or Enter sets it down. Escape puts it back."
    </p>
    <p>
      "To build a shape in pieces, turn on "
      <strong>"Draft"</strong>
      ". Each drag adds a freehand piece and each tap a corner, or use Space and Enter. Straight "
      "lines join them, and Snap puts new corners on a grid. Take back removes the last, and "
      "Discard all of them. The serpents wait until you press Hatch, which makes it one stroke."
    </p>
    <p>
      <strong>"Symmetry"</strong>
      " mirrors what you draw, or repeats it round the middle, keeping inside the circle. End "
      "within 4 cm of your start, and each copy is a loop of its own. Otherwise the copies join "
      "into one outline, along the dotted lines. They hatch together or not at all, and are "
      "shaded alike, except that a loop inside another is reversed."
    </p>
    <p>
      "For a print to hang, tick "
      <strong>"Skins only"</strong>
      ", and the download leaves out the bodies, coils and pins."
    </p>
    <shortcuts.Sheet commands={commands.all}/>
  </Dialog>
}
