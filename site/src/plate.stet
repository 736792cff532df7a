// The sheet as it's shown. The print is a layer of its own, so that it isn't painted again each
// time that a serpent moves.
import ./figures { PinFigure, SerpentFigure }
import ./geometry { sheet_size }
import ./impressions { impressions_of }
import ./print { Print }
import ./studio

pub view Plate() {
  live impressions = impressions_of(studio.session.sheet.serpents)

  <div class="plate">
    <svg id="print" viewBox="0 0 {sheet_size} {sheet_size}" aria-hidden="true">
      <Print impressions={@impressions} ink={studio.ink} pattern={studio.pattern}/>
    </svg>
    <svg id="life" viewBox="0 0 {sheet_size} {sheet_size}" role="img" aria-label="The sheet">
      for i, serpent in studio.session.sheet.serpents key i {
        <SerpentFigure beads={serpent.body.beads} ink={studio.ink}/>
      }
      for i, pin in studio.session.sheet.pins key i { <PinFigure at={pin}/> }
    </svg>
  </div>
}
