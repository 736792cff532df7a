// The sheet as it's shown. The print is a layer of its own, so that it isn't painted again each
// time that a serpent moves.
import ./geometry { sheet_size }
import ./paths { closed_path }
import ./impressions { impressions_of }
import ./print { Print }
import ./studio

pub view Plate() {
  live impressions = impressions_of(studio.session.sheet.serpents)

  <div class="plate">
    <svg id="print" viewBox="0 0 {sheet_size} {sheet_size}" aria-hidden="true">
      <Print impressions={@impressions} ink={studio.ink} pattern={studio.pattern}/>
    </svg>
    <svg id="life" viewBox="0 0 {sheet_size} {sheet_size}" role="img" aria-label="The sheet">
      for i, serpent in studio.session.sheet.serpents key i {
        <path
          class="serpent"
          d={closed_path(serpent.body.beads)}
          fill="none"
          stroke="#c2402a"
          stroke-width="9"
        />
      }
    </svg>
  </div>
}
