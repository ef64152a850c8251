import ./game

pub view Readout() {
  live figures = game.figures

  <dl class="readout">
    <div><dt>"Year"</dt><dd>"{@figures.year}"</dd></div>
    <div><dt>"Spread"</dt><dd>"{@figures.spread} m"</dd></div>
    <div><dt>"Pillars"</dt><dd>"{@figures.pillars}"</dd></div>
    <div><dt>"Roots ready"</dt><dd>"{@figures.roots_ready}"</dd></div>
    <div tabindex="0" data-tip="Liters of water that the trunks draw each day">
      <dt>"Drawn"</dt><dd>"{@figures.drawn.with_commas()} L"</dd>
    </div>
    <div tabindex="0" data-tip="Liters of water that the limbs receive each day">
      <dt>"Shared"</dt><dd>"{@figures.shared.with_commas()} L"</dd>
    </div>
  </dl>
}
