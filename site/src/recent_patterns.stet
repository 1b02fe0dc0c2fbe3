// The glazes that keep going unrecorded, and the powders that keep going missing.
import ../../share/weights { Kg, kg }
import ../../src/patterns { Forgotten, Lost }
import ./parts { Tile }

pub view RecentPatterns() {
  live loaded = Server.patterns.recent()

  if @loaded is some(recent) and recent.counts > 0 {
    period = if recent.counts == 1 {
      "the last closed count"
    } else {
      "the last {recent.counts} closed counts"
    }
    <div class="columns">
      <ForgottenGlazes glazes={recent.forgotten} period={period}/>
      <LostPowders powders={recent.lost} tolerated={recent.tolerated} period={period}/>
    </div>
  }
}

view ForgottenGlazes(glazes: [Forgotten], period: Str) {
  <section class="forgotten">
    <hgroup><h2>"Mixed and not recorded"</h2><p>"Batches accepted in {period}."</p></hgroup>
    if glazes.is_empty() { <p class="empty">"No unrecorded batch was found."</p> }
    <ul class="list">
      for glaze in glazes {
        <li>
          <Tile color={glaze.color}/>
          <div>{glaze.name}</div>
          <strong class="number">{glaze.batches.with_noun("batch", "batches")}</strong>
        </li>
      }
    </ul>
  </section>
}

view LostPowders(powders: [Lost], tolerated: Kg, period: Str) {
  <section class="lost">
    <hgroup><h2>"Lost"</h2><p>"Losses larger than the tolerance, in {period}."</p></hgroup>
    if powders.is_empty() { <p class="empty">"Every loss was within its tolerance."</p> }
    <ul class="list">
      for powder in powders {
        <li>
          <div>
            <span>{powder.name}</span>
            <small>"In {powder.counts.with_noun("count", "counts")}"</small>
          </div>
          <strong class="number">{kg(powder.weight)}</strong>
        </li>
      }
    </ul>
    if tolerated > 0 {
      <p class="tolerated">"{kg(tolerated)} was lost within the tolerance."</p>
    }
  </section>
}
