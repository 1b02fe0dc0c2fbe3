// Batches of several recipes that together explain more than any one suggestion does.
import calls { Seen }
import widgets/toasts
import ../../share/matching
import ../../share/weights { kg }
import ../../share/wording { batches_of }
import ../../src/counts { Sheet }
import ../../src/decisions
import ../../src/reviews { Offer, Review, Turn }
import ./differences { is_outside, short_or_over }
import ./not_mixed { NotMixedButton }
import ./parts { RecipeWarning, Tile }
import ./totals

pub view BestCombination(review: Review, turn: Seen<Turn>, sheet: Sheet) {
  if review.combination is some(offer) {
    <section>
      <hgroup>
        <h2>
          if review.has_stopped_early {
            "The best combination found"
          } else {
            "The best combination"
          }
        </h2>
        <p>"Together, these explain more than any one recipe does."</p>
      </hgroup>
      if review.has_stopped_early { <StoppedEarly/> }
      <Combination review={review} turn={turn} sheet={sheet} offer={offer}/>
    </section>
  } else if review.has_stopped_early {
    <StoppedEarly/>
  }
}

view StoppedEarly() {
  <p class="alert warning stopped-early">
    "Too many combinations of recipes fit to try them all, so the search stopped early. "
    "There may be a better one than what's shown here."
  </p>
}

view Combination(review: Review, turn: Seen<Turn>, sheet: Sheet, offer: Offer) {
  live decision = calls.deciding_on(offer.parts)
  live outside = left_outside(review, sheet, offer)

  fn accept() {
    await Server.decisions.accept_combination(turn, @decision.seen)
    toasts.show("Accepted the combination.", kind: :success)
  }

  <div class="card combination">
    <ul class="list parts">
      for part in offer.parts key part.glaze.recipe_id {
        <li>
          <Tile color={part.glaze.color}/>
          <div>
            <strong>{batches_of(part.batches, part.glaze.name)}</strong>
            if part.glaze.is_recipe_changed { <RecipeWarning/> }
          </div>
          if review.may_accept { <NotMixedButton turn={turn} glaze={part.glaze}/> }
        </li>
      }
    </ul>
    <div class="outcome">
      <div class="row">
        <p class="explains">"Explains {kg(offer.explained)}"</p>
        <strong class="share end">
          "{totals.percent(offer.explained, totals.missing(review.left))}%"
        </strong>
      </div>
      if @outside.is_empty() {
        <p class="muted">"No powder would be left outside its tolerance."</p>
      } else {
        <p class="muted">"Still outside their tolerance:"</p>
        <ul class="outside">
          for i, line in @outside key i { <li>{line}</li> }
        </ul>
      }
      if review.may_accept {
        <footer class="row">
          <button class="primary end" on.click={await accept()}>"Accept the combination"</button>
        </footer>
      }
    </div>
  </div>
}

fn left_outside(review: Review, sheet: Sheet, offer: Offer) -> List<Text> {
  var left = copy review.left
  for part in offer.parts {
    matching.take_from(edit left, part.glaze.formula, part.batches)
  }

  sheet.rows.filter_map(row => {
    shortage = try left.get(row.powder_id)
    gap = -shortage.missing
    if is_outside(gap, shortage.tolerance) { some("{row.name} {short_or_over(gap)}") } else { none }
  })
}
