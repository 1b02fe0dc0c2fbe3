// What a manager sees of a count that has been handed in.
import calls { Seen }
import ../../share/weights { kg }
import ../../share/wording { batches_of }
import ../../src/counts { Sheet }
import ../../src/decisions
import ../../src/reviews { Review, Turn }
import ./combination { BestCombination }
import ./corrections { CorrectionsBar }
import ./decision_bar { DecisionBar }
import ./not_mixed { NotMixedList }
import ./parts { RecipeWarning, Tile, name_on }
import ./review_table { ReviewTable }
import ./suggestions { Suggestions }
import ./totals

pub view ReviewPanel(sheet: Sheet) {
  live loaded = Server.reviews.get(sheet.month)

  if @loaded is some(review) {
    <Workbench review={review} sheet={sheet}/>
  } else if @loaded.failure is some(failure) {
    <p class="alert danger">{failure.message}</p>
  } else {
    <div class="skeleton" style.height="12rem"></div>
  }
}

view Workbench(review: Review, sheet: Sheet) {
  // Every button shares this, so that only another manager's decision stops the next press.
  live decision = calls.deciding_on(review.turn)
  live is_open = sheet.status is :in_review

  <Totals review={review} is_closed={not @is_open}/>
  if @is_open {
    <DecisionBar review={review} turn={@decision.seen} sheet={sheet}/>
  } else {
    <CorrectionsBar review={review} sheet={sheet}/>
  }
  if not review.accepted.is_empty() {
    <Accepted review={review} turn={@decision.seen} sheet={sheet}/>
  }
  if not review.set_aside.is_empty() {
    <NotMixedList review={review} turn={@decision.seen} is_open={@is_open}/>
  }
  if @is_open {
    <BestCombination review={review} turn={@decision.seen} sheet={sheet}/>
    <Suggestions review={review} turn={@decision.seen} sheet={sheet}/>
  }
  <ReviewTable review={review} sheet={sheet}/>
}

view Totals(review: Review, is_closed: Bool) {
  live missing = totals.missing(review.left)
  live explained = review.short - @missing

  <dl class="stats">
    <div><dt>"Short at the count"</dt><dd>{kg(review.short)}</dd></div>
    <div><dt>"Explained by batches"</dt><dd>{kg(@explained)}</dd></div>
    <div>
      <dt>
        if is_closed { "Accepted as losses" } else { "Still missing" }
      </dt>
      <dd>{kg(@missing)}</dd>
    </div>
    <div><dt>"Surplus"</dt><dd>{kg(totals.surplus(review.left))}</dd></div>
  </dl>
}

view Accepted(review: Review, turn: Seen<Turn>, sheet: Sheet) {
  <section>
    <h2>"Accepted batches"</h2>
    <ul class="list accepted">
      for finding in review.accepted {
        title = batches_of(finding.batches, finding.name)
        parts = finding.uses.map((id, amount) => "{name_on(sheet, id)} {kg(amount)}")
        <li>
          <Tile color={finding.color}/>
          <div>
            <strong>{title}</strong>
            <small>{parts.join(" · ")}</small>
            if finding.is_recipe_changed { <RecipeWarning/> }
          </div>
          if sheet.status is :in_review and review.may_accept {
            <button
              aria-label="Take back {title}"
              on.click={await Server.decisions.undo(turn, finding.id)}
            >
              "Take back"
            </button>
          }
        </li>
      }
    </ul>
  </section>
}
