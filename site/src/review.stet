// What a manager sees of a count that has been handed in.
import calls
import ../../share/weights { kg }
import ../../src/counts { Sheet }
import ../../src/reviews { Review }
import ./sheet_table { SheetTable }
import ./suggestions { Suggestions }
import ./totals

pub view ReviewPanel(sheet: Sheet) {
  live loaded = Server.reviews.get(sheet.month)

  if @loaded is some(review) {
    <Workbench review={review} sheet={sheet}/>
  } else if @loaded.failure is some(failure) {
    <p class="alert danger">{failure.message}</p>
  } else {
    <div class="skeleton" style.height="12rem"></div>
  }
}

view Workbench(review: Review, sheet: Sheet) {
  // Every button shares this, so that only another manager's decision stops the next press.
  live decision = calls.deciding_on(review.turn)

  <Totals review={review} is_closed={sheet.status is :closed}/>
  if sheet.status is :in_review {
    <Suggestions review={review} turn={@decision.seen} sheet={sheet}/>
  }
  <SheetTable sheet={sheet} may_edit={false}/>
}

view Totals(review: Review, is_closed: Bool) {
  live missing = totals.missing(review.left)
  live explained = review.short - @missing

  <dl class="stats">
    <div><dt>"Short at the count"</dt><dd>{kg(review.short)}</dd></div>
    <div><dt>"Explained by batches"</dt><dd>{kg(@explained)}</dd></div>
    <div>
      <dt>
        if is_closed { "Accepted as losses" } else { "Still missing" }
      </dt>
      <dd>{kg(@missing)}</dd>
    </div>
    <div><dt>"Surplus"</dt><dd>{kg(totals.surplus(review.left))}</dd></div>
  </dl>
}
