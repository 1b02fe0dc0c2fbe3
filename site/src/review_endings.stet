// The two ways in which a review ends, and moving a count that has the wrong month.
import calls { Seen }
import router
import ../../share/weights { kg }
import ../../src/counts { Row, Sheet }
import ../../src/decisions
import ../../src/reviews { Review, Turn }
import ../../src/saved_count { Month }
import ./differences { difference, is_outside, short_or_over }
import ./form_dialog { FormDialog }
import ./months { MonthOptions, begun_here }
import ./parts { month_name }
import ./totals

type Question = close | send_back | move

pub view EndingBar(review: Review, turn: Seen<Turn>, sheet: Sheet) {
  live allowed_months = Server.decisions.destinations(review.turn.month)
  live movable = begun_here(@allowed_months else [])
  var asking: Question? = none

  <div class="card banner">
    <p>
      if not review.may_accept {
        "You handed this count in, so another manager has to decide on it."
      } else if review.suggestions.is_empty() {
        "Accept what's left as losses, or have it weighed again."
      } else {
        "Accept any batch that was really mixed, and then the rest as losses."
      }
    </p>
    if not @movable.months.is_empty() {
      <button class="ghost" on.click={@asking = :move}>"Move to another month"</button>
    }
    <button on.click={@asking = :send_back}>"Return the count"</button>
    if review.may_accept {
      <button class.primary={review.suggestions.is_empty()} on.click={@asking = :close}>
        "Accept the rest as losses"
      </button>
    }
  </div>
  match @asking {
    some(:close) => <CloseDialog review={review} turn={turn} on.close={@asking = none}/>
    some(:send_back) => <ReturnDialog
      review={review}
      turn={turn}
      sheet={sheet}
      on.close={@asking = none}
    />
    some(:move) => <MoveDialog
      month={review.turn.month}
      months={@movable.months}
      turn={turn}
      on.close={@asking = none}
    />
    none => {}
  }
}

view CloseDialog(review: Review, turn: Seen<Turn>, on.close) {
  live surplus = totals.surplus(review.left)

  <FormDialog label="Closing" on.close={on.close()}>
    <form on.submit={await Server.decisions.close(turn, form)}>
      <h2>"Accept {kg(totals.missing(review.left))} as losses?"</h2>
      <p>
        if @surplus > 0 { "A surplus of {kg(@surplus)} is accepted too. " }
        "This closes {month_name(review.turn.month)} for good."
      </p>
      if review.combination is some(offer) {
        <p class="alert warning">"A combination could still explain {kg(offer.explained)}."</p>
      } else if review.suggestions.first() is some(best)
          and review.glazes.get(best.recipe_id) is some(glaze) {
        <p class="alert warning">"{glaze.name} could still explain {kg(best.explained)}."</p>
      }
      <label>"Note for everyone (optional)" <textarea name="note"></textarea></label>
      <footer>
        <button type="button" on.click={on.close()}>"Cancel"</button>
        <button class="primary">"Close the count"</button>
      </footer>
    </form>
  </FormDialog>
}

view ReturnDialog(review: Review, turn: Seen<Turn>, sheet: Sheet, on.close) {
  <FormDialog label="Returning" on.close={on.close()}>
    <form on.submit={await Server.decisions.send_back(turn, form)}>
      <h2>"Return {month_name(review.turn.month)}?"</h2>
      if not review.accepted.is_empty() {
        <p class="alert warning">
          "Its accepted batches will be taken back, since the weights may change."
        </p>
      }
      <div>
        <label>
          "What should the storekeepers check?" <textarea name="reason" required></textarea>
        </label>
      </div>
      <fieldset name="ticked">
        <legend>"Powders to weigh again"</legend>
        <div class="ticks">
          for row in sheet.rows { <Tick row={row}/> }
        </div>
      </fieldset>
      <footer>
        <button type="button" on.click={on.close()}>"Cancel"</button>
        <button class="primary">"Return it"</button>
      </footer>
    </form>
  </FormDialog>
}

// This goes by the weights as they were handed in. Storekeepers see the ticks, so ones that allowed
// for the accepted batches would give those away.
view Tick(row: Row) {
  live gap = difference(row) else never
  live starts_ticked = is_outside(@gap, row.tolerance)

  <label>
    <input
      type="checkbox"
      name="ticked"
      value={row.powder_id}
      checked={@starts_ticked}
      aria-label={row.name}
    />
    <span>{row.name}</span>
    if @starts_ticked { <small class="number muted">{short_or_over(@gap)}</small> }
  </label>
}

view MoveDialog(month: Month, months: [Month], turn: Seen<Turn>, on.close) {
  <FormDialog label="Moving" on.close={on.close()}>
    <form
      on.submit={
        to = await Server.decisions.move(turn, form)
        router.replace("/counts/{to}")
      }
    >
      <h2>"Move the count for {month_name(month)}?"</h2>
      <p>"It keeps its weights, batches and history, and stays in review."</p>
      <div>
        <label>
          "The month that it's for" <select name="to"><MonthOptions months={months}/></select>
        </label>
      </div>
      <footer>
        <button type="button" on.click={on.close()}>"Cancel"</button>
        <button class="primary">"Move it"</button>
      </footer>
    </form>
  </FormDialog>
}
