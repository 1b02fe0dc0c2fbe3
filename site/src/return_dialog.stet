// Returning a count to the storekeepers, with the powders that they're to weigh again.
import calls { Seen }
import ../../src/counts { Row, Sheet }
import ../../src/decisions
import ../../src/reviews { Review, Turn }
import ./differences { difference, is_outside, short_or_over }
import ./form_dialog { FormDialog }
import ./parts { month_name }

pub view ReturnDialog(review: Review, turn: Seen<Turn>, sheet: Sheet, on.close) {
  <FormDialog label="Returning" on.close={on.close()}>
    <form on.submit={await Server.decisions.send_back(turn, form)}>
      <h2>"Return {month_name(review.turn.month)}?"</h2>
      if not review.accepted.is_empty() {
        <p class="alert warning">
          "Its accepted batches will be taken back, since the weights may change."
        </p>
      }
      <div>
        <label>
          "What should the storekeepers check?" <textarea name="reason" required></textarea>
        </label>
      </div>
      <fieldset name="ticked">
        <legend>"Powders to weigh again"</legend>
        <div class="ticks">
          for row in sheet.rows { <TickBox row={row}/> }
        </div>
      </fieldset>
      <footer>
        <button type="button" on.click={on.close()}>"Cancel"</button>
        <button class="primary">"Return it"</button>
      </footer>
    </form>
  </FormDialog>
}

// This goes by the weights as they were handed in. Storekeepers see which powders they're to weigh
// again, so ticks that allowed for the accepted batches would give those away.
view TickBox(row: Row) {
  live gap = difference(row) else never
  live starts_ticked = is_outside(@gap, row.tolerance)

  <label>
    <input
      type="checkbox"
      name="ticked"
      value={row.powder_id}
      checked={@starts_ticked}
      aria-label={row.name}
    />
    <span>{row.name}</span>
    if @starts_ticked { <small class="number muted">{short_or_over(@gap)}</small> }
  </label>
}
