// Closing a count, which accepts the differences that are left as losses.
import calls { Seen }
import ../../share/weights { kg }
import ../../src/decisions
import ../../src/reviews { Review, Turn }
import ./form_dialog { FormDialog }
import ./parts { month_name }
import ./totals

pub view CloseDialog(review: Review, turn: Seen<Turn>, on.close) {
  live surplus = totals.surplus(review.left)

  <FormDialog label="Closing" on.close={on.close()}>
    <form on.submit={await Server.decisions.close(turn, form)}>
      <h2>"Accept {kg(totals.missing(review.left))} as losses?"</h2>
      <p>
        if @surplus > 0 { "A surplus of {kg(@surplus)} is accepted too. " }
        "This closes {month_name(review.turn.month)} for good."
      </p>
      if review.combination is some(offer) {
        <p class="alert warning">"A combination could still explain {kg(offer.explained)}."</p>
      } else if review.suggestions.first() is some(best)
          and review.glazes.get(best.recipe_id) is some(glaze) {
        <p class="alert warning">"{glaze.name} could still explain {kg(best.explained)}."</p>
      }
      <label>"Note for everyone (optional)" <textarea name="note"></textarea></label>
      <footer>
        <button type="button" on.click={on.close()}>"Cancel"</button>
        <button class="primary">"Close the count"</button>
      </footer>
    </form>
  </FormDialog>
}
