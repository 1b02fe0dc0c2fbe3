// Moving a count that was handed in under the wrong month.
import calls { Seen }
import router
import ../../src/decisions
import ../../src/reviews { Turn }
import ../../src/saved_count { Month }
import ./form_dialog { FormDialog }
import ./months { MonthOptions }
import ./parts { month_name }

pub view MoveDialog(month: Month, months: [Month], turn: Seen<Turn>, on.close) {
  <FormDialog label="Moving" on.close={on.close()}>
    <form
      on.submit={
        to = await Server.decisions.move(turn, form)
        router.replace("/counts/{to}")
      }
    >
      <h2>"Move the count for {month_name(month)}?"</h2>
      <p>"It keeps its weights, batches and history, and stays in review."</p>
      <div>
        <label>
          "The month that it's for" <select name="to"><MonthOptions months={months}/></select>
        </label>
      </div>
      <footer>
        <button type="button" on.click={on.close()}>"Cancel"</button>
        <button class="primary">"Move it"</button>
      </footer>
    </form>
  </FormDialog>
}
