// Fills in many weights at once, from a spreadsheet.
import browser
import calls { Seen }
import ../../src/counts { Sheet }
import ../../src/weighing
import ./form_dialog { FormDialog }
import ./pasting

pub view PasteDialog(sheet: Sheet, seen: Seen<Sheet>, on.close) {
  var text = ""

  // `locale` would go by the page's language, which is always English.
  var groups_with_point = NumberFormat(navigator.language).format(1_000_000).has('.')
  live reading = pasting.read(@text, sheet.rows, groups_with_point: @groups_with_point)

  <FormDialog label="Pasting" on.close={on.close()}>
    <form
      on.submit={
        await Server.weighing.paste(seen, @reading.weights)
        on.close()
      }
    >
      <h2>"Paste from a spreadsheet"</h2>
      <p class="muted">
        "Copy each powder's name, its book weight and, if you have it, its counted weight. A blank leaves a weight as it is."
      </p>
      <textarea
        aria-label="Rows"
        rows="6"
        placeholder="Silica; 1250; 1232.1"
        value={edit @text}
      ></textarea>
      if not @reading.problems.is_empty() {
        <div class="alert warning">
          <div>
            <strong>"{@reading.problems.size.with_noun("line", "lines")} will be left out"</strong>
            <ul>
              for i, problem in @reading.problems key i { <li>{problem}</li> }
            </ul>
          </div>
        </div>
      }
      <footer>
        <button type="button" on.click={on.close()}>"Cancel"</button>
        <button class="primary" disabled={@reading.weights.is_empty()}>
          "Fill in {@reading.weights.size.with_noun("powder", "powders")}"
        </button>
      </footer>
    </form>
  </FormDialog>
}
