// What a storekeeper does with the whole count.
import calls { Seen }
import locale
import router
import widgets/dialog
import widgets/toasts
import ../../src/counts { Sheet }
import ../../src/weighing
import ./differences { difference, short_or_over }
import ./form_dialog { FormDialog }
import ./parts { a_few_of, month_name }
import ./paste_dialog { PasteDialog }
import ./unsaved_weights { CountId }
import ./weigh_again { to_weigh_again }

pub view HandInBar(sheet: Sheet) {
  live decision = calls.deciding_on(sheet)
  live weighed = sheet.rows.count(row => difference(row) is not none)
  var is_asking = false
  var is_pasting = false

  fn discard() {
    detail = "Its weights will be lost, including any that other people have entered."
    if await dialog.confirm(
      "Discard this count?",
      detail: detail,
      accept: "Discard it",
      is_destructive: true,
    ) {
      await Server.counts.discard(@decision.seen)
      router.push("/")
    }
  }

  <div class="card banner">
    <div class="stack">
      <strong>"{@weighed} of {sheet.rows.size} powders have both weights."</strong>
      <progress aria-label="Powders weighed" value={@weighed} max={sheet.rows.size}></progress>
      <small class="muted">"Each weight is saved when you leave its box."</small>
    </div>
    if sheet.status is :counting {
      <button class="ghost" on.click={await discard()}>"Discard the count"</button>
    }
    <button on.click={@is_pasting = true}>"Paste weights"</button>
    <button class="primary" disabled={@weighed < sheet.rows.size} on.click={@is_asking = true}>
      "Hand in the count"
    </button>
  </div>
  if @is_pasting {
    <PasteDialog sheet={sheet} seen={@decision.seen} on.close={@is_pasting = false}/>
  }
  if @is_asking {
    <HandInDialog sheet={sheet} seen={@decision.seen} on.close={@is_asking = false}/>
  }
}

view HandInDialog(sheet: Sheet, seen: Seen<Sheet>, on.close) {
  live count = CountId.of(sheet)
  live unsaved = sheet.rows.filter(row => @count.has_unsaved(row.powder_id)).map(row => row.name)
  live waiting = to_weigh_again(sheet)

  <FormDialog label="Handing in" on.close={on.close()}>
    <form
      on.submit={
        await Server.weighing.hand_in(seen, form)
        toasts.show("The count has been handed in.", kind: :success)
      }
    >
      <h2>"Hand in {month_name(sheet.month)}?"</h2>
      <LastLook sheet={sheet}/>
      if not @waiting.is_empty() {
        <p class="alert danger">"Weigh {a_few_of(@waiting)} again first."</p>
      }
      if not @unsaved.is_empty() {
        <p class="alert danger">"What you typed for {locale.list(@unsaved)} hasn't been saved."</p>
      }
      <label>"Note for the manager (optional)" <textarea name="note"></textarea></label>
      <footer>
        <button type="button" on.click={on.close()}>"Keep counting"</button>
        <button class="primary" disabled={not @waiting.is_empty() or not @unsaved.is_empty()}>
          "Hand it in"
        </button>
      </footer>
    </form>
  </FormDialog>
}

// A slipped decimal point usually shows up as the largest difference.
view LastLook(sheet: Sheet) {
  <p>"Its weights can't be changed afterward, unless a manager returns it."</p>
  if sheet.rows.max_by(row => difference(row)?.abs() else 0) is some(row)
      and difference(row) is some(gap)
      and gap != 0 {
    <p>"The largest difference is {row.name}, which is {short_or_over(gap)}."</p>
  }
}
