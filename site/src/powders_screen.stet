// The raw materials, and how closely each can be weighed.
import calls
import editing { Draft }
import fields
import icons { Icon }
import extra/data_table
import widgets/dialog
import ../../share/weights { Kg }
import ../../src/account
import ../../src/powders { Details, Powder }
import ./form_dialog { FormDialog }
import ./layout { Field, Shell }
import ./parts { Figure }

data Row { id: Text, name: Text, tolerance: Kg }
Row is fields.Fields

view PowdersScreen() at "/powders" in Shell {
  live listed = await Server.powders.list()
  live me = await Server.account.me()
  live may_edit = @me.allowed.has(:keep_powders)
  var is_adding = false
  var editing_id: Text? = none

  <title>"Powders"</title>
  <header>
    <hgroup>
      <h1>"Powders"</h1>
      <p>"Each of these is weighed every month. Its tolerance is how far out its scale may be."</p>
    </hgroup>
    if @may_edit {
      <button class="primary" on.click={@is_adding = true}>
        <Icon name={icons.plus}/>"Add a powder"
      </button>
    }
  </header>
  <PowderTable listed={@listed} may_edit={@may_edit} on.open={@editing_id = value}/>
  if @is_adding { <NewPowder on.close={@is_adding = false}/> }
  if @listed.first_where(powder => powder.id == @editing_id) is some(powder) {
    <PowderEditor powder={powder} on.close={@editing_id = none}/>
  }
}

view PowderTable(listed: [Powder], may_edit: Bool, on.open: Text) {
  live rows =
    listed.map(it => Row { id: it.id, name: it.details.name, tolerance: it.details.tolerance })
  live columns = [
    data_table.column("name", "Powder"),
    data_table.column("tolerance", "Tolerance (kg)"),
    data_table.actions_column("Edit"),
  ]
  live table = data_table.table(@rows, row => row.id, @columns, is_paged: false)

  <data_table.Table
    table={@table}
    label="Powders"
    cards={false}
    class="short-table"
    empty="There are no powders yet."
  >
    view cell(row, field) {
      match field {
        "name" => "{row.name}"
        "tolerance" => <Figure weight={row.tolerance}/>
        else => if may_edit {
          <button class="ghost icon small" aria-label="Edit {row.name}" on.click={on.open(row.id)}>
            <Icon name={icons.pencil}/>
          </button>
        }
      }
    }
  </data_table.Table>
}

view NewPowder(on.close) {
  var draft = Draft<Details>.blank()

  <FormDialog label="New powder" on.close={on.close()}>
    <form
      edits={edit @draft}
      key={1}
      on.submit={
        _ = await Server.powders.add(form)
        on.close()
      }
    >
      <h2>"New powder"</h2>
      <PowderFields details={edit @draft}/>
      <footer>
        <button type="button" on.click={on.close()}>"Cancel"</button>
        <button class="primary">"Add"</button>
      </footer>
    </form>
  </FormDialog>
}

view PowderEditor(powder: Powder, on.close) {
  live decision = calls.deciding_on(powder)
  var draft = Draft.of(powder.details)

  fn remove() {
    question = "Remove {powder.details.name}?"
    if await dialog.confirm(
      question,
      detail: "Closed counts will still show it.",
      accept: "Remove it",
      is_destructive: true,
    ) {
      await Server.powders.remove(@decision.seen)
    }
  }

  <FormDialog label="Edit the powder" on.close={on.close()}>
    <form
      edits={edit @draft}
      key={powder.id}
      on.submit={
        await Server.powders.update(powder.id, form)
        on.close()
      }
    >
      <h2>{powder.details.name}</h2>
      <PowderFields details={edit @draft}/>
      <p class="muted">
        "A count that has been handed in keeps the name and tolerance that it had then. A change of either is noted in the open count's history."
      </p>
      <footer>
        <button type="button" class="ghost danger apart" on.click={await remove()}>"Remove"</button>
        <button type="button" on.click={on.close()}>"Cancel"</button>
        <button class="primary">"Save"</button>
      </footer>
    </form>
  </FormDialog>
}

view PowderFields(edit details: Draft<Details>) {
  <Field label="Name" value={edit @details.name} required autocomplete="off"/>
  <Field
    label="Weighing tolerance (kg)"
    value={edit @details.tolerance}
    inputmode="decimal"
    required
  />
}
