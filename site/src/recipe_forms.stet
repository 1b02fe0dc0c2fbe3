// The dialogs that add a recipe and edit one.
import calls
import editing { Draft }
import icons { Icon }
import text_search
import widgets/combobox
import widgets/dialog
import ../../share/colors { Color }
import ../../share/weights { Kg, kg }
import ../../src/powders { Powder }
import ../../src/recipes { Details, Recipe }
import ./form_dialog { FormDialog }
import ./layout { Field }
import ./parts { Tile }

pub fn powder_name(stock: [Powder], id: Str) -> Text {
  stock.first_where(powder => powder.id == id)?.details.name else "A removed powder"
}

pub view NewRecipe(stock: [Powder], on.close) {
  var draft = Draft<Details>.blank()

  <FormDialog label="New recipe" on.close={on.close()}>
    <form
      edits={edit @draft}
      key={1}
      on.submit={
        _ = await Server.recipes.add(form)
        on.close()
      }
    >
      <h2>"New recipe"</h2>
      <RecipeFields details={edit @draft} stock={stock}/>
      <footer>
        <button type="button" on.click={on.close()}>"Cancel"</button>
        <button class="primary">"Add"</button>
      </footer>
    </form>
  </FormDialog>
}

pub view RecipeEditor(recipe: Recipe, stock: [Powder], on.close) {
  live decision = calls.deciding_on(recipe)
  var draft = Draft.of(recipe.details)

  fn remove() {
    question = "Remove {recipe.details.name}?"
    detail = "It won't be suggested again. Batches that have been accepted will stay."
    if await dialog.confirm(question, detail: detail, accept: "Remove it", is_destructive: true) {
      await Server.recipes.remove(@decision.seen)
    }
  }

  <FormDialog label="Edit the recipe" on.close={on.close()}>
    <form
      edits={edit @draft}
      key={recipe.id}
      on.submit={
        await Server.recipes.update(recipe.id, form)
        on.close()
      }
    >
      <h2>{recipe.details.name}</h2>
      <RecipeFields details={edit @draft} stock={stock}/>
      <footer>
        <button type="button" class="ghost danger apart" on.click={await remove()}>"Remove"</button>
        <button type="button" on.click={on.close()}>"Cancel"</button>
        <button class="primary">"Save"</button>
      </footer>
    </form>
  </FormDialog>
}

view RecipeFields(edit details: Draft<Details>, stock: [Powder]) {
  live unused =
    stock.filter(powder => not @details.ingredients.any(it => it.powder_id.text() == powder.id))
  live total = @details.ingredients.filter_map(it => it.weight.value()).sum(weight => Kg(weight))

  <Field label="Name" value={edit @details.name} required autocomplete="off"/>
  <fieldset class="colors">
    <legend>"Fired color"</legend>
    for color in Color.all {
      <label>
        <input
          type="radio"
          aria-label={color.name}
          value={color.name}
          checked={edit @details.color}
        />
        <Tile color={color}/>
      </label>
    }
  </fieldset>
  <fieldset class="ingredients">
    <legend>"One batch: {kg(@total)}"</legend>
    for i, ingredient in @details.ingredients {
      name = powder_name(stock, ingredient.powder_id.text())
      <div class="ingredient">
        <span>{name}</span>
        <span class="input">
          <input
            aria-label="{name} in one batch"
            inputmode="decimal"
            value={edit @details.ingredients[i].weight}
            required
          />
          <span>"kg"</span>
        </span>
        <button
          type="button"
          class="ghost icon"
          aria-label="Take out {name}"
          on.click={_ = @details.ingredients.remove(i)}
        >
          <Icon name={icons.x}/>
        </button>
      </div>
    }
    // If there's nothing to pick, Enter would send the form, and save half a recipe.
    <div class="picker" on.keydown={if event.key == "Enter" { event.prevent_default() }}>
      <PowderPicker choices={@unused} on.pick={@details.ingredients.add().powder_id.set(value.id)}/>
    </div>
  </fieldset>
}

view PowderPicker(choices: [Powder], on.pick: Powder) {
  var typed = ""
  live matches = choices.filter(powder => text_search.contains(powder.details.name, @typed))

  <combobox.Combobox
    aria-label="Add a powder"
    placeholder="Add a powder…"
    mode={:auto_highlight}
    text={@typed}
    options={@matches}
    on.input={@typed = value}
    on.pick={
      @typed = ""
      on.pick(value)
    }
  >
    view row(powder) { "{powder.details.name}" }
  </combobox.Combobox>
}
