// The glazes, and what goes into one batch of each.
import icons { Icon }
import text_search
import ../../share/weights { Kg, kg }
import ../../src/powders { Powder }
import ../../src/recipes { Details }
import ./layout { Shell }
import ./parts { Tile }
import ./recipe_forms { NewRecipe, RecipeEditor, powder_name }

view RecipesScreen(edit search: Text = "") at "/recipes" in Shell {
  live listed = await Server.recipes.list()
  live stock = await Server.powders.list()
  live found = @listed.filter(recipe => matches(recipe.details, @stock, @search))
  var is_adding = false
  var editing_id: Text? = none

  <title>"Recipes"</title>
  <header>
    <hgroup>
      <h1>"Recipes"</h1>
      <p>"Each is tried against a count's shortages. Storekeepers can't see them."</p>
    </hgroup>
    <button class="primary" disabled={@stock.is_empty()} on.click={@is_adding = true}>
      <Icon name={icons.plus}/>"Add a recipe"
    </button>
  </header>
  if @listed.is_empty() {
    <p class="empty">
      "There are no recipes yet. Add your powders first, and then each glaze that you mix."
    </p>
  } else {
    <input
      type="search"
      aria-label="Search"
      placeholder="Search by glaze or powder"
      value={edit @search}
    />
    if @found.is_empty() { <p class="empty">"No recipe matches that."</p> }
  }
  <div class="recipes">
    for recipe in @found {
      <RecipeCard details={recipe.details} stock={@stock} on.open={@editing_id = recipe.id}/>
    }
  </div>
  if @is_adding {
    <NewRecipe stock={@stock} on.close={@is_adding = false}/>
  }
  if @listed.first_where(recipe => recipe.id == @editing_id) is some(recipe) {
    <RecipeEditor recipe={recipe} stock={@stock} on.close={@editing_id = none}/>
  }
}

fn matches(details: Details, stock: [Powder], search: Str) -> Bool {
  text_search.contains(details.name, search)
    or details.ingredients.any(it => text_search.contains(powder_name(stock, it.powder_id), search))
}

view RecipeCard(details: Details, stock: [Powder], on.open) {
  <article class="card stack" aria-label={details.name}>
    <div class="glaze">
      <Tile color={details.color}/>
      <hgroup>
        <h2>{details.name}</h2>
        <p>"{kg(details.ingredients.sum(it => Kg(it.weight)))} a batch"</p>
      </hgroup>
      <button class="ghost icon" aria-label="Edit {details.name}" on.click={on.open()}>
        <Icon name={icons.pencil}/>
      </button>
    </div>
    <dl>
      for ingredient in details.ingredients {
        <div>
          <dt>{powder_name(stock, ingredient.powder_id)}</dt>
          <dd class="number">{kg(ingredient.weight)}</dd>
        </div>
      }
    </dl>
  </article>
}
