// What the scenes share: a small glaze works, and the calls that its staff make.
// page_helpers.tests has those that need a page.
import calls { Edit, ExportCall, Seen }
import server/scenarios { TestClient, kill }
import ../share/weights { Kg, Portion, Weight, kg }
import ./account { signed_in }
import ./counts { Sheet }
import ./decisions
import ./overview
import ./people { invited }
import ./powders
import ./recipes { Ingredient }
import ./reviews { Review }
import ./saved_count { Month, Note }
import ./state { Name }
import ./weighing { Column }

// A scene starts on 1 March 2027.
pub const november = Month { year: 2026, month: 11 }
pub const december = Month { year: 2026, month: 12 }
pub const january = Month { year: 2027, month: 1 }
pub const february = Month { year: 2027, month: 2 }
pub const march = Month { year: 2027, month: 3 }

// Mia is a manager, and Sam is a storekeeper.
pub data Works { mia: TestClient, sam: TestClient, sam_id: Text }

pub fn hire_staff() -> Works {
  ((mia, _), (sam, sam_id)) = (invited("mia", :manager), invited("sam"))
  Works { mia, sam, sam_id }
}

pub fn Works.promote_sam(self) {
  signed_in("admin").send(Server.people.set_role(@sam_id, :manager))
}

pub fn restart_server() {
  kill()
  scenarios.start([])
}

// ## Powders and recipes

// | One batch | Silica ±0.5 | Feldspar ±0.5 | Clay ±0.2 | Cobalt ±0.01 |
// | Celadon   | 10          | 12            | 3         |              |
// | Clear     | 8           | 2             |           |              |
// | Blue      | 5           | 5             |           | 0.2          |
pub fn open_works() -> Works {
  works = hire_staff()
  works.add_powder("Silica", 0.5)
  works.add_powder("Feldspar", 0.5)
  works.add_powder("Clay", 0.2)
  works.add_powder("Cobalt", 0.01)
  works.add_recipe("Celadon", [("Silica", 10), ("Feldspar", 12), ("Clay", 3)])
  works.add_recipe("Clear", [("Silica", 8), ("Feldspar", 2)])
  works.add_recipe("Blue", [("Silica", 5), ("Feldspar", 5), ("Cobalt", 0.2)])
  works
}

pub fn Works.add_powder(self, name: Name, tolerance: Weight) {
  _ = @mia.send(Server.powders.add(powders.Details { name, tolerance }))
}

pub fn Works.powder(self, name: Str) -> powders.Powder {
  @mia.send(Server.powders.list()).first_where(it => it.details.name == name)
    else panic("no such powder")
}

pub fn Works.edit_powder(self, name: Str, make_edit: fn(edit powders.Details)) {
  powder = @powder(name)
  var details = copy powder.details
  make_edit(edit details)
  _ = @mia.send(Server.powders.update(powder.id, Edit.of(powder.details, details)))
}

pub fn Works.set_tolerance(self, name: Str, tolerance: Weight) {
  @edit_powder(name, details => { details.tolerance = tolerance })
}

pub fn Works.rename_powder(self, name: Str, new_name: Name) {
  @edit_powder(name, details => { details.name = new_name })
}

pub fn Works.remove_powder(self, name: Str) {
  @mia.send(Server.powders.remove(Seen.of(@powder(name))))
}

pub fn Works.add_recipe(self, name: Name, parts: [(Text, Portion)]) {
  ingredients =
    parts.map(((powder, weight)) => Ingredient { powder_id: @powder(powder).id, weight })
  _ = @mia.send(Server.recipes.add(recipes.Details { name, ingredients }))
}

pub fn Works.recipe(self, name: Str) -> recipes.Recipe {
  @mia.send(Server.recipes.list()).first_where(it => it.details.name == name)
    else panic("no such recipe")
}

pub fn Works.edit_recipe(self, name: Str, make_edit: fn(edit recipes.Details)) {
  recipe = @recipe(name)
  var details = copy recipe.details
  make_edit(edit details)
  _ = @mia.send(Server.recipes.update(recipe.id, Edit.of(recipe.details, details)))
}

pub fn Works.change_blue_and_back(self) {
  @edit_recipe("Blue", details => { details.ingredients[2].weight = 0.3 })
  @edit_recipe("Blue", details => { details.ingredients[2].weight = 0.2 })
}

pub fn Works.remove_recipe(self, name: Str) {
  @mia.send(Server.recipes.remove(Seen.of(@recipe(name))))
}

pub fn Works.remove_recipes(self) {
  for recipe in @mia.send(Server.recipes.list()) { @remove_recipe(recipe.details.name) }
}

pub fn Works.remove_recipes_and_powders(self) {
  @remove_recipes()
  for powder in @mia.send(Server.powders.list()) { @remove_powder(powder.details.name) }
}

// ## Counting

pub fn Works.start(self, month: Month) { _ = @sam.send(Server.counts.start(month)) }

pub fn Works.discard(self, month: Month) {
  @sam.send(Server.counts.discard(Seen.of(@sheet(month))))
}

pub fn Works.sheet(self, month: Month) -> Sheet { @sam.send(Server.counts.sheet(month)) }

pub fn Works.enter(self, month: Month, name: Str, column: Column, weight: Weight?) {
  Sheet { serial, rows, .. } = @sheet(month)
  row = rows.first_where(it => it.name == name) else panic("no such row")
  was = if column is :book { row.book } else { row.counted }
  _ = @sam.send(Server.weighing.enter(month, serial, row.powder_id, column, Edit.of(was, weight)))
}

pub fn Works.enter_both(self, month: Month, name: Str, weight: Weight?) {
  for column in Column.all { @enter(month, name, column, weight) }
}

// Starts a count that's short by 25.2 kg of silica, 28.7 of feldspar, 6.1 of clay and 0.2 of
// cobalt. That's two batches of Celadon and one of Blue, give or take the scales.
pub fn Works.weigh_everything(self, month: Month) {
  @start(month)
  weights: [(Text, Weight, Weight)] = [
    ("Silica", 1200, 1174.8), ("Feldspar", 400, 371.3), ("Clay", 90, 83.9), ("Cobalt", 2, 1.8),
  ]
  for (name, book, counted) in weights {
    @enter(month, name, :book, book)
    @enter(month, name, :counted, counted)
  }
}

pub fn Works.hand_in(self, month: Month) {
  @sam.send(Server.weighing.hand_in(Seen.of(@sheet(month)), ""))
}

// Sam has handed in March's count.
pub fn works_in_review() -> Works {
  works = open_works()
  works.weigh_everything(march)
  works.hand_in(march)
  works
}

// Hands in a count that's short by these weights of silica, feldspar, clay and cobalt, whatever
// they're now called.
pub fn Works.hand_in_short(self, shortages: [Kg; 4], month: Month = march) {
  @start(month)
  ids = @mia.send(Server.powders.list()).map(powder => powder.id).sorted()  // as they were added
  weights = List.filled_by(4, i => weighing.Pasted {
    powder_id: ids[i],
    book: Weight(2000),
    counted: Weight(2000 - shortages[i]),
  })

  @sam.send(Server.weighing.paste(Seen.of(@sheet(month)), weights))
  @hand_in(month)
}

// That's exactly two batches of Blue, one of Celadon and two of Clear.
pub const busy: [Kg; 4] = [36, 26, 3, 0.4]

pub fn busy_works() -> Works {
  works = open_works()
  works.hand_in_short(busy)
  works
}

// Silica is 36 kg short, Feldspar is short by just its tolerance, and Clay is over by a gram more
// than its own.
pub fn uneven_works() -> Works {
  works = open_works()
  works.hand_in_short([36, 0.5, -0.201, 0])
  works
}

// Mia has returned that count, with Clay and Silica to weigh again.
pub fn returned_works() -> Works {
  works = uneven_works()
  works.send_back(["Silica", "Clay"])
  works
}

// The call that "Same weight" would make on a screen that was opened now.
pub fn Works.confirming(self, name: Str, month: Month = march) -> ExportCall<()> {
  Sheet { serial, returns, rows, .. } = @sheet(month)
  row = rows.first_where(it => it.name == name) else panic("no such row")
  counted = (row.doubted else row.counted) else panic("it has no weight")
  Server.weighing.confirm(Seen.of(weighing.Confirmation {
    month,
    serial,
    returns,
    powder_id: row.powder_id,
    counted,
  }))
}

pub fn Works.to_weigh_again(self, month: Month = march) -> List<Text> {
  @sheet(month).rows.filter(row => row.doubted is not none).map(row => row.name)
}

// ## Reviewing

pub fn Works.review(self, month: Month = march) -> Review { @mia.send(Server.reviews.get(month)) }

pub fn Works.suggested(self, month: Month = march) -> List<Text> {
  review = @review(month)
  review.suggestions.map(
    it => "{it.batches} {review.glazes.get(it.recipe_id)?.name else "?"}: {kg(it.explained)}"
  )
}

pub fn Works.combined(self, month: Month = march) -> Text? {
  offer = try @review(month).combination
  "{offer.parts.map(it => "{it.batches} {it.glaze.name}").join(", ")}: {kg(offer.explained)}"
}

// ## Deciding
// A name that ends in "ing" gives the call that a manager's screen would make if it were opened
// now, for a scene to send later or as someone else. The others have Mia make the call at once.

pub fn Works.turn(self, month: Month = march) -> Seen<reviews.Turn> { Seen.of(@review(month).turn) }

pub fn Works.accepting(self, name: Str, batches: Int, month: Month = march) -> ExportCall<()> {
  (review, recipe_id) = (@review(month), @recipe(name).id)
  glaze = review.glazes.get(recipe_id) else panic("that recipe wasn't tried")
  Server.decisions.accept(Seen.of(review.turn), Seen.of(glaze), batches)
}

pub fn Works.accepting_combination(self, month: Month = march) -> ExportCall<()> {
  review = @review(month)
  offer = review.combination else panic("there's no combination")
  Server.decisions.accept_combination(Seen.of(review.turn), Seen.of(offer.parts))
}

// `position` is the batch's among those that are accepted.
pub fn Works.taking_back(self, position: Int, month: Month = march) -> ExportCall<()> {
  review = @review(month)
  Server.decisions.undo(Seen.of(review.turn), review.accepted[position].id)
}

pub fn Works.setting_aside(self, name: Str, month: Month = march) -> ExportCall<()> {
  review = @review(month)
  glaze = review.glazes.get(@recipe(name).id) else panic("that recipe wasn't tried")
  Server.decisions.set_aside(Seen.of(review.turn), Seen.of(glaze))
}

pub fn Works.putting_back(self, name: Str, month: Month = march) -> ExportCall<()> {
  review = @review(month)
  aside = review.set_aside.first_where(it => it.name == name) else panic("it isn't set aside")
  Server.decisions.put_back(Seen.of(review.turn), aside.id)
}

pub fn Works.returning(
  self,
  to_weigh_again: [Text] = [],
  reason: Note = "Look on the top shelf",
  month: Month = march,
) -> ExportCall<()> {
  ids = Set.of(to_weigh_again.map(name => @powder(name).id))
  Server.decisions.send_back(@turn(month), reason, ids)
}

pub fn Works.send_back(self, to_weigh_again: [Text] = [], month: Month = march) {
  @mia.send(@returning(to_weigh_again, month: month))
}

pub fn Works.closing(self, month: Month = march) -> ExportCall<()> {
  Server.decisions.close(@turn(month), "")
}

pub fn Works.close(self, month: Month = march) { @mia.send(@closing(month)) }

pub fn Works.moving(self, from: Month, to: Month) -> ExportCall<Month> {
  Server.decisions.move(@turn(from), to)
}

pub fn Works.move(self, from: Month, to: Month) { _ = @mia.send(@moving(from, to)) }

pub fn history_of(reader: TestClient, month: Month = march) -> List<Text> {
  reader.send(Server.overview.history(month)).map(it => "{it.who} {it.what}")
}
