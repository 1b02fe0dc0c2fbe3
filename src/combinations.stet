// Finds the batches of several recipes that together explain the most, by trying all that fit.
import ../share/matching { Formula, Shortages, take_from }
import ../share/weights { Kg }

// How many batches there are of each recipe, by its id.
pub type Mix = Map<Text, Int>

pub data Combination { mix: Mix, explained: Kg }

// `best` is empty if nothing explains anything. If the search stopped early, there may be a better.
pub data Search { best: Combination, has_stopped_early: Bool }

// The limit is on combinations and not on time, so that the answer is the same on a busy server.
pub const most_tried = 100_000

// The result lists its recipes in the order of `formulas`, which also settles the last tie.
pub fn search(
  formulas: Map<Text, Formula>,
  shortages: Shortages,
  limit: Int = most_tried,
) -> Search {
  rows = formulas.values().map(formula => row_of(formula, shortages))
  var trial = empty_trial(rows, shortages)
  var best = copy trial.batches, best_score = trial.score(), tried = 0, has_stopped_early = false
  while trial.advance(rows) {
    if tried == limit {
      has_stopped_early = true
      break
    }

    tried += 1

    // A later trial has more of an earlier recipe, so it wins a tie.
    if trial.score() >= best_score { (best, best_score) = (copy trial.batches, trial.score()) }
  }

  found = Combination { mix: mix_of(formulas, best), explained: Kg.units(best_score.0) }
  if has_stopped_early {
    fallback = one_at_a_time(formulas, shortages)
    if fallback.explained > found.explained { return Search { best: fallback, has_stopped_early } }
  }

  Search { best: found, has_stopped_early }
}

fn mix_of(formulas: Map<Text, Formula>, batches: [Int]) -> Mix {
  var mix = Mix()
  for at, id in formulas.keys() {
    if batches[at] > 0 { mix[id] = batches[at] }
  }

  mix
}

// ## When there are too many
// A search that stops early has only tried the last few recipes.

// What accepting the first suggestion again and again would give, less any batches that the later
// ones made needless. No recipe is suggested again once its best batches are taken.
fn one_at_a_time(formulas: Map<Text, Formula>, shortages: Shortages) -> Combination {
  var left = copy shortages, taken = Mix(), explained: Kg = 0
  var remaining = copy formulas
  while matching.rank(remaining, left).first() is some(first) {
    take_from(edit left, formulas[first.recipe_id], first.batches)
    taken[first.recipe_id] = first.batches
    explained += first.explained
    remaining.retain((id, _) => id != first.recipe_id)
  }

  var mix = Mix()
  for id, formula in formulas {
    batches = taken.get(id) else continue
    take_from(edit left, formula, -batches)
    needed = min(batches, matching.best_batches(formula, left))
    take_from(edit left, formula, needed)
    if needed > 0 { mix[id] = needed }
  }

  Combination { mix, explained }
}

// ## Trying each combination in turn
// A search can test fifty million batches for room, so here weights are plain grams, and recipes
// and powders go by their positions.

data Need { powder: Int, grams: Int }

// What one batch of a recipe needs. It's none if that includes a powder that wasn't counted.
type Row = List<Need>?

fn row_of(formula: Formula, shortages: Shortages) -> Row {
  if not formula.all((id, _) => shortages.has(id)) { return none }
  var needs = List<Need>()
  for powder in 0..shortages.size {
    if formula.get(shortages.key_at(powder)) is some(portion) {
      needs.push(Need { powder, grams: portion.units })
    }
  }

  // A batch that doesn't fit is ruled out soonest by its scarcest powder.
  needs.sort_by(
    need => matching.allowance(shortages, shortages.key_at(need.powder)).units / need.grams
  )
  needs
}

data Stock { missing: Int, allowance: Int, used: Int }

// The combination that's being tried, and its running totals.
data Trial {
  batches: List<Int>,
  stocks: List<Stock>,
  explained: Int,
  used: Int,
  batches_in_all: Int,
}

fn empty_trial(rows: [Row], shortages: Shortages) -> Trial {
  stocks = shortages.keys().map(id => Stock {
    missing: matching.missing(shortages, id).units,
    allowance: matching.allowance(shortages, id).units,
    used: 0,
  })

  Trial { batches: List.filled(rows.size, 0), stocks, explained: 0, used: 0, batches_in_all: 0 }
}

// Higher is better. Of two that explain the same, the one that uses less also uses less tolerance.
fn Trial.score(self) -> (Int, Int, Int) { (@explained, -@used, -@batches_in_all) }

// Goes on to the next combination that fits, or returns false if this was the last. It counts as an
// odometer does: the last recipe gains a batch, or if there's no room, goes back to none and
// carries.
fn Trial.advance(edit self, rows: [Row]) -> Bool {
  for recipe in reverse 0..rows.size {
    needs = rows[recipe] else continue
    if @has_room_for(needs) {
      @add(recipe, needs, 1)
      return true
    }

    if @batches[recipe] > 0 { @add(recipe, needs, -@batches[recipe]) }
  }

  false
}

fn Trial.has_room_for(self, needs: [Need]) -> Bool {
  needs.all(need => @stocks[need.powder].used + need.grams <= @stocks[need.powder].allowance)
}

// `batches` is negative to take them out again.
fn Trial.add(edit self, recipe: Int, needs: [Need], batches: Int) {
  @batches[recipe] += batches
  @batches_in_all += batches
  for need in needs {
    edit stock = @stocks[need.powder]
    grams = need.grams * batches
    @explained += min(stock.used + grams, stock.missing) - min(stock.used, stock.missing)
    @used += grams
    stock.used += grams
  }
}
