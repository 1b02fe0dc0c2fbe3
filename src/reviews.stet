// What a manager sees of a count: what's been explained, what's left, and what might explain that.
import server/backend { User }
import ../share/matching { Formula, Match, Shortages }
import ../share/matching_rules { could_explain, is_in_order, is_match }
import ../share/weights { Kg }
import ./access
import ./combination_rules { explains_most, is_combination }
import ./combination_search { Combination, Mix, Search }
import ./counts
import ./findings { Finding, Findings, Glaze, NotMixed }
import ./roles { Role }
import ./saved_count { Count, Month }
import ./state { Recipe, State }

// Every decision on a count starts a new turn, so one that's made on an old screen can be refused.
// By then the month may have another count, which `serial` tells apart.
pub data Turn { month: Month, serial: Int, number: Int }

pub fn turn_of(month: Month, count: Count) -> Turn {
  Turn { month, serial: count.serial, number: count.turns() }
}

pub fn glaze_of(recipe_id: Str, recipe: Recipe, count: Count) -> Glaze {
  Glaze {
    recipe_id,
    name: recipe.name,
    color: recipe.color,
    formula: recipe.formula,
    is_recipe_changed: recipe.has_changed_during(count),
  }
}

// One recipe's batches in a combination.
pub data Part { glaze: Glaze, revision: Int, batches: Int }

pub fn part_of(recipe_id: Str, recipe: Recipe, count: Count, batches: Int) -> Part {
  Part { glaze: glaze_of(recipe_id, recipe, count), revision: recipe.revision, batches }
}

// The parts are in order of name.
pub data Offer { parts: List<Part>, explained: Kg }

// `glazes` has every recipe by its id, even one that's set aside. There's a `combination` only if
// it explains more than the first suggestion.
pub data Review {
  turn: Turn,
  short: Kg,
  accepted: List<Finding>,
  set_aside: List<NotMixed>,
  left: Shortages,
  glazes: Map<Text, Glaze> = Map(),
  suggestions: List<Match> = [],
  combination: Offer? = none,
  has_stopped_early: Bool = false,
  may_accept: Bool,
}

// These are the saved recipes that aren't set aside, and no others.
spec fn may_be_tried(formulas: Map<Text, Formula>, db: State, month: Month) -> Bool {
  every id: Text {
    is_aside = any aside in db.saved_findings(month).set_aside { aside.recipe_id == id }
    if is_aside {
      not formulas.has(id)
    } else {
      identical(formulas.get(id), db.saved_recipe(id)?.formula)
    }
  }
}

// There's a part for each recipe of the mix, with its batches.
spec fn lists(parts: [Part], mix: Mix, glazes: Map<Text, Glaze>) -> Bool {
  parts.size == mix.size and every at, id in mix.keys() {
    identical(glazes.get(id), some(parts[at].glaze)) and mix.get(id) == parts[at].batches
  }
}

spec fn first_suggested(review: Review) -> Kg { review.suggestions.first()?.explained else 0 }

export query get(user: User, db: State, month: Month) -> Review {
  claim succeeds == (user.role >= Role.manager.rank() and db.counts.row(month) is not none)

  claim if succeeds {
    result.turn.month == month
      and db.counts.row(month)?.serial == result.turn.serial
      and db.counts.row(month)?.turns() == result.turn.number
  }

  // It starts from the saved weights, less the saved batches.
  claim if succeeds {
    identical(result.accepted, db.saved_findings(month).accepted)
      and identical(result.set_aside, db.saved_findings(month).set_aside)
      and db.counts.row(month) is some(saved)
      and identical(result.left, findings.shortages_left(saved.lines, result.accepted))
  }

  // Each suggestion is the best number of batches of a saved recipe, and fits in what's left.
  claim if succeeds {
    every suggestion in result.suggestions {
      db.saved_recipe(suggestion.recipe_id) is some(recipe)
        and is_match(suggestion, recipe.formula, result.left)
        and every aside in result.set_aside { aside.recipe_id != suggestion.recipe_id }
    }
  }

  claim if succeeds { is_in_order(result.suggestions) }

  // While a count is in review, each recipe is shown as it's saved, and is suggested if it could
  // explain anything and isn't set aside.
  claim if succeeds and db.counts.row(month)?.status == :in_review {
    every id: Text {
      if db.saved_recipe(id) is some(recipe) {
        result.glazes.get(id) is some(glaze)
          and glaze.recipe_id == id
          and glaze.name == recipe.name
          and identical(glaze.formula, recipe.formula)
          and glaze.is_recipe_changed
            == (recipe.changed_after is some(serial) and serial >= result.turn.serial)
          and (not could_explain(recipe.formula, result.left)
            or (any aside in result.set_aside { aside.recipe_id == id })
            or any suggestion in result.suggestions { suggestion.recipe_id == id })
      } else {
        not result.glazes.has(id)
      }
    }
  }

  // A combination is of recipes that may be tried. It fits in what's left, its weight is exact, and
  // that's more than the first suggestion's.
  claim if succeeds and result.combination is some(offer) {
    offer.explained > first_suggested(result) and any formulas: Map<Text, Formula>, mix: Mix {
      may_be_tried(formulas, db, month)
        and is_combination(Combination { mix, explained: offer.explained }, formulas, result.left)
        and lists(offer.parts, mix, result.glazes)
    }
  }

  // Unless it says that it stopped early, nothing that fits explains more than what it offers
  // first.
  claim if succeeds
      and db.counts.row(month)?.status == :in_review
      and not result.has_stopped_early {
    first = result.combination?.explained else first_suggested(result)
    any formulas: Map<Text, Formula> {
      may_be_tried(formulas, db, month) and explains_most(first, formulas, result.left)
    }
  }

  claim if succeeds and db.counts.row(month)?.status != :in_review {
    result.suggestions.is_empty() and result.combination is none
  }

  found = access.findings_for(db, user, month)
  count = counts.find(db, month)
  left = findings.shortages_left(count.lines, found.accepted)
  var review = Review {
    turn: turn_of(month, count),
    short: count.total_short(),
    accepted: found.accepted,
    set_aside: found.set_aside,
    left,
    may_accept: access.is_impartial(user, count),
  }

  if count.status is not :in_review { return review }

  recipes = access.recipes(db, user)
  review.glazes = glazes_of(recipes, count)
  formulas = formulas_to_try(recipes, found)
  review.suggestions = matching.rank(formulas, review.left)
  Search { best, has_stopped_early } = combination_search.search(formulas, review.left)
  review.has_stopped_early = has_stopped_early
  if best.explained > (review.suggestions.first()?.explained else 0) {
    review.combination = Offer {
      parts: parts_of(best.mix, recipes, count),
      explained: best.explained,
    }
  }

  review
}

fn parts_of(mix: Mix, recipes: Map<Text, Recipe>, count: Count) -> List<Part> {
  claim result.size == mix.size
  claim every at, id in mix.keys() {
    recipes.get(id) is some(recipe)
      and identical(result[at].glaze, glaze_of(id, recipe, count))
      and mix.get(id) == result[at].batches
  }

  mix.map((id, batches) => part_of(id, recipes[id], count, batches))
}

fn glazes_of(recipes: Map<Text, Recipe>, count: Count) -> Map<Text, Glaze> {
  claim every id: Text { result.has(id) == recipes.has(id) }
  claim every id, recipe in recipes { identical(result.get(id), some(glaze_of(id, recipe, count))) }

  var glazes = Map<Text, Glaze>()
  for id, recipe in recipes { glazes[id] = glaze_of(id, recipe, count) }
  glazes
}

fn formulas_to_try(recipes: Map<Text, Recipe>, found: Findings) -> Map<Text, Formula> {
  claim every id: Text {
    result.has(id) == (recipes.has(id) and not found.is_set_aside(id))
  }

  claim every id, formula in result { identical(recipes.get(id)?.formula, some(formula)) }

  var formulas = Map<Text, Formula>()
  for id, recipe in recipes {
    if not found.is_set_aside(id) { formulas[id] = recipe.formula }
  }

  formulas
}
