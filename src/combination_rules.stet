// What a combination has to be. combination_search.stet is proved against this, which calls none of
// its code, so that one slip can't change both.
import ../share/matching { Formula, Shortages }
import ../share/weights { Kg }
import ./combination_search { Combination, Mix }

pub spec fn batches_in(mix: Mix, recipe_id: Str) -> Int { mix.get(recipe_id) else 0 }

pub spec fn grams_in(formula: Formula, powder_id: Str) -> Int {
  formula.get(powder_id)?.units else 0
}

pub spec fn used_by_one(
  mix: Mix,
  formulas: Map<Text, Formula>,
  recipe_id: Str,
  powder_id: Str,
) -> Int {
  formula = formulas.get(recipe_id) else return 0
  batches_in(mix, recipe_id) * grams_in(formula, powder_id)
}

// What all of the batches use of one powder.
pub spec fn grams_used(mix: Mix, formulas: Map<Text, Formula>, powder_id: Str) -> Int {
  formulas.keys().sum(id => used_by_one(mix, formulas, id, powder_id))
}

// The mix is whole batches of these recipes, whose powders were all counted. Together they use no
// more of any of those than its shortage plus its tolerance.
pub spec fn fits(mix: Mix, formulas: Map<Text, Formula>, shortages: Shortages) -> Bool {
  (every id, batches in mix {
    batches >= 1
      and formulas.get(id) is some(formula)
      and every powder_id, _ in formula { shortages.has(powder_id) }
  })
    and every id, shortage in shortages {
      grams = grams_used(mix, formulas, id)
      grams == 0 or grams <= shortage.missing.units + shortage.tolerance.units
    }
}

// Batches explain what they use of a powder, up to what's missing of it.
pub spec fn explained_of_one(
  mix: Mix,
  formulas: Map<Text, Formula>,
  shortages: Shortages,
  powder_id: Str,
) -> Int {
  min(grams_used(mix, formulas, powder_id), max(0, shortages.get(powder_id)?.missing.units else 0))
}

pub spec fn grams_explained(mix: Mix, formulas: Map<Text, Formula>, shortages: Shortages) -> Int {
  shortages.keys().sum(id => explained_of_one(mix, formulas, shortages, id))
}

pub spec fn is_combination(
  found: Combination,
  formulas: Map<Text, Formula>,
  shortages: Shortages,
) -> Bool {
  fits(found.mix, formulas, shortages)
    and found.explained.units == grams_explained(found.mix, formulas, shortages)
}

// Nothing that fits explains more than this weight.
pub spec fn explains_most(weight: Kg, formulas: Map<Text, Formula>, shortages: Shortages) -> Bool {
  every rival: Mix {
    if fits(rival, formulas, shortages) {
      grams_explained(rival, formulas, shortages) <= weight.units
    }
  }
}
