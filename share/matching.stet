// Tries recipes against shortages, in whole batches. The server ranks with this, and the page uses
// it to show what a smaller number of batches would do.
import ./matching_rules {
  could_explain, covers, fits, grams_explained, is_best, is_in_order, is_match, stops_at_best,
}
import ./weights { Kg, Portion, Weight }

// What one batch takes, by powder id.
pub type Formula = Map<Text, Portion>

// `missing` is negative for a powder that's over its book weight.
pub data Shortage { missing: Kg, tolerance: Weight }

// By powder id.
pub type Shortages = Map<Text, Shortage>

// The most of a powder that batches may use. One that wasn't counted can't be used at all.
pub fn allowance(shortages: Shortages, powder_id: Str) -> Kg {
  shortage = shortages.get(powder_id) else return 0
  max(0, shortage.missing + shortage.tolerance)
}

pub fn missing(shortages: Shortages, powder_id: Str) -> Kg {
  max(0, shortages.get(powder_id)?.missing else 0)
}

// Takes batches off the shortages, or puts them back if `batches` is negative.
pub fn take_from(edit shortages: Shortages, formula: Formula, batches: Int) {
  for id, portion in formula {
    if edit shortages.get(id) is some(shortage) { shortage.missing -= portion * batches }
  }
}

// The most batches that fit, which may be 0.
pub fn most_batches(formula: Formula, shortages: Shortages) -> Int {
  claim result >= 0
  claim if not formula.is_empty() {
    every batches: Int {
      if batches >= 1 { (batches <= result) == fits(formula, batches, shortages) }
    }
  }

  formula.map((id, portion) => allowance(shortages, id).units / portion.units).min() else 0
}

// How much missing powder these batches account for. What they use beyond a shortage is put down to
// the scales, and explains nothing.
pub fn explained(formula: Formula, batches: Int, shortages: Shortages) -> Kg {
  claim if batches >= 0 { result.units == grams_explained(formula, batches, shortages) }

  // No recipe takes credit for more powder than is gone.
  claim result <= formula.map((id, _) => missing(shortages, id)).sum()

  formula.map((id, portion) => min(portion * batches, missing(shortages, id))).sum()
}

// The fewest batches that explain as much as this recipe can. It's 0 if that's nothing.
pub fn best_batches(formula: Formula, shortages: Shortages) -> Int {
  claim result == 0 or (result >= 1 and fits(formula, result, shortages))

  // It only stops where another batch wouldn't fit, or would have nothing left to explain.
  claim not fits(formula, result + 1, shortages) or covers(formula, result, shortages)

  // The last batch was needed.
  claim result == 0 or not covers(formula, result - 1, shortages)

  claim is_best(formula, result, shortages) by { stops_at_best(formula, result, shortages) }

  enough = formula.map((id, portion) => missing(shortages, id).units.ceil_div(portion.units)).max()
  min(enough else 0, most_batches(formula, shortages))
}

// `excess` is what the batches use beyond the shortages.
pub data Match { recipe_id: Text, batches: Int, explained: Kg, excess: Kg }

// Returns a match for each recipe that explains something, best first. Of two that are as good, the
// one that's listed first wins.
pub fn rank(formulas: Map<Text, Formula>, shortages: Shortages) -> List<Match> {
  claim every found in result {
    formulas.get(found.recipe_id) is some(formula) and is_match(found, formula, shortages)
  }

  claim is_in_order(result)
  claim every id, formula in formulas {
    if could_explain(formula, shortages) {
      any found in result { found.recipe_id == id }
    }
  }

  var matches = List<Match>()
  for recipe_id, formula in formulas {
    invariant every found in matches { not _rest.has(found.recipe_id) }
    invariant every j in 0..matches.size {
      every i in 0..j { matches[i].recipe_id != matches[j].recipe_id }
    }

    batches = best_batches(formula, shortages)
    if batches == 0 { continue }
    weight = explained(formula, batches, shortages)
    excess = formula.values().sum(portion => portion * batches) - weight
    matches.push(Match { recipe_id, batches, explained: weight, excess })
  }

  matches.sort_by(found => (-found.explained.units, found.excess.units))
  matches
}
