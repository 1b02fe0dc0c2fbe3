// Finds the batches of several recipes that together explain the most, by trying all that fit.
import ../share/matching { Formula, Shortages, take_from }
import ../share/weights { Kg }
import ./combination_rules { explains_most, is_combination }
import ./trials { Need, Problem, Stock }
import ./trial_proofs

// How many batches there are of each recipe, by its id.
pub type Mix = Map<Text, Int>

pub data Combination { mix: Mix, explained: Kg }

// `best` is empty if nothing explains anything. If the search stopped early, there may be a better.
pub data Search { best: Combination, has_stopped_early: Bool }

// The limit is on combinations and not on time, so that the answer is the same on a busy server.
pub const most_tried = 100_000

// The result lists its recipes in the order of `formulas`, which also settles the last tie.
pub fn search(
  formulas: Map<Text, Formula>,
  shortages: Shortages,
  limit: Int = most_tried,
) -> Search {
  claim is_combination(result.best, formulas, shortages)
  claim result.has_stopped_early or explains_most(result.best.explained, formulas, shortages)

  problem = problem_of(formulas, shortages)
  (best, has_stopped_early) = trials.try_all(problem, limit)
  found = combination_of(formulas, shortages, problem, best)
  if has_stopped_early {
    fallback = combination_of(formulas, shortages, problem, one_at_a_time(formulas, shortages))
    if fallback.explained > found.explained { return Search { best: fallback, has_stopped_early } }
  } else {
    proof trial_proofs.best_of_every_mix(formulas, shortages, problem, best, found.explained)
  }

  Search { best: found, has_stopped_early }
}

fn problem_of(formulas: Map<Text, Formula>, shortages: Shortages) -> Problem {
  claim trial_proofs.stands_for(result, formulas, shortages)

  var problem = Problem { rows: [], stocks: [] }
  for powder in 0..shortages.size {
    id = shortages.key_at(powder)
    problem.stocks.push(Stock {
      missing: matching.missing(shortages, id).units,
      allowance: matching.allowance(shortages, id).units,
    })
  }

  for recipe in 0..formulas.size {
    problem.rows.push(row_of(formulas.value_at(recipe), shortages))
  }

  problem
}

fn row_of(formula: Formula, shortages: Shortages) -> List<Need>? {
  claim trial_proofs.is_row_of(result, formula, shortages)

  if not formula.all((id, _) => shortages.has(id)) { return none }
  var needs = List<Need>()
  for powder in 0..shortages.size {
    invariant trial_proofs.are_needs(needs, shortages.size)
    invariant every p in 0..shortages.size {
      trial_proofs.grams_of(needs, p)
        == if p < powder { combination_rules.grams_in(formula, shortages.key_at(p)) } else { 0 }
    }

    if formula.get(shortages.key_at(powder)) is some(portion) {
      needs.push(Need { powder, grams: portion.units })
    }
  }

  // A batch that doesn't fit is ruled out soonest by its scarcest powder.
  needs.sort_by(
    need => matching.allowance(shortages, shortages.key_at(need.powder)).units / need.grams
  )
  needs
}

// Whichever way the batches were found, they're weighed afresh here, and checked for fit.
fn combination_of(
  formulas: Map<Text, Formula>,
  shortages: Shortages,
  problem: Problem,
  batches: [Int],
) -> Combination {
  proved require trial_proofs.stands_for(problem, formulas, shortages)
  claim is_combination(result, formulas, shortages)
  claim result.explained.units == trial_proofs.worth(problem, batches)

  grams = trials.weigh(problem, batches) else panic("the search only finds batches that fit")
  var mix = Mix()
  for recipe in 0..formulas.size {
    invariant every r in 0..formulas.size {
      combination_rules.batches_in(mix, formulas.key_at(r))
        == if r < recipe { batches[r] } else { 0 }
    }

    if batches[recipe] > 0 { mix[formulas.key_at(recipe)] = batches[recipe] }
  }

  proof trial_proofs.same_in_both_forms(formulas, shortages, problem, mix, batches)
  Combination { mix, explained: Kg.units(grams) }
}

// A search that stops early has only tried the last few recipes. This is what accepting the first
// suggestion again and again would give, less any batches that the later ones made needless.
fn one_at_a_time(formulas: Map<Text, Formula>, shortages: Shortages) -> List<Int> {
  var left = copy shortages, taken = Mix(), remaining = copy formulas
  while matching.rank(remaining, left).first() is some(first) {
    take_from(edit left, formulas[first.recipe_id], first.batches)
    taken[first.recipe_id] = first.batches

    // No recipe is suggested again once its best batches are taken.
    remaining.retain((id, _) => id != first.recipe_id)
  }

  formulas.map((id, formula) => {
    batches = taken.get(id) else return 0
    take_from(edit left, formula, -batches)
    needed = min(batches, matching.best_batches(formula, left))
    take_from(edit left, formula, needed)
    needed
  })
}
