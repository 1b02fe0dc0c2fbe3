// Why trials.stet misses no combination, and why its positions and grams come to the same thing as
// combination_rules.stet. None of this runs.
import ../share/matching { Formula, Shortages }
import ../share/weights { Kg }
import ./combination_rules { batches_in, grams_in, grams_used }
import ./combination_search { Mix }
import ./trials { Need, Problem, Trial }

// ## A combination, by positions

pub spec fn are_needs(needs: [Need], powders: Int) -> Bool {
  every need in needs { 0 <= need.powder < powders and need.grams > 0 }
}

pub spec fn is_well_formed(problem: Problem) -> Bool {
  (every row in problem.rows {
    if row is some(needs) { are_needs(needs, problem.stocks.size) }
  }) and every stock in problem.stocks { stock.missing >= 0 }
}

pub spec fn grams_of(needs: [Need], powder: Int) -> Int {
  needs.sum(need => if need.powder == powder { need.grams } else { 0 })
}

spec fn load_of_one(problem: Problem, batches: [Int], recipe: Int, powder: Int) -> Int {
  (some(some(needs)), some(count)) = (problem.rows.get(recipe), batches.get(recipe)) else return 0
  count * grams_of(needs, powder)
}

pub spec fn load(problem: Problem, batches: [Int], powder: Int) -> Int {
  range_list(0, problem.rows.size).sum(recipe => load_of_one(problem, batches, recipe, powder))
}

spec fn is_choice(problem: Problem, batches: [Int]) -> Bool {
  batches.size == problem.rows.size and every r in 0..batches.size {
    batches[r] == 0 or (batches[r] > 0 and problem.rows[r] is not none)
  }
}

pub spec fn fits(problem: Problem, batches: [Int]) -> Bool {
  is_choice(problem, batches) and every p in 0..problem.stocks.size {
    load(problem, batches, p) <= problem.stocks[p].allowance
  }
}

spec fn worth_of_one(problem: Problem, batches: [Int], powder: Int) -> Int {
  min(load(problem, batches, powder), problem.stocks.get(powder)?.missing else 0)
}

pub spec fn worth(problem: Problem, batches: [Int]) -> Int {
  range_list(0, problem.stocks.size).sum(p => worth_of_one(problem, batches, p))
}

// ## The running totals

pub spec fn explained_by(problem: Problem, used: [Int]) -> Int {
  range_list(0, problem.stocks.size).sum(p => min(used.get(p) else 0, problem.stocks[p].missing))
}

pub spec fn tallies(trial: Trial, problem: Problem) -> Bool {
  is_choice(problem, trial.batches)
    and trial.used.size == problem.stocks.size
    and (every p in 0..problem.stocks.size { trial.used[p] == load(problem, trial.batches, p) })
    and trial.explained == explained_by(problem, trial.used)
    and trial.explained == worth(problem, trial.batches)
}

pub proof fn one_powder_changes(problem: Problem, before: [Int], after: [Int], powder: Int) {
  require before.size == after.size == problem.stocks.size and 0 <= powder < before.size
  require every p in 0..before.size { p == powder or after[p] == before[p] }

  spec missing = problem.stocks[powder].missing
  claim explained_by(problem, after) - min(after[powder], missing)
    == explained_by(problem, before) - min(before[powder], missing)

  sum_differs_at(
    range_list(0, problem.stocks.size),
    powder,
    p => min(after.get(p) else 0, problem.stocks[p].missing),
    p => min(before.get(p) else 0, problem.stocks[p].missing),
  )
}

pub proof fn one_recipe_changes(
  problem: Problem,
  before: [Int],
  after: [Int],
  recipe: Int,
  powder: Int,
) {
  require before.size == after.size == problem.rows.size and 0 <= recipe < before.size
  require every r in 0..before.size { r == recipe or after[r] == before[r] }
  claim if problem.rows[recipe] is some(needs) {
    load(problem, after, powder)
      == load(problem, before, powder) + (after[recipe] - before[recipe]) * grams_of(needs, powder)
  }

  sum_differs_at(
    range_list(0, problem.rows.size),
    recipe,
    r => load_of_one(problem, after, r, powder),
    r => load_of_one(problem, before, r, powder),
  )
}

// ## The odometer's order

// The rival has more of the first recipe at which they differ, and that's one of the first `among`.
pub spec fn is_later(rival: [Int], batches: [Int], among: Int) -> Bool {
  rival.size == batches.size and any at in 0..min(among, batches.size) {
    rival[at] > batches[at] and every r in 0..at { rival[r] == batches[r] }
  }
}

// A rival with no fewer batches of any recipe is either the same or later.
proof fn same_or_later(rival: [Int], batches: [Int], among: Int) {
  require 0 <= among <= rival.size == batches.size
  require every r in 0..among { rival[r] >= batches[r] }
  claim is_later(rival, batches, among) or every r in 0..among { rival[r] == batches[r] }
  decreases among

  if among > 0 { same_or_later(rival, batches, among - 1) }
}

pub proof fn none_comes_first(problem: Problem, batches: [Int], rival: [Int]) {
  require fits(problem, rival) and batches.size == rival.size
  require every r in 0..batches.size { rival[r] >= batches[r] }
  claim is_later(rival, batches, batches.size) or worth(problem, rival) == worth(problem, batches)

  same_or_later(rival, batches, batches.size)
}

pub proof fn is_next(problem: Problem, before: [Int], after: [Int], recipe: Int, rival: [Int]) {
  require fits(problem, rival) and is_later(rival, before, recipe + 1)
  require 0 <= recipe < after.size == before.size and after[recipe] == before[recipe] + 1
  require every r in 0..after.size {
    r == recipe or after[r] == if r < recipe { before[r] } else { 0 }
  }

  claim is_later(rival, after, after.size) or worth(problem, rival) == worth(problem, after)

  if not is_later(rival, before, recipe) { none_comes_first(problem, after, rival) }
}

// If there's no room for another batch of a recipe, a later rival has to differ at an earlier one.
pub proof fn must_carry(problem: Problem, before: [Int], trial: Trial, recipe: Int, rival: [Int]) {
  require is_well_formed(problem) and tallies(trial, problem)
  require fits(problem, rival) and is_later(rival, before, recipe + 1)
  require 0 <= recipe < before.size
  require every r in 0..before.size {
    trial.batches[r] == if r <= recipe { before[r] } else { 0 }
  }

  require if problem.rows[recipe] is some(needs) {
    any need in needs {
      trial.used[need.powder] + need.grams > problem.stocks[need.powder].allowance
    }
  }

  claim is_later(rival, before, recipe)

  if not is_later(rival, before, recipe) and problem.rows[recipe] is some(needs) {
    prove every need in needs {
      load(problem, trial.batches, need.powder) + need.grams <= load(problem, rival, need.powder)
    } by {
      more_batches_use_more(problem, trial.batches, rival, recipe, need.powder)
    }
  }
}

proof fn more_batches_use_more(
  problem: Problem,
  fewer: [Int],
  more: [Int],
  recipe: Int,
  powder: Int,
) {
  require is_well_formed(problem) and fewer.size == more.size == problem.rows.size
  require 0 <= recipe < fewer.size and fewer[recipe] < more[recipe]
  require every r in 0..fewer.size { fewer[r] <= more[r] }
  claim if problem.rows[recipe] is some(needs) {
    load(problem, fewer, powder) + grams_of(needs, powder) <= load(problem, more, powder)
  }

  prove every r in 0..fewer.size {
    load_of_one(problem, fewer, r, powder) <= load_of_one(problem, more, r, powder)
  }
}

// ## From ids to positions

pub spec fn is_row_of(row: List<Need>?, formula: Formula, shortages: Shortages) -> Bool {
  (row is not none) == (every id, _ in formula { shortages.has(id) })
    and if row is some(needs) {
      are_needs(needs, shortages.size) and every p in 0..shortages.size {
        grams_of(needs, p) == grams_in(formula, shortages.key_at(p))
      }
    }
}

pub spec fn stands_for(
  problem: Problem,
  formulas: Map<Text, Formula>,
  shortages: Shortages,
) -> Bool {
  is_well_formed(problem)
    and problem.rows.size == formulas.size
    and problem.stocks.size == shortages.size
    and (every r in 0..formulas.size {
      is_row_of(problem.rows[r], formulas.value_at(r), shortages)
    })
    and every p in 0..shortages.size {
      (stock, shortage) = (problem.stocks[p], shortages.value_at(p))
      stock.missing == max(0, shortage.missing.units)
        and stock.allowance == max(0, shortage.missing.units + shortage.tolerance.units)
    }
}

pub proof fn same_in_both_forms(
  formulas: Map<Text, Formula>,
  shortages: Shortages,
  problem: Problem,
  mix: Mix,
  batches: [Int],
) {
  require stands_for(problem, formulas, shortages) and is_choice(problem, batches)
  require every id, count in mix { formulas.has(id) and count >= 1 }
  require every r in 0..formulas.size { batches[r] == batches_in(mix, formulas.key_at(r)) }
  claim fits(problem, batches) == combination_rules.fits(mix, formulas, shortages)
  claim worth(problem, batches) == combination_rules.grams_explained(mix, formulas, shortages)

  prove every p in 0..shortages.size {
    load(problem, batches, p) == grams_used(mix, formulas, shortages.key_at(p))
      and load(problem, batches, p) >= 0
  } by {
    same_load(formulas, shortages, problem, mix, batches, p)
  }
}

proof fn same_load(
  formulas: Map<Text, Formula>,
  shortages: Shortages,
  problem: Problem,
  mix: Mix,
  batches: [Int],
  powder: Int,
) {
  require stands_for(problem, formulas, shortages) and is_choice(problem, batches)
  require 0 <= powder < shortages.size
  require every r in 0..formulas.size { batches[r] == batches_in(mix, formulas.key_at(r)) }
  claim load(problem, batches, powder) == grams_used(mix, formulas, shortages.key_at(powder))
  claim load(problem, batches, powder) >= 0

  powder_id = shortages.keys()[powder]
  prove every r in 0..formulas.size { load_of_one(problem, batches, r, powder) >= 0 }
  sum_by_position(
    formulas.keys(),
    id => combination_rules.used_by_one(mix, formulas, id, powder_id),
    r => load_of_one(problem, batches, r, powder),
  )
}

proof fn sum_by_position(ids: [Text], by_id: fn(Text) -> Int, by_position: fn(Int) -> Int) {
  require every at, id in ids { by_id(id) == by_position(at) }
  claim ids.sum(by_id) == range_list(0, ids.size).sum(by_position)
  decreases ids.size

  if ids.size > 0 { sum_by_position(ids[..ids.size - 1], by_id, by_position) }
}

pub proof fn best_of_every_mix(
  formulas: Map<Text, Formula>,
  shortages: Shortages,
  problem: Problem,
  best: [Int],
  weight: Kg,
) {
  require stands_for(problem, formulas, shortages) and weight.units == worth(problem, best)
  require every rival: [Int] {
    if fits(problem, rival) { worth(problem, rival) <= worth(problem, best) }
  }

  claim combination_rules.explains_most(weight, formulas, shortages)

  prove every mix: Mix {
    if combination_rules.fits(mix, formulas, shortages) {
      combination_rules.grams_explained(mix, formulas, shortages) <= weight.units
    }
  } by {
    same_in_both_forms(
      formulas,
      shortages,
      problem,
      mix,
      formulas.keys().map(id => batches_in(mix, id)),
    )
  }
}
