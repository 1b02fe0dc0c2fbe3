// What a suggestion has to be. matching.stet is proved against this, which calls none of its code,
// so that one slip can't change both.
import ./matching { Formula, Match, Shortages }

// The brief's rule.
pub spec fn fits(formula: Formula, batches: Int, shortages: Shortages) -> Bool {
  every id, portion in formula {
    shortages.get(id) is some(shortage)
      and portion * batches <= shortage.missing + shortage.tolerance
  }
}

// Batches explain what they use of a powder, up to what's missing of it.
spec fn grams_of_one(formula: Formula, batches: Int, shortages: Shortages, id: Str) -> Int {
  (some(portion), some(shortage)) = (formula.get(id), shortages.get(id)) else return 0
  min(portion.units * batches, max(0, shortage.missing.units))
}

pub spec fn grams_explained(formula: Formula, batches: Int, shortages: Shortages) -> Int {
  formula.keys().sum(id => grams_of_one(formula, batches, shortages, id))
}

// No number of batches that fits explains more, and any smaller number explains less.
pub spec fn is_best(formula: Formula, batches: Int, shortages: Shortages) -> Bool {
  weight = grams_explained(formula, batches, shortages)
  (batches == 0 or (batches >= 1 and fits(formula, batches, shortages)))
    and (every other: Int {
      if other >= 1 and fits(formula, other, shortages) {
        grams_explained(formula, other, shortages) <= weight
      }
    })
    and every fewer in 0..batches { grams_explained(formula, fewer, shortages) < weight }
}

pub spec fn could_explain(formula: Formula, shortages: Shortages) -> Bool {
  fits(formula, 1, shortages)
    and any id, _ in formula { shortages.get(id) is some(shortage) and shortage.missing > 0 }
}

// What's suggested for one recipe.
pub spec fn is_match(found: Match, formula: Formula, shortages: Shortages) -> Bool {
  found.batches >= 1
    and fits(formula, found.batches, shortages)
    and is_best(formula, found.batches, shortages)
    and found.explained.units == grams_explained(formula, found.batches, shortages)
    and found.explained + found.excess == formula.values().sum(portion => portion * found.batches)
}

// Each recipe comes once. The most weight is first, and of two that explain the same, the one that
// uses less tolerance.
pub spec fn is_in_order(matches: [Match]) -> Bool {
  every j in 0..matches.size {
    every i in 0..j {
      (earlier, later) = (matches[i], matches[j])
      earlier.recipe_id != later.recipe_id
        and (earlier.explained > later.explained
          or (earlier.explained == later.explained and earlier.excess <= later.excess))
    }
  }
}

// ## Why `best_batches` needn't try every number

// Whether the batches use all that's missing of each of their powders.
pub spec fn covers(formula: Formula, batches: Int, shortages: Shortages) -> Bool {
  every id, portion in formula {
    if shortages.get(id) is some(shortage) { portion * batches >= shortage.missing }
  }
}

pub proof fn stops_at_best(formula: Formula, batches: Int, shortages: Shortages) {
  require batches == 0 or (batches >= 1 and fits(formula, batches, shortages))
  require not fits(formula, batches + 1, shortages) or covers(formula, batches, shortages)
  require batches == 0 or not covers(formula, batches - 1, shortages)
  claim is_best(formula, batches, shortages)

  prove every other: Int {
    if other >= 1 and fits(formula, other, shortages) {
      grams_explained(formula, other, shortages) <= grams_explained(formula, batches, shortages)
    }
  } by {
    explains_no_more(formula, other, batches, shortages)
  }

  prove every fewer in 0..batches {
    grams_explained(formula, fewer, shortages) < grams_explained(formula, batches, shortages)
  } by {
    explains_less(formula, fewer, batches, shortages)
  }
}

proof fn explains_no_more(formula: Formula, other: Int, batches: Int, shortages: Shortages) {
  require batches >= 0 and (other <= batches or covers(formula, batches, shortages))
  claim grams_explained(formula, other, shortages) <= grams_explained(formula, batches, shortages)

  sum_le(
    formula.keys(),
    id => grams_of_one(formula, other, shortages, id),
    id => grams_of_one(formula, batches, shortages, id),
  )
}

// While some powder is still missing, another batch explains more.
proof fn explains_less(formula: Formula, fewer: Int, batches: Int, shortages: Shortages) {
  require 0 <= fewer < batches and not covers(formula, batches - 1, shortages)
  claim grams_explained(formula, fewer, shortages) < grams_explained(formula, batches, shortages)

  ids = formula.keys()
  prove any id in ids {
    grams_of_one(formula, fewer, shortages, id) < grams_of_one(formula, batches, shortages, id)
  }

  sum_less(
    ids,
    id => grams_of_one(formula, fewer, shortages, id),
    id => grams_of_one(formula, batches, shortages, id),
  )
}

proof fn sum_less(ids: [Text], low: fn(Text) -> Int, high: fn(Text) -> Int) {
  require every id in ids { low(id) <= high(id) }
  require any id in ids { low(id) < high(id) }
  claim ids.sum(low) < ids.sum(high)
}
