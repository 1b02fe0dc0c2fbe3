fn formula_of(parts: [(Text, Portion)]) -> Formula { Map.of(parts, part => part) }

// Every powder here has a tolerance of half a kilogram.
fn short_by(parts: [(Text, Kg)]) -> Shortages {
  Map.of(parts, ((id, weight)) => (id, Shortage { missing: weight, tolerance: 0.5 }))
}

test "a batch may use all of the tolerance, but not a gram more" {
  formula = formula_of([("silica", 10)])
  expect best_batches(formula, short_by([("silica", 19.5)])) == 2
  expect best_batches(formula, short_by([("silica", 19.499)])) == 1
  expect best_batches(formula, short_by([("silica", 9.499)])) == 0
}

test "the scarcest powder limits the batches" {
  formula = formula_of([("silica", 10), ("clay", 3)])
  expect best_batches(formula, short_by([("silica", 100), ("clay", 6)])) == 2
  expect best_batches(formula, short_by([("silica", 100)])) == 0
}

test "a pinch can hide in the tolerance, unless that powder is over" {
  formula = formula_of([("silica", 10), ("iron", 0.3)])
  expect best_batches(formula, short_by([("silica", 10), ("iron", 0)])) == 1
  expect best_batches(formula, short_by([("silica", 10), ("iron", -0.3)])) == 0
}

test "no batch is suggested on the tolerance alone" {
  formula = formula_of([("iron", 0.1)])
  expect best_batches(formula, short_by([("iron", 0)])) == 0
  expect best_batches(formula, short_by([("iron", 0.2)])) == 2
}

test "a tie goes to the closer fit, and then to the earlier recipe" {
  var formulas = Map<Text, Formula>()
  formulas["loose"] = formula_of([("silica", 10.4)])
  formulas["halves"] = formula_of([("silica", 5)])
  formulas["exact"] = formula_of([("silica", 10)])
  ranked = rank(formulas, short_by([("silica", 10)]))
  expect ranked.map(found => found.recipe_id) == ["halves", "exact", "loose"]
}

test "the largest shortage can be made of the smallest batches" {
  expect best_batches(formula_of([("iron", 0.001)]), short_by([("iron", 1_000_000)]))
    == 1_000_000_000
}

// ## A slow, plain model
// Its weights are a few grams, so that ties and exact fits are common.

type Few = Int where 0 <= it <= 6
type Gap = Int where -5 <= it <= 40

// `portions` has what each of three recipes takes of this powder.
data ModelPowder { gap: Gap, tolerance: Few, portions: [Few; 3] }

// Tries every number of batches, and keeps the first that explains the most.
fn model_match(powders: [ModelPowder], recipe: Int) -> Match? {
  used = powders.filter(it => it.portions[recipe] > 0)
  var best: Match? = none
  for batches in 1..=50 {
    if used.any(it => it.portions[recipe] * batches > it.gap + it.tolerance) { continue }
    grams = used.sum(it => min(it.portions[recipe] * batches, max(it.gap, 0)))
    if grams <= (best?.explained.units else 0) { continue }
    excess = Kg.units(used.sum(it => it.portions[recipe] * batches) - grams)
    best = Match { recipe_id: "{recipe}", batches, explained: Kg.units(grams), excess }
  }

  best
}

test "the ranking is what trying every number of batches gives" (powders: [ModelPowder; 3]) {
  var shortages = Map<Text, Shortage>(), formulas = Map<Text, Formula>()
  for recipe in 0..3 { formulas["{recipe}"] = Map() }
  for i, powder in powders {
    shortages["{i}"] = Shortage {
      missing: Kg.units(powder.gap),
      tolerance: Kg.units(powder.tolerance),
    }

    for recipe, grams in powder.portions {
      if grams > 0 {
        formulas.get_or_insert("{recipe}", Map())["{i}"] = Kg.units(grams)
      }
    }
  }

  expected = [0, 1, 2]
    .filter_map(recipe => model_match(powders, recipe))
    .sorted_by(found => found.excess)
    .sorted_by(found => -found.explained)
  expect rank(formulas, shortages) == expected
}
