// The search for the best combination, by itself and against a slow model.
import ../share/matching { Shortage }
import ../share/weights { Portion }

// Each recipe's id is its name.
fn formulas_of(recipes: [(Text, List<(Text, Portion)>)]) -> Map<Text, Formula> {
  Map.of(recipes, ((name, parts)) => (name, Map.of(parts, part => part)))
}

// Every powder here has a tolerance of half a kilogram.
fn short_by(parts: [(Text, Kg)]) -> Shortages {
  Map.of(parts, ((id, weight)) => (id, Shortage { missing: weight, tolerance: 0.5 }))
}

fn listed(found: Search) -> List<Text> { found.best.mix.map((id, batches) => "{batches} {id}") }

// The best way to explain 12 kg of silica, with recipes that have nothing else in them.
fn best_of(recipes: [(Text, Portion)]) -> List<Text> {
  formulas = formulas_of(recipes.map(((name, weight)) => (name, [("silica", weight)])))
  listed(search(formulas, short_by([("silica", 12)])))
}

test "a tie goes to less tolerance, then fewer batches, then more of an earlier recipe" {
  expect best_of([("a", 11.9), ("b", 6.2)]) == ["2 b"]
  expect best_of([("a", 12.001), ("b", 4)]) == ["3 b"]
  expect best_of([("a", 4), ("b", 5), ("c", 7)]) == ["1 b", "1 c"]
  expect best_of([("a", 5), ("b", 6), ("c", 7)]) == ["1 a", "1 c"]
  expect best_of([("a", 8), ("b", 4), ("c", 4)]) == ["1 a", "1 b"]
}

test "the recipes share one tolerance, and may use all of it" {
  expect best_of([("a", 5.25), ("b", 7.25)]) == ["1 a", "1 b"]
  expect best_of([("a", 5.25), ("b", 7.251)]) == ["2 a"]
}

test "nothing is found with no recipes, on the tolerance alone, or with an uncounted powder" {
  nothing = Search { best: Combination { mix: Mix(), explained: 0 }, has_stopped_early: false }
  formulas = formulas_of([("a", [("iron", 0.1)]), ("b", [("silica", 1), ("tin", 0.001)])])
  expect search(Map(), short_by([("silica", 12)])) == nothing
  expect search(formulas, short_by([("iron", 0), ("silica", 12)])) == nothing
  expect search(formulas, Map()) == nothing
}

test "the search finishes when 100,000 combinations fit, and stops when one more does" {
  formulas = formulas_of([("a", [("silica", 1)]), ("b", [("clay", 1)])])

  // 11 choices for one times 9,091 for the other, less the choice of no batches at all.
  found = search(formulas, short_by([("silica", 10), ("clay", 9090)]))
  expect listed(found) == ["10 a", "9090 b"] and not found.has_stopped_early
  expect search(formulas, short_by([("silica", 1), ("clay", 50_000)])).has_stopped_early
}

// ## A slow, plain model
// Its weights are a few grams, so that ties and exact fits are common.

type Few = Int where 0 <= it <= 5
type Gap = Int where -3 <= it <= 12

// `portions` has what each of three recipes takes of this powder.
data ModelPowder { gap: Gap, tolerance: Few, portions: [Few; 3] }
data Model { powders: [ModelPowder; 3] }

fn ModelPowder.used_by(self, batches: [Int; 3]) -> Int {
  @portions[0] * batches[0] + @portions[1] * batches[1] + @portions[2] * batches[2]
}

// A recipe with no powders can't be saved, so it's left out.
fn Model.has(self, recipe: Int) -> Bool { @powders.any(it => it.portions[recipe] > 0) }

fn Model.fits(self, batches: [Int; 3]) -> Bool {
  [0, 1, 2].all(recipe => batches[recipe] == 0 or @has(recipe))
    and @powders.all(it => it.used_by(batches) == 0 or it.used_by(batches) <= it.gap + it.tolerance)
}

fn Model.explained(self, batches: [Int; 3]) -> Int {
  @powders.sum(it => min(it.used_by(batches), max(it.gap, 0)))
}

// All that fit, best first. That includes the choice of no batches.
fn Model.ranked(self) -> List<[Int; 3]> {
  var fitting = List<[Int; 3]>()
  for a in 0..=17 {
    for b in 0..=17 {
      for c in 0..=17 {
        if not @fits([a, b, c]) { break }
        fitting.push([a, b, c])
      }
    }
  }

  fitting.sorted_by(batches => {
    tolerance_used = @powders.sum(it => max(0, it.used_by(batches) - max(it.gap, 0)))
    (-@explained(batches), tolerance_used, batches.sum(), (-batches[0], -batches[1], -batches[2]))
  })
}

fn Model.inputs(self) -> (Map<Text, Formula>, Shortages) {
  var shortages = Map<Text, Shortage>(), formulas = Map<Text, Formula>()
  for i, powder in @powders {
    shortages["{i}"] = Shortage {
      missing: Kg.units(powder.gap),
      tolerance: Kg.units(powder.tolerance),
    }
  }

  for recipe in 0..3 {
    for i, powder in @powders {
      grams = powder.portions[recipe]
      if grams > 0 {
        formulas.get_or_insert("{recipe}", Map())["{i}"] = Kg.units(grams)
      }
    }
  }

  (formulas, shortages)
}

fn Model.search(self, limit: Int) -> Search {
  (formulas, shortages) = @inputs()
  search(formulas, shortages, limit: limit)
}

fn batches_in(found: Search) -> [Int; 3] {
  mix = found.best.mix
  [mix.get("0") else 0, mix.get("1") else 0, mix.get("2") else 0]
}

test "the best is what sorting every combination gives, if the limit allows for them all" (
  model: Model,
) {
  ranked = model.ranked()
  found = model.search(ranked.size - 1)
  expect not found.has_stopped_early
  expect batches_in(found) == ranked[0] and found.best.explained.units == model.explained(ranked[0])
  expect found.best.mix.all((_, batches) => batches > 0)
}

// What accepting the first suggestion again and again would explain.
fn Model.explained_one_at_a_time(self) -> Int {
  var accepted = [0, 0, 0]
  loop {
    var choices = List<[Int; 3]>()
    for recipe in 0..3 {
      var batches = accepted
      for _ in 0..17 {
        batches[recipe] += 1
        if @fits(batches) { choices.push(batches) }
      }
    }

    first = choices.min_by(it => (-@explained(it), @powders.sum(powder => powder.used_by(it))))
    if first is not some(next) or @explained(next) == @explained(accepted) {
      return @explained(accepted)
    }

    accepted = next
  }
}

test "a search that stops early says so, is no worse than the suggestions, and wastes no batch" (
  model: Model,
  limit: Few,
) {
  found = model.search(limit)
  (batches, explained) = (batches_in(found), found.best.explained.units)
  expect found.has_stopped_early == (model.ranked().size - 1 > limit)
  expect model.fits(batches) and explained == model.explained(batches)
  expect explained >= model.explained_one_at_a_time()
  for recipe in 0..3 {
    var fewer = copy batches
    fewer[recipe] -= 1
    expect batches[recipe] == 0 or model.explained(fewer) < explained
  }
}

test "each part of what's found is still suggested once those before it are accepted" (
  model: Model,
  limit: Few,
) {
  (formulas, shortages) = model.inputs()
  var left = copy shortages
  mix = model.search(each(Int(limit), most_tried)).best.mix
  expect mix.keys() == mix.keys().sorted()
  for id, batches in mix {
    expect batches <= matching.best_batches(formulas[id], left)
    take_from(edit left, formulas[id], batches)
  }
}

test "a first suggestion that later ones made needless is dropped" {
  formulas = formulas_of([
    ("a", [("silica", 0.25), ("iron", 0.1)]),
    ("b", [("clay", 0.25), ("tin", 0.1)]),
    ("both", [("silica", 0.4), ("clay", 0.4)]),
  ])
  shortages = short_by([("silica", 0.4), ("clay", 0.4), ("iron", 0.2), ("tin", 0.2)])
  found = search(formulas, shortages, limit: 0)
  expect listed(found) == ["2 a", "2 b"] and found.best.explained == 1.2
}

test "a billion batches of a gram are found without counting up to them" {
  formulas = formulas_of([("a", [("iron", 0.001)]), ("b", [("tin", 0.001)])])
  found = search(formulas, short_by([("iron", 1_000_000), ("tin", 1_000_000)]))
  expect listed(found) == ["1000000000 a", "1000000000 b"] and found.has_stopped_early
}
