// The unrecorded batches that managers have accepted for a count, what those leave unexplained, and
// the recipes that they've set aside.
import ../share/colors { Color }
import ../share/matching { Formula, Shortage, Shortages }
import ../share/matching_rules { is_best }
import ../share/weights { Kg }
import ./finding_rules
import ./saved_count { Line }

pub type Amount = Kg where it > 0

// A recipe, as it's tried against a count. `is_recipe_changed` says that it was added, or its
// formula was changed, after that count was started.
pub data Glaze {
  recipe_id: Text,
  name: Text,
  color: Color,
  formula: Formula,
  is_recipe_changed: Bool,
}

// Whole batches of one glaze. `uses` has what they take altogether, by powder id. It's a copy, so
// editing the recipe later doesn't change it.
pub data Finding {
  key id: Text,
  recipe_id: Text,
  name: Text,
  color: Color,
  batches: Int,
  uses: Map<Text, Amount>,
  is_recipe_changed: Bool = false,  // as its Glaze said when it was accepted
}

// A recipe that a manager has said wasn't mixed. The name and the color are copies, which outlast
// it.
pub data NotMixed { key id: Text, recipe_id: Text, name: Text, color: Color }

// What's `withdrawn` or `put_back` has no effect, and is only kept for the count's history.
pub data Findings {
  accepted: List<Finding> = [],
  withdrawn: List<Finding> = [],
  set_aside: List<NotMixed> = [],
  put_back: List<NotMixed> = [],
}

pub fn Findings.is_set_aside(self, recipe_id: Str) -> Bool {
  @set_aside.any(it => it.recipe_id == recipe_id)
}

fn uses_of(formula: Formula, batches: Int) -> Map<Text, Amount> {
  require batches >= 1
  claim every id, portion in formula {
    result.get(id) is some(amount) and amount == portion * batches
  }

  claim every id, _ in result { formula.has(id) }

  var uses = Map<Text, Amount>()
  for id, portion in formula { uses[id] = portion * batches }
  uses
}

pub fn used(accepted: [Finding], powder_id: Str) -> Kg {
  Kg.units(Int(grams_used(accepted, powder_id)))
}

// This can't overflow, so `explains_once` has an answer for any rows at all.
fn grams_used(accepted: [Finding], powder_id: Str) -> i128 {
  accepted.sum(finding => i128(finding.uses.get(powder_id)?.units else 0))
}

pub fn still_missing(line: Line, powder_id: Str, accepted: [Finding]) -> Kg {
  line.book - line.counted - used(accepted, powder_id)
}

// Suggestions are only ever made from what this leaves.
pub fn shortages_left(lines: Map<Text, Line>, accepted: [Finding]) -> Shortages {
  claim every id, line in lines {
    result.get(id) is some(left)
      and line.counted + used(accepted, id) + left.missing == line.book
      and left.tolerance == line.tolerance
  }

  claim every id, _ in result { lines.has(id) }

  var shortages = Map<Text, Shortage>()
  for id, line in lines {
    missing = still_missing(line, id, accepted)
    shortages[id] = Shortage { missing, tolerance: line.tolerance }
  }

  shortages
}

// Whether no missing powder is explained twice. The batches share one tolerance between them.
pub fn explains_once(lines: Map<Text, Line>, accepted: [Finding]) -> Bool {
  accepted.all(finding => finding.uses.all((id, _) => lines.has(id)))
    and lines.all(
      (id, line) => grams_used(accepted, id)
        <= max(0, (line.book - line.counted + line.tolerance).units)
    )
}

// Returns false if that many batches wouldn't be suggested.
pub fn Findings.accept(
  edit self,
  lines: Map<Text, Line>,
  id: Str,
  glaze: Glaze,
  batches: Int,
) -> Bool {
  require batches >= 1
  claim if explains_once(lines, old @accepted) { explains_once(lines, @accepted) }
  claim every powder_id: Text {
    added = if result and glaze.formula.get(powder_id) is some(portion) {
      portion * batches
    } else {
      0
    }

    used(@accepted, powder_id) == used(old @accepted, powder_id) + added
  }

  claim every best: Int {
    if batches <= best and is_best(glaze.formula, best, shortages_left(lines, old @accepted)) {
      result
    }
  }

  claim if result {
    any best: Int {
      batches <= best and is_best(glaze.formula, best, shortages_left(lines, old @accepted))
    }
  }

  claim if result {
    @accepted.last() is some(added)
      and added.recipe_id == glaze.recipe_id
      and added.name == glaze.name
      and added.batches == batches
      and added.is_recipe_changed == glaze.is_recipe_changed
      and finding_rules.is_whole_batches(added, glaze.formula)
      and identical(@accepted[..], (old @accepted + [added])[..])
  }

  claim identical(self, Findings { ..old self, accepted: @accepted })

  Glaze { recipe_id, name, color, formula, is_recipe_changed } = glaze
  if batches > matching.best_batches(formula, shortages_left(lines, @accepted)) { return false }
  @add(lines, Finding {
    id,
    recipe_id,
    name,
    color,
    batches,
    uses: uses_of(formula, batches),
    is_recipe_changed,
  })

  true
}

// This is a step of its own so that the prover can take the arithmetic and the list in turn.
fn Findings.add(edit self, lines: Map<Text, Line>, finding: Finding) {
  proved require every id, amount in finding.uses {
    lines.get(id) is some(line)
      and used(@accepted, id) + amount <= line.book - line.counted + line.tolerance
  }

  claim if explains_once(lines, old @accepted) { explains_once(lines, @accepted) }

  @accepted.push(finding)
}

// Returns false if there's no such finding among those that are accepted.
pub fn Findings.withdraw(edit self, id: Str) -> Bool {
  claim every lines: Map<Text, Line> {
    if explains_once(lines, old @accepted) { explains_once(lines, @accepted) }
  }

  position = @accepted.find_where(finding => finding.id == id) else return false
  @withdrawn.push(@accepted.remove(position))
  true
}

pub fn Findings.withdraw_all(edit self) { @withdrawn.append(replace(edit @accepted, [])) }
