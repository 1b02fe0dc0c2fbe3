// What the proofs of `State.rules` and `State.invariants` need to know about accepting batches.
// None of it is a rule of its own, so a reader can skip the claims that name this file.
import ./finding_rules
import ./findings
import ./reviews { Turn }
import ./saved_count { Month }
import ./state { State }

pub spec fn still_explains_once(before: State, after: State, month: Month) -> Bool {
  count = before.counts.row(month) else return true
  not findings.explains_once(count.lines, before.saved_findings(month).accepted)
    or findings.explains_once(count.lines, after.saved_findings(month).accepted)
}

pub spec fn is_past(db: State, turn: Turn) -> Bool {
  db.counts.row(turn.month) is some(count) and count.turns() > turn.number
}

pub spec fn adds_saved_recipes(before: State, after: State, month: Month) -> Bool {
  later = after.saved_findings(month).accepted
  every at in before.saved_findings(month).accepted.size..later.size {
    before.counts.row(month) is some(count)
      and before.saved_recipe(later[at].recipe_id) is some(recipe)
      and later[at].name == recipe.name
      and later[at].is_recipe_changed == recipe.has_changed_during(count)
      and finding_rules.is_whole_batches(later[at], recipe.formula)
  }
}
