// The store's rules about accepted batches, and recipes that are set aside. state.stet lists them.
import server/private_rows { Reader }
import ../share/matching { Formula }
import ./findings { Finding, Findings }
import ./saved_count { Month }
import ./state { State, opened }

// A batch that was accepted earlier may stay though its recipe has changed or gone. The last line
// stops a second copy of it from being added.
pub fn accepts_whole_batches(before: State, after: State) -> Bool {
  after.findings.all_changes(before.findings, (month, was, now) => {
    earlier = (opened(was) else Findings {}).accepted
    later = (opened(now) else Findings {}).accepted
    later.all(finding => earlier.has(finding) or follows_recipe(before, month, finding))
      and later[min(earlier.size, later.size)..].all(
        finding => follows_recipe(before, month, finding)
      )
  })
}

fn follows_recipe(db: State, month: Month, finding: Finding) -> Bool {
  recipe = opened(db.recipes.get(finding.recipe_id)) else return false
  count = db.counts.get(month) else return false
  finding.name == recipe.name
    and is_whole_batches(finding, recipe.formula)
    and finding.is_recipe_changed
      == (recipe.changed_after is some(serial) and serial >= count.serial)
}

pub fn is_whole_batches(finding: Finding, formula: Formula) -> Bool {
  finding.batches >= 1
    and finding.uses.all((id, _) => formula.has(id))
    and formula.all((id, portion) => {
      finding.uses.get(id) is some(amount) and amount.units == i128(portion.units) * finding.batches
    })
}

// A proof starts from any rows at all, so this lets through a clash that was already saved.
pub fn accepts_nothing_set_aside(before: State, after: State) -> Bool {
  after.findings.all_changes(before.findings, (_, was, now) => {
    (earlier, later) = (opened(was) else Findings {}, opened(now) else Findings {})
    later.accepted.all(
      batch => not clashes(later, batch.recipe_id) or clashes(earlier, batch.recipe_id)
    )
  })
}

fn clashes(found: Findings, recipe_id: Str) -> Bool {
  found.set_aside.any(aside => aside.recipe_id == recipe_id)
    and found.accepted.any(batch => batch.recipe_id == recipe_id)
}

// Either a new batch or a new weight could break this.
pub fn explains_nothing_twice(before: State, after: State, reader: Reader) -> Bool {
  by_batches = after.findings.all_changes(before.findings, (month, _, _) => {
    is_sound(after, reader, month) or was_unsound(before, after, reader, month)
  })

  by_weights = after.counts.all_changes(before.counts, (month, _, _) => {
    is_sound(after, reader, month) or was_unsound(before, after, reader, month)
  })

  by_batches and by_weights
}

// A count that has just been moved was under another month.
fn was_unsound(before: State, after: State, reader: Reader, month: Month) -> Bool {
  if not is_sound(before, reader, month) { return true }
  not before.counts.has(month)
    and after.counts.get(month)?.history.last()?.step is some(:moved(from, _))
    and not is_sound(before, reader, from)
}

// A count whose weights can still change has nothing to explain.
fn is_sound(db: State, reader: Reader, month: Month) -> Bool {
  stored = db.findings.get(month) else return true
  accepted = (stored.read(reader) else return false).accepted
  if db.counts.get(month) is some(count) and not count.status.is_with_storekeepers() {
    findings.explains_once(count.lines, accepted)
  } else {
    accepted.is_empty()
  }
}
