// The steps of accepting a suggestion or a combination. The claims here only serve the proofs of
// those two decisions.
import calls
import server/backend { User }
import ./access
import ./decision_claims { adds_parts }
import ./findings { Findings, Glaze }
import ./reviews { Part, part_of }
import ./saved_count { Count }
import ./state { State }

pub fn add_batches(edit found: Findings, count: Count, id: Str, glaze: Glaze, batches: Int) {
  if found.is_set_aside(glaze.recipe_id) {
    fail calls.invalid("{glaze.name} has been set aside as not mixed. Put it back first.")
  }

  if batches < 1 { fail calls.invalid("Accept at least one whole batch.") }
  if not found.accept(count.lines, id, glaze, batches) {
    fail calls.invalid("Not enough powder is missing for that much {glaze.name}.")
  }
}

pub fn add_parts(edit found: Findings, count: Count, ids: [Text], parts: [Part]) {
  claim if succeeds { adds_parts(old found, found, parts) }
  claim if succeeds {
    every part in parts { not found.is_set_aside(part.glaze.recipe_id) }
  }

  claim if succeeds and findings.explains_once(count.lines, old found.accepted) {
    findings.explains_once(count.lines, found.accepted)
  }

  for at, part in parts {
    invariant adds_parts(old found, found, parts[..at])
    invariant every done in parts[..at] { not found.is_set_aside(done.glaze.recipe_id) }
    invariant if findings.explains_once(count.lines, old found.accepted) {
      findings.explains_once(count.lines, found.accepted)
    }

    add_batches(edit found, count, ids[at], part.glaze, part.batches)
  }
}

pub fn as_now_saved(user: User, db: State, count: Count, parts: [Part]) -> List<Part> {
  claim if succeeds {
    result.size == parts.size and every at, part in parts {
      db.saved_recipe(part.glaze.recipe_id) is some(recipe)
        and identical(result[at], part_of(part.glaze.recipe_id, recipe, count, part.batches))
    }
  }

  parts.map(part => {
    recipe_id = part.glaze.recipe_id
    part_of(recipe_id, access.recipe(db, user, recipe_id), count, part.batches)
  })
}
