// What managers decide about a count that has been handed in.
import calls { Seen }
import server/backend { Now, Tx, User }
import ./access
import ./counts
import ./findings { Glaze }
import ./reviews { Turn, glaze_of, turn_of }
import ./saved_count { Count, Event, Month, Note }
import ./state { State }
import ./count_rules

const out_of_date = "Someone has changed this since you saw it. Take another look, and then decide."

// A manager may accept fewer batches than were suggested.
export mutation accept(
  user: User,
  edit db: State,
  edit tx: Tx,
  now: Now,
  seen: Seen<Turn>,
  seen_glaze: Seen<Glaze>,
  batches: Int,
) {
  (month, recipe_id) = (seen.value.month, seen_glaze.value.recipe_id)
  var count = count_to_decide(user, db, month)
  access.check_impartial(user, count)
  seen.check_unchanged(turn_of(month, count), out_of_date)
  glaze = glaze_of(recipe_id, access.recipe(db, user, recipe_id))
  seen_glaze.check_unchanged(glaze, out_of_date)

  var found = access.findings_for(db, user, month)
  id = tx.new_id()
  if batches < 1 { fail calls.invalid("Accept at least one whole batch.") }
  if not found.accept(count.lines, id, glaze, batches) {
    fail calls.invalid("Not enough powder is missing for that much {glaze.name}.")
  }

  prove if findings.explains_once(count.lines, db.saved_findings(month).accepted) {
    findings.explains_once(count.lines, found.accepted)
  }

  prove found.accepted.last() is some(added)
    and count_rules.is_whole_batches(added, db.saved_recipe(added.recipe_id))
  count.history.push(Event { step: :accepted(id), user_id: user.id, at: now })
  db.findings.put(month, state.secret(found))
  db.counts.put(month, count)
}

// Puts an accepted batch's ingredients back among the shortages.
export mutation undo(user: User, edit db: State, now: Now, seen: Seen<Turn>, finding_id: Text) {
  month = seen.value.month
  var count = count_to_decide(user, db, month)
  access.check_impartial(user, count)
  seen.check_unchanged(turn_of(month, count), out_of_date)

  var found = access.findings_for(db, user, month)
  if not found.withdraw(finding_id) {
    fail calls.not_found("That batch isn't one of this count's.")
  }

  count.history.push(Event { step: :undone(finding_id), user_id: user.id, at: now })
  db.findings.put(month, state.secret(found))
  db.counts.put(month, count)
}

// Even whoever handed a count in may return it, or a works with one manager could be stuck with it.
export mutation send_back(user: User, edit db: State, now: Now, seen: Seen<Turn>, reason: Note) {
  month = seen.value.month
  var count = count_to_decide(user, db, month)
  seen.check_unchanged(turn_of(month, count), out_of_date)
  if reason.is_blank() {
    fail calls.invalid("Tell the storekeepers what to check.", field: "reason")
  }

  var found = access.findings_for(db, user, month)
  found.withdraw_all()
  count.status = :returned
  count.lines = Map()
  count.history.push(Event { step: :returned, user_id: user.id, at: now, note: reason })
  db.findings.put(month, state.secret(found))
  db.counts.put(month, count)
}

// Accepts the differences that are left as losses.
export mutation close(user: User, edit db: State, now: Now, seen: Seen<Turn>, note: Note) {
  month = seen.value.month
  var count = count_to_decide(user, db, month)
  access.check_impartial(user, count)
  seen.check_unchanged(turn_of(month, count), out_of_date)

  count.status = :closed
  count.history.push(Event { step: :closed, user_id: user.id, at: now, note })
  db.counts.put(month, count)
}

fn count_to_decide(user: User, db: State, month: Month) -> Count {
  access.permit(user, :review)
  count = counts.find(db, month)
  match count.status {
    :counting => fail calls.invalid("This count hasn't been handed in yet.")
    :returned => fail calls.invalid("This count has been returned to the storekeepers.")
    :closed => fail calls.invalid("This count has already been closed.")
    :in_review => count
  }
}
