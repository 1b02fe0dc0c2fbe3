// What managers decide about a count that has been handed in.
import calls { Seen }
import server/backend { Now, Tx, User }
import ./access
import ./counts
import ./findings { Glaze }
import ./reviews { Turn, glaze_of, turn_of }
import ./saved_count { Count, Event, Month }
import ./state { State }

// A suggestion, as the manager saw it.
pub data Offer { turn: Turn, glaze: Glaze }

const out_of_date = "Someone has changed this since you saw it. Take another look, and then decide."

// A manager may accept fewer batches than were suggested.
export mutation accept(
  user: User,
  edit db: State,
  edit tx: Tx,
  now: Now,
  seen: Seen<Offer>,
  batches: Int,
) {
  (month, recipe_id) = (seen.value.turn.month, seen.value.glaze.recipe_id)
  var count = count_to_decide(user, db, month)
  access.check_impartial(user, count)
  glaze = glaze_of(recipe_id, access.recipe(db, user, recipe_id))
  seen.check_unchanged(Offer { turn: turn_of(month, count), glaze }, out_of_date)

  var found = access.findings_for(db, user, month)
  id = tx.new_id()
  if batches < 1 { fail calls.invalid("Accept at least one whole batch.") }
  if not found.accept(count.lines, id, glaze, batches) {
    fail calls.invalid("Not enough powder is missing for that much {glaze.name}.")
  }

  count.history.push(Event { step: :accepted(id), user_id: user.id, at: now })
  db.findings.put(month, state.secret(found))
  db.counts.put(month, count)
}

fn count_to_decide(user: User, db: State, month: Month) -> Count {
  access.permit(user, :review)
  count = counts.find(db, month)
  match count.status {
    :counting => fail calls.invalid("This count hasn't been handed in yet.")
    :returned => fail calls.invalid("This count has been returned to the storekeepers.")
    :closed => fail calls.invalid("This count has already been closed.")
    :in_review => count
  }
}
