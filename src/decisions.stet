// What managers decide about a count that has been handed in. Each decision begins with its claims,
// whose terms are in decision_claims.stet, and then does its own work.
import calls { Seen }
import server/backend { Now, Tx, User }
import ./accepting
import ./access
import ./counts
import ./decision_claims {
  adds_batches, adds_parts, are_as_shown, asks_for_only, can_be_set_aside, has_aside, has_batch,
  is_destination, is_offered, keeps_aside, keeps_bar_on_settling, keeps_on_record, may_decide,
  may_settle, moves_whole, puts_back_only, sets_aside_only, settles_nothing_new, takes_back_only,
  were_handed_in,
}
import ./decision_proofs
import ./findings { Findings, Glaze, NotMixed }
import ./reviews { Part, Turn, glaze_of, turn_of }
import ./saved_count { Count, Event, Month, Note, Step }
import ./state { State }

const out_of_date = "Someone has changed this since you saw it. Take another look, and then decide."

// A manager may accept fewer batches than were suggested.
export mutation accept(
  user: User,
  edit db: State,
  edit tx: Tx,
  now: Now,
  seen: Seen<Turn>,
  seen_glaze: Seen<Glaze>,
  batches: Int,
) {
  spec turn = seen.value
  spec shown = seen_glaze.value
  claim if succeeds { may_settle(user, old db, turn) }

  // So no batch is accepted that only fits in the tolerance, and explains nothing.
  claim if succeeds { is_offered(old db, turn.month, shown, batches) }

  // The rules would all hold if every batch were refused, so this says that no suggested one is.
  claim if may_settle(user, old db, turn) and is_offered(old db, turn.month, shown, batches) {
    succeeds
  }

  claim if succeeds { adds_batches(old db, db, turn.month, shown, batches) }
  claim if succeeds { keeps_on_record(old db, db, turn.month) }
  claim if succeeds { keeps_aside(old db, db, turn.month) }

  // This only serves the store's proofs.
  claim if succeeds { decision_proofs.still_explains_once(old db, db, turn.month) }

  month = seen.value.month
  count = count_to_settle(user, db, seen)
  glaze = glaze_as_shown(user, db, count, seen_glaze)

  var found = access.findings_for(db, user, month)
  id = tx.new_id()
  accepting.add_batches(edit found, count, id, glaze, batches)
  save(edit db, month, count, found, [done_by(user, now, :accepted(id))])
}

// This doesn't search again. Each part is held to the rules for a batch that's accepted by itself,
// and if one is refused, none is saved.
export mutation accept_combination(
  user: User,
  edit db: State,
  edit tx: Tx,
  now: Now,
  seen: Seen<Turn>,
  seen_parts: Seen<List<Part>>,
) {
  spec turn = seen.value
  spec earlier = (old db).saved_findings(turn.month)
  claim if succeeds { may_settle(user, old db, turn) }
  claim if succeeds { are_as_shown(old db, turn.month, seen_parts.value) }
  claim if succeeds {
    adds_parts(earlier, db.saved_findings(turn.month), seen_parts.value)
  }

  claim if fails { identical(db, old db) }

  // These only serve the store's proofs.
  claim if succeeds { decision_proofs.is_past(db, turn) }
  claim if succeeds { decision_proofs.adds_saved_recipes(old db, db, turn.month) }
  claim if succeeds { decision_proofs.still_explains_once(old db, db, turn.month) }

  month = seen.value.month
  count = count_to_settle(user, db, seen)
  seen_parts.check_unchanged(accepting.as_now_saved(user, db, count, seen_parts.value), out_of_date)
  parts = seen_parts.value
  if parts.is_empty() { fail calls.invalid("Accept at least one whole batch.") }

  var found = access.findings_for(db, user, month)
  ids = parts.map(_ => tx.new_id())
  accepting.add_parts(edit found, count, ids, parts)
  events = ids.map(id => done_by(user, now, :accepted(id)))
  prove events[0].step is :accepted(_)
  save(edit db, month, count, found, events)
}

// Puts an accepted batch's ingredients back among the shortages.
export mutation undo(user: User, edit db: State, now: Now, seen: Seen<Turn>, finding_id: Text) {
  spec turn = seen.value
  claim succeeds == (may_settle(user, old db, turn) and has_batch(old db, turn.month, finding_id))
  claim if succeeds { takes_back_only(old db, db, turn.month, finding_id) }
  claim if succeeds { keeps_on_record(old db, db, turn.month) }
  claim if succeeds { keeps_aside(old db, db, turn.month) }

  month = seen.value.month
  count = count_to_settle(user, db, seen)

  var found = access.findings_for(db, user, month)
  if not found.withdraw(finding_id) {
    fail calls.not_found("That batch isn't one of this count's.")
  }

  save(edit db, month, count, found, [done_by(user, now, :undone(finding_id))])
}

// Says that a recipe wasn't mixed, so that this count's shortages aren't explained by it.
export mutation set_aside(
  user: User,
  edit db: State,
  edit tx: Tx,
  now: Now,
  seen: Seen<Turn>,
  seen_glaze: Seen<Glaze>,
) {
  spec turn = seen.value
  spec shown = seen_glaze.value
  claim succeeds == (may_settle(user, old db, turn) and can_be_set_aside(old db, turn.month, shown))
  claim if succeeds { sets_aside_only(old db, db, turn.month, shown.recipe_id) }

  month = seen.value.month
  count = count_to_settle(user, db, seen)
  Glaze { recipe_id, name, color, .. } = glaze_as_shown(user, db, count, seen_glaze)

  var found = access.findings_for(db, user, month)
  if found.is_set_aside(recipe_id) { fail calls.invalid("{name} has already been set aside.") }
  if found.accepted.any(finding => finding.recipe_id == recipe_id) {
    fail calls.invalid("{name} has an accepted batch. Take that back first.")
  }

  id = tx.new_id()
  found.set_aside.push(NotMixed { id, recipe_id, name, color })
  save(edit db, month, count, found, [done_by(user, now, :set_aside(id))])
}

export mutation put_back(
  user: User,
  edit db: State,
  now: Now,
  seen: Seen<Turn>,
  not_mixed_id: Text,
) {
  spec turn = seen.value
  claim succeeds == (may_settle(user, old db, turn) and has_aside(old db, turn.month, not_mixed_id))
  claim if succeeds { puts_back_only(old db, db, turn.month, not_mixed_id) }
  claim if succeeds { settles_nothing_new(old db, db, turn.month) }

  month = seen.value.month
  count = count_to_settle(user, db, seen)

  var found = access.findings_for(db, user, month)
  position = found.set_aside.find_where(it => it.id == not_mixed_id)
    else fail calls.not_found("That recipe isn't set aside on this count.")
  found.put_back.push(found.set_aside.remove(position))
  save(edit db, month, count, found, [done_by(user, now, :put_back(not_mixed_id))])
}

// Even whoever handed a count in may return it, or a works with one manager could be stuck with it.
// `ticked` has the ids of the powders to weigh again, and keeps that name because it's sent.
export mutation send_back(
  user: User,
  edit db: State,
  now: Now,
  seen: Seen<Turn>,
  reason: Note,
  ticked: Set<Text> = Set(),
) {
  spec turn = seen.value
  claim succeeds
    == (may_decide(user, old db, turn)
      and not reason.is_blank()
      and were_handed_in(old db, turn.month, ticked))
  claim if succeeds { asks_for_only(old db, db, turn.month, ticked) }
  claim if succeeds { db.counts.row(turn.month)?.status == :returned }
  claim if succeeds { db.saved_findings(turn.month).accepted.is_empty() }
  claim if succeeds { keeps_on_record(old db, db, turn.month) }
  claim if succeeds { keeps_aside(old db, db, turn.month) }

  month = seen.value.month
  var count = count_to_decide(user, db, seen)
  if reason.is_blank() {
    fail calls.invalid("Tell the storekeepers what to check.", field: "reason")
  }

  if not ticked.all(id => count.lines.has(id)) {
    fail calls.not_found("That powder isn't on this count.")
  }

  // The lines are in order of name.
  var to_weigh_again = copy count.lines
  to_weigh_again.retain((id, _) => ticked.has(id))
  names = to_weigh_again.map((_, line) => line.name)

  var found = access.findings_for(db, user, month)
  found.withdraw_all()
  count.status = :returned
  count.returned_powders = Set.of(count.lines.keys())
  count.lines = Map()
  count.to_weigh_again = Map()
  for id, line in to_weigh_again { count.to_weigh_again[id] = line.counted }
  prove every id: Text {
    count.to_weigh_again.get(id) == to_weigh_again.get(id)?.counted
  }

  event = Event { ..done_by(user, now, :returned), note: reason, ticked: names }
  save(edit db, month, count, found, [event])
}

// Accepts the differences that are left as losses.
export mutation close(user: User, edit db: State, now: Now, seen: Seen<Turn>, note: Note) {
  claim succeeds == may_settle(user, old db, seen.value)
  claim if succeeds { db.counts.row(seen.value.month)?.status == :closed }

  // No batch that was accepted turns into a loss.
  claim identical(db.saved_findings(seen.value.month), (old db).saved_findings(seen.value.month))

  var count = count_to_settle(user, db, seen)
  count.status = :closed
  count.history.push(Event { ..done_by(user, now, :closed), note })
  db.counts.put(seen.value.month, count)
}

// The months of the past year that a month's count could be moved to, newest first.
export query destinations(user: User, db: State, now: Now, month: Month) -> List<Month> {
  access.permit(user, :review)
  counts.past_year(now).filter(to => move_refusal(db, now, month, to) is none)
}

// Puts a count under the month that it was really for. That settles nothing, so even whoever handed
// it in may.
export mutation move(user: User, edit db: State, now: Now, seen: Seen<Turn>, to: Month) -> Month {
  spec turn = seen.value
  claim succeeds == (may_decide(user, old db, turn) and is_destination(old db, now, turn.month, to))
  claim if succeeds { moves_whole(old db, db, turn.month, to, user, now) }
  claim if succeeds { keeps_bar_on_settling(old db, db, turn.month, to) }

  from = seen.value.month
  var count = count_to_decide(user, db, seen)
  if move_refusal(db, now, from, to) is some(reason) { fail calls.invalid(reason, field: "to") }

  count.history.push(done_by(user, now, :moved(from, to)))
  db.counts.remove(from)
  db.counts.put(to, count)
  if db.findings.get(from) is some(found) {
    db.findings.put(to, found)
  } else {
    // No call leaves findings under a month that has no count. But a proof starts from any rows at
    // all, and has to show that the count can't pick up someone else's.
    db.findings.remove(to)
  }

  db.findings.remove(from)
  to
}

fn move_refusal(db: State, now: Moment, from: Month, to: Month) -> Str? {
  if to == from { return "This count is already for that month." }
  if db.counts.has(to) { return "That month has already been counted." }
  if to > counts.this_month(now) { return "That month hasn't begun yet." }
  if db.counts.all().keys().any(month => month > to and month != from) {
    return "A later month has already been counted."
  }

  none
}

// ## The steps that decisions share

// Any manager may return or move a count, from a screen that's up to date.
fn count_to_decide(user: User, db: State, seen: Seen<Turn>) -> Count {
  count = count_in_review(user, db, seen.value.month)
  seen.check_unchanged(turn_of(seen.value.month, count), out_of_date)
  count
}

// Every other decision settles something, so it's also refused to whoever handed the count in.
fn count_to_settle(user: User, db: State, seen: Seen<Turn>) -> Count {
  count = count_in_review(user, db, seen.value.month)
  access.check_impartial(user, count)
  seen.check_unchanged(turn_of(seen.value.month, count), out_of_date)
  count
}

fn count_in_review(user: User, db: State, month: Month) -> Count {
  access.permit(user, :review)
  count = counts.find(db, month)
  match count.status {
    :counting => fail calls.invalid("This count hasn't been handed in yet.")
    :returned => fail calls.invalid("This count has been returned to the storekeepers.")
    :closed => fail calls.invalid("This count has already been closed.")
    :in_review => count
  }
}

fn glaze_as_shown(user: User, db: State, count: Count, seen: Seen<Glaze>) -> Glaze {
  recipe_id = seen.value.recipe_id
  glaze = glaze_of(recipe_id, access.recipe(db, user, recipe_id), count)
  seen.check_unchanged(glaze, out_of_date)
  glaze
}

fn done_by(user: User, now: Moment, step: Step) -> Event {
  Event { step, user_id: user.id, at: now }
}

// Saves a decision that changes a count's findings, with its lines in the history.
fn save(edit db: State, month: Month, take count: Count, take found: Findings, events: [Event]) {
  count.history.extend(events)
  db.findings.put(month, state.secret(found))
  db.counts.put(month, count)
}
