// What managers decide about a count that has been handed in.
import calls { Seen }
import server/backend { Now, Tx, User }
import ../share/matching_rules { is_best }
import ./access
import ./counts
import ./finding_rules
import ./findings { Findings, Glaze, NotMixed }
import ./reviews { Part, Turn, glaze_of, part_of, turn_of }
import ./roles { Role }
import ./saved_count { Count, Event, Month, Note, Step }
import ./state { State }

const out_of_date = "Someone has changed this since you saw it. Take another look, and then decide."

// A manager is looking at the latest turn of a count that's in review.
spec fn may_decide(user: User, db: State, turn: Turn) -> Bool {
  user.role >= Role.manager.rank()
    and db.counts.row(turn.month) is some(count)
    and count.status is :in_review
    and turn.serial == count.serial
    and turn.number == count.turns()
}

// They also never handed that count in.
spec fn may_settle(user: User, db: State, turn: Turn) -> Bool {
  may_decide(user, db, turn)
    and db.counts.row(turn.month) is some(count)
    and every event in count.history { event.step is not :handed_in or event.user_id != user.id }
}

// The glaze is a saved recipe that isn't set aside, and at least this many batches of it are
// suggested.
spec fn is_offered(db: State, month: Month, glaze: Glaze, batches: Int) -> Bool {
  db.counts.row(month) is some(count)
    and db.saved_recipe(glaze.recipe_id) is some(recipe)
    and glaze == glaze_of(glaze.recipe_id, recipe, count)
    and (every aside in db.saved_findings(month).set_aside { aside.recipe_id != glaze.recipe_id })
    and any best: Int {
      1 <= batches <= best
        and is_best(
          recipe.formula,
          best,
          findings.shortages_left(count.lines, db.saved_findings(month).accepted),
        )
    }
}

// The history finds a batch's name and warning among these, so none may be lost or rewritten.
spec fn keeps_on_record(before: State, after: State, month: Month) -> Bool {
  (earlier, later) = (before.saved_findings(month), after.saved_findings(month))
  (every batch in earlier.accepted { later.accepted.has(batch) or later.withdrawn.has(batch) })
    and every batch in earlier.withdrawn { later.withdrawn.has(batch) }
}

spec fn keeps_aside(before: State, after: State, month: Month) -> Bool {
  identical(after.saved_findings(month).set_aside, before.saved_findings(month).set_aside)
}

// Each part has become a batch, in order, and nothing else has changed.
spec fn adds_parts(earlier: Findings, later: Findings, parts: [Part]) -> Bool {
  start = earlier.accepted.size
  identical(later, Findings { ..earlier, accepted: later.accepted })
    and later.accepted.size == start + parts.size
    and (every at in 0..start { identical(later.accepted[at], earlier.accepted[at]) })
    and every at in start..later.accepted.size {
      (added, part) = (later.accepted[at], parts[at - start])
      added.recipe_id == part.glaze.recipe_id
        and added.name == part.glaze.name
        and added.batches == part.batches
        and added.is_recipe_changed == part.glaze.is_recipe_changed
        and finding_rules.is_whole_batches(added, part.glaze.formula)
    }
}

// A manager may accept fewer batches than were suggested.
export mutation accept(
  user: User,
  edit db: State,
  edit tx: Tx,
  now: Now,
  seen: Seen<Turn>,
  seen_glaze: Seen<Glaze>,
  batches: Int,
) {
  claim if succeeds { may_settle(user, old db, seen.value) }

  // So no batch is accepted that only fits in the tolerance, and explains nothing.
  claim if succeeds {
    is_offered(old db, seen.value.month, seen_glaze.value, batches)
  }

  // The rules would all hold if every batch were refused, so this says that no suggested one is.
  claim if may_settle(user, old db, seen.value)
      and is_offered(old db, seen.value.month, seen_glaze.value, batches) {
    succeeds
  }

  // What's saved is the batches that they were shown, beside those that were there.
  spec earlier = (old db).saved_findings(seen.value.month).accepted
  claim if succeeds {
    later = db.saved_findings(seen.value.month).accepted
    later.last() is some(added)
      and identical(later[..], (earlier + [added])[..])
      and added.recipe_id == seen_glaze.value.recipe_id
      and added.batches == batches
      and added.is_recipe_changed == seen_glaze.value.is_recipe_changed
      and (old db).saved_recipe(added.recipe_id) is some(recipe)
      and recipe.formula == seen_glaze.value.formula
      and added.name == recipe.name
      and finding_rules.is_whole_batches(added, recipe.formula)
  }

  claim if succeeds { keeps_on_record(old db, db, seen.value.month) }
  claim if succeeds { keeps_aside(old db, db, seen.value.month) }

  // The proof of `State.invariants` needs this.
  claim if succeeds and (old db).counts.row(seen.value.month) is some(saved) {
    later = db.saved_findings(seen.value.month).accepted
    not findings.explains_once(saved.lines, earlier) or findings.explains_once(saved.lines, later)
  }

  month = seen.value.month
  count = count_to_settle(user, db, seen)
  glaze = glaze_as_shown(user, db, count, seen_glaze)

  var found = access.findings_for(db, user, month)
  id = tx.new_id()
  add_batches(edit found, count, id, glaze, batches)
  save(edit db, month, count, found, [done_by(user, now, :accepted(id))])
}

// This doesn't search again. Each part is held to the rules for a batch that's accepted by itself,
// and if one is refused, none is saved.
export mutation accept_combination(
  user: User,
  edit db: State,
  edit tx: Tx,
  now: Now,
  seen: Seen<Turn>,
  seen_parts: Seen<List<Part>>,
) {
  claim if succeeds { may_settle(user, old db, seen.value) }

  // No recipe has been changed, removed or set aside since it was shown.
  spec earlier = (old db).saved_findings(seen.value.month)
  claim if succeeds {
    every part in seen_parts.value {
      (old db).counts.row(seen.value.month) is some(saved)
        and (old db).saved_recipe(part.glaze.recipe_id) is some(recipe)
        and part.glaze == glaze_of(part.glaze.recipe_id, recipe, saved)
        and part.revision == recipe.revision
        and not earlier.is_set_aside(part.glaze.recipe_id)
    }
  }

  // What's saved is all that they were shown, after the batches that were there, or else nothing.
  claim if succeeds {
    adds_parts(earlier, db.saved_findings(seen.value.month), seen_parts.value)
  }

  claim if fails { identical(db, old db) }

  // The proofs of `State.rules` and `State.invariants` need these.
  claim if succeeds {
    db.counts.row(seen.value.month) is some(later) and later.turns() > seen.value.number
  }

  claim if succeeds {
    later = db.saved_findings(seen.value.month).accepted
    every at in earlier.accepted.size..later.size {
      (old db).counts.row(seen.value.month) is some(saved)
        and (old db).saved_recipe(later[at].recipe_id) is some(recipe)
        and later[at].name == recipe.name
        and later[at].is_recipe_changed == recipe.has_changed_during(saved)
        and finding_rules.is_whole_batches(later[at], recipe.formula)
    }
  }

  claim if succeeds and (old db).counts.row(seen.value.month) is some(saved) {
    later = db.saved_findings(seen.value.month).accepted
    not findings.explains_once(saved.lines, earlier.accepted)
      or findings.explains_once(saved.lines, later)
  }

  month = seen.value.month
  count = count_to_settle(user, db, seen)
  seen_parts.check_unchanged(as_now_saved(user, db, count, seen_parts.value), out_of_date)
  parts = seen_parts.value
  if parts.is_empty() { fail calls.invalid("Accept at least one whole batch.") }

  var found = access.findings_for(db, user, month)
  ids = parts.map(_ => tx.new_id())
  add_parts(edit found, count, ids, parts)
  events = ids.map(id => done_by(user, now, :accepted(id)))
  prove events[0].step is :accepted(_)
  save(edit db, month, count, found, events)
}

fn as_now_saved(user: User, db: State, count: Count, parts: [Part]) -> List<Part> {
  claim if succeeds {
    result.size == parts.size and every at, part in parts {
      db.saved_recipe(part.glaze.recipe_id) is some(recipe)
        and identical(result[at], part_of(part.glaze.recipe_id, recipe, count, part.batches))
    }
  }

  parts.map(part => {
    recipe_id = part.glaze.recipe_id
    part_of(recipe_id, access.recipe(db, user, recipe_id), count, part.batches)
  })
}

fn add_parts(edit found: Findings, count: Count, ids: [Text], parts: [Part]) {
  claim if succeeds { adds_parts(old found, found, parts) }
  claim if succeeds {
    every part in parts { not found.is_set_aside(part.glaze.recipe_id) }
  }

  claim if succeeds and findings.explains_once(count.lines, old found.accepted) {
    findings.explains_once(count.lines, found.accepted)
  }

  for at, part in parts {
    invariant adds_parts(old found, found, parts[..at])
    invariant every done in parts[..at] { not found.is_set_aside(done.glaze.recipe_id) }
    invariant if findings.explains_once(count.lines, old found.accepted) {
      findings.explains_once(count.lines, found.accepted)
    }

    add_batches(edit found, count, ids[at], part.glaze, part.batches)
  }
}

fn add_batches(edit found: Findings, count: Count, id: Str, glaze: Glaze, batches: Int) {
  if found.is_set_aside(glaze.recipe_id) {
    fail calls.invalid("{glaze.name} has been set aside as not mixed. Put it back first.")
  }

  if batches < 1 { fail calls.invalid("Accept at least one whole batch.") }
  if not found.accept(count.lines, id, glaze, batches) {
    fail calls.invalid("Not enough powder is missing for that much {glaze.name}.")
  }
}

// Puts an accepted batch's ingredients back among the shortages.
export mutation undo(user: User, edit db: State, now: Now, seen: Seen<Turn>, finding_id: Text) {
  claim succeeds
    == (may_settle(user, old db, seen.value)
      and any finding in (old db).saved_findings(seen.value.month).accepted {
        finding.id == finding_id
      })

  // The batch that was named goes, and the others stay as they were.
  spec earlier = (old db).saved_findings(seen.value.month).accepted
  claim if succeeds {
    later = db.saved_findings(seen.value.month).accepted
    any at in 0..earlier.size {
      earlier[at].id == finding_id and identical(later[..], (earlier[..at] + earlier[at + 1..])[..])
    }
  }

  claim if succeeds { keeps_on_record(old db, db, seen.value.month) }
  claim if succeeds { keeps_aside(old db, db, seen.value.month) }

  month = seen.value.month
  count = count_to_settle(user, db, seen)

  var found = access.findings_for(db, user, month)
  if not found.withdraw(finding_id) {
    fail calls.not_found("That batch isn't one of this count's.")
  }

  save(edit db, month, count, found, [done_by(user, now, :undone(finding_id))])
}

// Says that a recipe wasn't mixed, so that this count's shortages aren't explained by it.
export mutation set_aside(
  user: User,
  edit db: State,
  edit tx: Tx,
  now: Now,
  seen: Seen<Turn>,
  seen_glaze: Seen<Glaze>,
) {
  spec earlier = (old db).saved_findings(seen.value.month)
  spec wanted = seen_glaze.value.recipe_id
  claim succeeds
    == (may_settle(user, old db, seen.value)
      and (old db).counts.row(seen.value.month) is some(saved)
      and (old db).saved_recipe(wanted) is some(recipe)
      and seen_glaze.value == glaze_of(wanted, recipe, saved)
      and (every aside in earlier.set_aside { aside.recipe_id != wanted })
      and every batch in earlier.accepted { batch.recipe_id != wanted })

  claim if succeeds {
    later = db.saved_findings(seen.value.month)
    later.set_aside.last() is some(added)
      and added.recipe_id == wanted
      and identical(later.set_aside[..], (earlier.set_aside + [added])[..])
      and identical(later, Findings { ..earlier, set_aside: later.set_aside })
  }

  month = seen.value.month
  count = count_to_settle(user, db, seen)
  Glaze { recipe_id, name, color, .. } = glaze_as_shown(user, db, count, seen_glaze)

  var found = access.findings_for(db, user, month)
  if found.is_set_aside(recipe_id) { fail calls.invalid("{name} has already been set aside.") }
  if found.accepted.any(finding => finding.recipe_id == recipe_id) {
    fail calls.invalid("{name} has an accepted batch. Take that back first.")
  }

  id = tx.new_id()
  found.set_aside.push(NotMixed { id, recipe_id, name, color })
  save(edit db, month, count, found, [done_by(user, now, :set_aside(id))])
}

export mutation put_back(
  user: User,
  edit db: State,
  now: Now,
  seen: Seen<Turn>,
  not_mixed_id: Text,
) {
  spec earlier = (old db).saved_findings(seen.value.month)
  claim succeeds
    == (may_settle(user, old db, seen.value)
      and any aside in earlier.set_aside { aside.id == not_mixed_id })

  // The recipe that was named goes, and the others stay as they were.
  claim if succeeds {
    later = db.saved_findings(seen.value.month)
    any at in 0..earlier.set_aside.size {
      earlier.set_aside[at].id == not_mixed_id
        and identical(
          later.set_aside[..],
          (earlier.set_aside[..at] + earlier.set_aside[at + 1..])[..],
        )
    }
  }

  claim if succeeds {
    later = db.saved_findings(seen.value.month)
    identical(later.accepted, earlier.accepted)
      and identical(later.withdrawn, earlier.withdrawn)
      and every aside in later.set_aside { earlier.set_aside.has(aside) }
  }

  month = seen.value.month
  count = count_to_settle(user, db, seen)

  var found = access.findings_for(db, user, month)
  position = found.set_aside.find_where(it => it.id == not_mixed_id)
    else fail calls.not_found("That recipe isn't set aside on this count.")
  found.put_back.push(found.set_aside.remove(position))
  save(edit db, month, count, found, [done_by(user, now, :put_back(not_mixed_id))])
}

// Even whoever handed a count in may return it, or a works with one manager could be stuck with it.
// `ticked` has the ids of the powders to weigh again, and keeps that name because it's sent.
export mutation send_back(
  user: User,
  edit db: State,
  now: Now,
  seen: Seen<Turn>,
  reason: Note,
  ticked: Set<Text> = Set(),
) {
  claim succeeds
    == (may_decide(user, old db, seen.value)
      and not reason.is_blank()
      and (old db).counts.row(seen.value.month) is some(saved)
      and every id in ticked { saved.lines.has(id) })

  // Every weight is kept, and just these powders are to weigh again, whichever were before.
  claim if succeeds {
    (old db).counts.row(seen.value.month) is some(earlier)
      and db.counts.row(seen.value.month) is some(later)
      and identical(later.entries, earlier.entries)
      and every id: Text {
        later.to_weigh_again.get(id)
          == if ticked.has(id) { earlier.lines.get(id)?.counted } else { none }
      }
  }

  claim if succeeds { db.counts.row(seen.value.month)?.status == :returned }
  claim if succeeds { db.saved_findings(seen.value.month).accepted.is_empty() }
  claim if succeeds { keeps_on_record(old db, db, seen.value.month) }
  claim if succeeds { keeps_aside(old db, db, seen.value.month) }

  month = seen.value.month
  var count = count_to_decide(user, db, seen)
  if reason.is_blank() {
    fail calls.invalid("Tell the storekeepers what to check.", field: "reason")
  }

  if not ticked.all(id => count.lines.has(id)) {
    fail calls.not_found("That powder isn't on this count.")
  }

  // The lines are in order of name.
  var to_weigh_again = copy count.lines
  to_weigh_again.retain((id, _) => ticked.has(id))
  names = to_weigh_again.map((_, line) => line.name)

  var found = access.findings_for(db, user, month)
  found.withdraw_all()
  count.status = :returned
  count.returned_powders = Set.of(count.lines.keys())
  count.lines = Map()
  count.to_weigh_again = Map()
  for id, line in to_weigh_again { count.to_weigh_again[id] = line.counted }
  event = Event { ..done_by(user, now, :returned), note: reason, ticked: names }
  save(edit db, month, count, found, [event])
}

// Accepts the differences that are left as losses.
export mutation close(user: User, edit db: State, now: Now, seen: Seen<Turn>, note: Note) {
  claim succeeds == may_settle(user, old db, seen.value)
  claim if succeeds { db.counts.row(seen.value.month)?.status == :closed }

  // No batch that was accepted turns into a loss.
  claim identical(db.saved_findings(seen.value.month), (old db).saved_findings(seen.value.month))

  var count = count_to_settle(user, db, seen)
  count.status = :closed
  count.history.push(Event { ..done_by(user, now, :closed), note })
  db.counts.put(seen.value.month, count)
}

// The months of the past year that a month's count could be moved to, newest first.
export query destinations(user: User, db: State, now: Now, month: Month) -> List<Month> {
  access.permit(user, :review)
  counts.past_year(now).filter(to => move_refusal(db, now, month, to) is none)
}

// Puts a count under the month that it was really for. That settles nothing, so even whoever handed
// it in may.
export mutation move(user: User, edit db: State, now: Now, seen: Seen<Turn>, to: Month) -> Month {
  spec from_month = seen.value.month
  claim succeeds
    == (may_decide(user, old db, seen.value)
      and to != from_month
      and to <= counts.this_month(now)
      and every other: Month {
        if other != from_month and (old db).counts.row(other) is not none { other < to }
      })

  claim if succeeds {
    moved = Event { step: :moved(from_month, to), user_id: user.id, at: now }
    (old db).counts.row(from_month) is some(earlier)
      and db.counts.row(to) is some(later)
      and identical(later, Count { ..earlier, history: later.history })
      and identical(later.history[..], (earlier.history + [moved])[..])
      and identical(db.saved_findings(to), (old db).saved_findings(from_month))
      and db.counts.row(from_month) is none
      and db.findings.row(from_month) is none
  }

  // Moving a count is no way round the bar on settling one's own.
  claim if succeeds and (old db).counts.row(from_month) is some(earlier) {
    every anyone: User, turn: Turn {
      if turn.month == to and may_settle(anyone, db, turn) { access.is_impartial(anyone, earlier) }
    }
  }

  from = seen.value.month
  var count = count_to_decide(user, db, seen)
  if move_refusal(db, now, from, to) is some(reason) { fail calls.invalid(reason, field: "to") }

  count.history.push(done_by(user, now, :moved(from, to)))
  db.counts.remove(from)
  db.counts.put(to, count)
  if db.findings.get(from) is some(found) {
    db.findings.put(to, found)
  } else {
    // No call leaves findings under a month that has no count. But a proof starts from any rows at
    // all, and has to show that the count can't pick up someone else's.
    db.findings.remove(to)
  }

  db.findings.remove(from)
  to
}

fn move_refusal(db: State, now: Moment, from: Month, to: Month) -> Str? {
  if to == from { return "This count is already for that month." }
  if db.counts.has(to) { return "That month has already been counted." }
  if to > counts.this_month(now) { return "That month hasn't begun yet." }
  if db.counts.all().keys().any(month => month > to and month != from) {
    return "A later month has already been counted."
  }

  none
}

// ## The steps that decisions share

// Any manager may return or move a count, from a screen that's up to date.
fn count_to_decide(user: User, db: State, seen: Seen<Turn>) -> Count {
  count = count_in_review(user, db, seen.value.month)
  seen.check_unchanged(turn_of(seen.value.month, count), out_of_date)
  count
}

// Every other decision settles something, so it's also refused to whoever handed the count in.
fn count_to_settle(user: User, db: State, seen: Seen<Turn>) -> Count {
  count = count_in_review(user, db, seen.value.month)
  access.check_impartial(user, count)
  seen.check_unchanged(turn_of(seen.value.month, count), out_of_date)
  count
}

fn count_in_review(user: User, db: State, month: Month) -> Count {
  access.permit(user, :review)
  count = counts.find(db, month)
  match count.status {
    :counting => fail calls.invalid("This count hasn't been handed in yet.")
    :returned => fail calls.invalid("This count has been returned to the storekeepers.")
    :closed => fail calls.invalid("This count has already been closed.")
    :in_review => count
  }
}

fn glaze_as_shown(user: User, db: State, count: Count, seen: Seen<Glaze>) -> Glaze {
  recipe_id = seen.value.recipe_id
  glaze = glaze_of(recipe_id, access.recipe(db, user, recipe_id), count)
  seen.check_unchanged(glaze, out_of_date)
  glaze
}

fn done_by(user: User, now: Moment, step: Step) -> Event {
  Event { step, user_id: user.id, at: now }
}

// Saves a decision that changes a count's findings, with its lines in the history.
fn save(edit db: State, month: Month, take count: Count, take found: Findings, events: [Event]) {
  count.history.extend(events)
  db.findings.put(month, state.secret(found))
  db.counts.put(month, count)
}
