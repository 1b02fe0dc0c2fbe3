// What each decision has to do. decisions.stet is proved against this. `before` and `after` are the
// store on either side of the decision.
import server/backend { User }
import ../share/matching_rules { is_best }
import ./access
import ./counts
import ./finding_rules
import ./findings { Findings, Glaze }
import ./reviews { Part, Turn, glaze_of }
import ./roles { Role }
import ./saved_count { Count, Event, Month }
import ./state { State }

// ## Any decision

// A manager is looking at the latest turn of a count that's in review.
pub spec fn may_decide(user: User, db: State, turn: Turn) -> Bool {
  user.role >= Role.manager.rank()
    and db.counts.row(turn.month) is some(count)
    and count.status is :in_review
    and turn.serial == count.serial
    and turn.number == count.turns()
}

// They also never handed that count in.
pub spec fn may_settle(user: User, db: State, turn: Turn) -> Bool {
  may_decide(user, db, turn)
    and db.counts.row(turn.month) is some(count)
    and every event in count.history { event.step is not :handed_in or event.user_id != user.id }
}

// The history finds a batch's name and warning among these, so none may be lost or rewritten.
pub spec fn keeps_on_record(before: State, after: State, month: Month) -> Bool {
  (earlier, later) = (before.saved_findings(month), after.saved_findings(month))
  (every batch in earlier.accepted { later.accepted.has(batch) or later.withdrawn.has(batch) })
    and every batch in earlier.withdrawn { later.withdrawn.has(batch) }
}

pub spec fn keeps_aside(before: State, after: State, month: Month) -> Bool {
  identical(after.saved_findings(month).set_aside, before.saved_findings(month).set_aside)
}

// ## Accepting batches, and taking one back

// The glaze is a saved recipe, just as it would be shown on that month's count.
spec fn is_as_saved(db: State, month: Month, glaze: Glaze) -> Bool {
  db.counts.row(month) is some(count)
    and db.saved_recipe(glaze.recipe_id) is some(recipe)
    and glaze == glaze_of(glaze.recipe_id, recipe, count)
}

// The glaze is a saved recipe that isn't set aside, and at least this many batches of it are
// suggested.
pub spec fn is_offered(db: State, month: Month, glaze: Glaze, batches: Int) -> Bool {
  db.counts.row(month) is some(count)
    and db.saved_recipe(glaze.recipe_id) is some(recipe)
    and glaze == glaze_of(glaze.recipe_id, recipe, count)
    and (every aside in db.saved_findings(month).set_aside { aside.recipe_id != glaze.recipe_id })
    and any best: Int {
      1 <= batches <= best
        and is_best(
          recipe.formula,
          best,
          findings.shortages_left(count.lines, db.saved_findings(month).accepted),
        )
    }
}

// What's saved is the batches that were shown, after those that were there.
pub spec fn adds_batches(
  before: State,
  after: State,
  month: Month,
  glaze: Glaze,
  batches: Int,
) -> Bool {
  (earlier, later) = (before.saved_findings(month).accepted, after.saved_findings(month).accepted)
  later.last() is some(added)
    and identical(later[..], (earlier + [added])[..])
    and added.recipe_id == glaze.recipe_id
    and added.batches == batches
    and added.is_recipe_changed == glaze.is_recipe_changed
    and before.saved_recipe(added.recipe_id) is some(recipe)
    and recipe.formula == glaze.formula
    and added.name == recipe.name
    and finding_rules.is_whole_batches(added, recipe.formula)
}

// No part's recipe has been changed, removed or set aside since it was shown.
pub spec fn are_as_shown(db: State, month: Month, parts: [Part]) -> Bool {
  every part in parts {
    is_as_saved(db, month, part.glaze)
      and db.saved_recipe(part.glaze.recipe_id)?.revision == part.revision
      and not db.saved_findings(month).is_set_aside(part.glaze.recipe_id)
  }
}

// Each part has become a batch, in order, and nothing else has changed.
pub spec fn adds_parts(earlier: Findings, later: Findings, parts: [Part]) -> Bool {
  start = earlier.accepted.size
  identical(later, Findings { ..earlier, accepted: later.accepted })
    and later.accepted.size == start + parts.size
    and (every at in 0..start { identical(later.accepted[at], earlier.accepted[at]) })
    and every at in start..later.accepted.size {
      (added, part) = (later.accepted[at], parts[at - start])
      added.recipe_id == part.glaze.recipe_id
        and added.name == part.glaze.name
        and added.batches == part.batches
        and added.is_recipe_changed == part.glaze.is_recipe_changed
        and finding_rules.is_whole_batches(added, part.glaze.formula)
    }
}

pub spec fn has_batch(db: State, month: Month, finding_id: Str) -> Bool {
  any finding in db.saved_findings(month).accepted { finding.id == finding_id }
}

// The batch that was named goes, and the others stay as they were.
pub spec fn takes_back_only(before: State, after: State, month: Month, finding_id: Str) -> Bool {
  (earlier, later) = (before.saved_findings(month).accepted, after.saved_findings(month).accepted)
  any at in 0..earlier.size {
    earlier[at].id == finding_id and identical(later[..], (earlier[..at] + earlier[at + 1..])[..])
  }
}

// ## Setting a recipe aside, and putting it back

pub spec fn can_be_set_aside(db: State, month: Month, glaze: Glaze) -> Bool {
  found = db.saved_findings(month)
  is_as_saved(db, month, glaze)
    and (every aside in found.set_aside { aside.recipe_id != glaze.recipe_id })
    and every batch in found.accepted { batch.recipe_id != glaze.recipe_id }
}

// That recipe joins the others that are set aside, and nothing else changes.
pub spec fn sets_aside_only(before: State, after: State, month: Month, recipe_id: Str) -> Bool {
  (earlier, later) = (before.saved_findings(month), after.saved_findings(month))
  later.set_aside.last() is some(added)
    and added.recipe_id == recipe_id
    and identical(later.set_aside[..], (earlier.set_aside + [added])[..])
    and identical(later, Findings { ..earlier, set_aside: later.set_aside })
}

pub spec fn has_aside(db: State, month: Month, not_mixed_id: Str) -> Bool {
  any aside in db.saved_findings(month).set_aside { aside.id == not_mixed_id }
}

// The recipe that was named goes, and the others stay as they were.
pub spec fn puts_back_only(before: State, after: State, month: Month, not_mixed_id: Str) -> Bool {
  (earlier, later) = (before.saved_findings(month).set_aside, after.saved_findings(month).set_aside)
  any at in 0..earlier.size {
    earlier[at].id == not_mixed_id and identical(later[..], (earlier[..at] + earlier[at + 1..])[..])
  }
}

// No batch changes, and no recipe is newly set aside.
pub spec fn settles_nothing_new(before: State, after: State, month: Month) -> Bool {
  (earlier, later) = (before.saved_findings(month), after.saved_findings(month))
  identical(later.accepted, earlier.accepted)
    and identical(later.withdrawn, earlier.withdrawn)
    and every aside in later.set_aside { earlier.set_aside.has(aside) }
}

// ## Returning a count

pub spec fn were_handed_in(db: State, month: Month, powder_ids: Set<Text>) -> Bool {
  db.counts.row(month) is some(count) and every id in powder_ids { count.lines.has(id) }
}

// Every weight is kept, and just these powders are to weigh again, whichever were before.
pub spec fn asks_for_only(
  before: State,
  after: State,
  month: Month,
  powder_ids: Set<Text>,
) -> Bool {
  before.counts.row(month) is some(earlier)
    and after.counts.row(month) is some(later)
    and identical(later.entries, earlier.entries)
    and every id: Text {
      later.to_weigh_again.get(id)
        == if powder_ids.has(id) { earlier.lines.get(id)?.counted } else { none }
    }
}

// ## Moving a count

// It's another month, which has begun and is later than every other count's.
pub spec fn is_destination(db: State, now: Moment, from: Month, to: Month) -> Bool {
  to != from and to <= counts.this_month(now) and every other: Month {
    if other != from and db.counts.row(other) is not none { other < to }
  }
}

// The count and its findings leave their month as they were, but for a line in the history.
pub spec fn moves_whole(
  before: State,
  after: State,
  from: Month,
  to: Month,
  user: User,
  now: Moment,
) -> Bool {
  moved = Event { step: :moved(from, to), user_id: user.id, at: now }
  before.counts.row(from) is some(earlier)
    and after.counts.row(to) is some(later)
    and identical(later, Count { ..earlier, history: later.history })
    and identical(later.history[..], (earlier.history + [moved])[..])
    and identical(after.saved_findings(to), before.saved_findings(from))
    and after.counts.row(from) is none
    and after.findings.row(from) is none
}

// Moving a count is no way round the bar on settling one's own.
pub spec fn keeps_bar_on_settling(before: State, after: State, from: Month, to: Month) -> Bool {
  earlier = before.counts.row(from) else return true
  every anyone: User, turn: Turn {
    if turn.month == to and may_settle(anyone, after, turn) { access.is_impartial(anyone, earlier) }
  }
}
