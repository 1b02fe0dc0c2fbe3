// The store's rules about powders and recipes. state.stet lists them.
import ./saved_count { Count, Step }
import ./state { State, opened }

// A hand-in has only the powders that are listed, so removing one would hide its shortage.
pub fn keeps_weighed_powders(before: State, after: State) -> Bool {
  after.powders.all_changes(before.powders, (id, _, now) => {
    now is not none or before.open_counts().all(count => {
      count.entries.get(id)?.book is none and count.entries.get(id)?.counted is none
    })
  })
}

// A powder that's in a count's lines is remembered from then on, and isn't removed while that count
// is open. This reads the lines itself, so a slip in `has_handed_in` can't let a powder go.
pub fn keeps_handed_in_powders(before: State, after: State) -> Bool {
  is_remembered = after.counts.all_changes(before.counts, (_, was, now) => {
    (some(earlier), some(later)) = (was, now) else return true
    before.powders.all().keys().all(id => not is_bound(earlier, id) or later.has_handed_in(id))
  })

  is_listed = after.powders.all_changes(before.powders, (id, _, now) => {
    now is not none or before.open_counts().all(count => not is_bound(count, id))
  })

  is_remembered and is_listed
}

fn is_bound(count: Count, powder_id: Str) -> Bool {
  count.lines.has(powder_id) or count.has_handed_in(powder_id)
}

pub fn records_renames(before: State, after: State, user_id: Str) -> Bool {
  after.powders.all_changes(before.powders, (_, was, now) => {
    (some(earlier), some(later)) = (was, now) else return true
    later.name == earlier.name
      or is_in_open_history(before, after, :first, user_id, :renamed(earlier.name, later.name))
  })
}

pub fn records_tolerances(before: State, after: State, user_id: Str) -> Bool {
  after.powders.all_changes(before.powders, (_, was, now) => {
    (some(earlier), some(later)) = (was, now) else return true
    if later.tolerance == earlier.tolerance { return true }
    step = Step.changed_tolerance(later.name, earlier.tolerance, later.tolerance)
    is_in_open_history(before, after, :last, user_id, step)
  })
}

// Which of the lines that a change adds. An edit of both a name and a tolerance adds two.
type NewLine = first | last

// It's true if no count is open.
fn is_in_open_history(
  before: State,
  after: State,
  line: NewLine,
  user_id: Str,
  step: Step,
) -> Bool {
  month = before.open_month() else return true
  (some(earlier), some(later)) =
    (before.counts.get(month), after.counts.get(month)) else return false
  if later.history.size <= earlier.history.size { return false }
  event = later.history[if line is :first { earlier.history.size } else { later.history.size - 1 }]
  event.user_id == user_id and event.step == step
}

pub fn dates_recipe_changes(before: State, after: State) -> Bool {
  after.recipes.all_changes(before.recipes, (_, was, now) => {
    later = opened(now) else return true
    if opened(was) is some(earlier) and earlier.formula == later.formula {
      later.changed_after == earlier.changed_after
    } else {
      later.changed_after == some(after.counts_started)
    }
  })
}
