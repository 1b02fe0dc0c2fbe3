// The store's rules about who may change what. state.stet lists them. They call nothing in
// access.stet, so that one slip can't change both.
import ./saved_count { Count }
import ./state { State }

pub fn sets_only_own_name(before: State, after: State, user_id: Str) -> Bool {
  after.names.all_changes(before.names, (member_id, _, _) => member_id == user_id)
}

pub fn keeps_catalog(before: State, after: State) -> Bool {
  after.powders.all_changes(before.powders, (_, _, _) => false)
    and after.recipes.all_changes(before.recipes, (_, _, _) => false)
}

// A return drops the lines, but keeps the entries that they were made from.
pub fn keeps_weights(before: State, after: State) -> Bool {
  after.counts.all_changes(before.counts, (_, was, now) => {
    (some(earlier), some(later)) = (was, now) else return false
    later.entries == earlier.entries and (later.lines == earlier.lines or later.lines.is_empty())
  })
}

// Only a return changes which powders are to weigh again.
pub fn confirms_nothing(before: State, after: State) -> Bool {
  after.counts.all_changes(before.counts, (_, was, now) => {
    (some(earlier), some(later)) = (was, now) else return true
    later.to_weigh_again == earlier.to_weigh_again
      or (earlier.status is :in_review and later.status is :returned)
  })
}

pub fn decides_nothing(before: State, after: State) -> Bool {
  after.findings.all_changes(before.findings, (_, _, _) => false)
    and after.counts.all_changes(
      before.counts,
      (_, was, now) => was?.status != :in_review and now?.status != :closed,
    )
}

pub fn is_impartial(before: State, after: State, user_id: Str) -> Bool {
  fair_closing = after.counts.all_changes(before.counts, (_, was, now) => {
    now?.status != :closed or may_settle(was, user_id)
  })

  fair_batches = after.findings.all_changes(before.findings, (month, _, _) => {
    after.counts.get(month)?.status == :returned or may_settle(before.counts.get(month), user_id)
  })

  fair_closing and fair_batches
}

fn may_settle(count: Count?, user_id: Str) -> Bool {
  count is some(known)
    and known.status is :in_review
    and known.history.all(event => event.step is not :handed_in or event.user_id != user_id)
}
