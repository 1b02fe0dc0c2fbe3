// How a count may change. `State.rules` tests every change with these. A count is none before it's
// started, and after it's discarded.
import ./saved_count { Count }

// A return drops the lines, but keeps the entries that they were made from.
pub fn keeps_weights(before: Count?, after: Count?) -> Bool {
  (some(was), some(now)) = (before, after) else return false
  now.entries == was.entries and (now.lines == was.lines or now.lines.is_empty())
}

pub fn keeps_hand_in(before: Count?, after: Count?) -> Bool {
  was = before else return true
  if was.status is not :in_review { return true }
  now = after else return false
  now.status is :returned
    or (now.status is not :counting
      and now.lines == was.lines
      and now.handed_in_by == was.handed_in_by)
}

pub fn keeps_history(before: Count?, after: Count?) -> Bool {
  was = before else return true
  now = after else return was.status is :counting
  was.history.size <= now.history.size and now.history[..was.history.size] == was.history
}

// Whether this change closes the count, or does anything to one that's in review.
pub fn is_decision(before: Count?, after: Count?) -> Bool {
  before?.status == :in_review or after?.status == :closed
}

pub fn awaits_decision_by(count: Count?, user_id: Str) -> Bool {
  count is some(known) and known.status is :in_review and known.handed_in_by != user_id
}
