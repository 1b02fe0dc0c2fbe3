// The store's rules about the counts themselves. state.stet lists them.
import ./saved_count { Count, Entry, Line }
import ./state { Powder, State }

// Whether all that happened to the counts is that one, which is in review, went with its batches to
// a month that's later than every other count's, and gained a line that says so.
pub fn only_moves_a_count(before: State, after: State, user_id: Str) -> Bool {
  to = after.counts.all().keys().max() else return false
  if before.counts.has(to) { return false }
  later = after.counts.get(to) else return false
  event = later.history.last() else return false
  :moved(from, named) = event.step else return false
  earlier = before.counts.get(from) else return false
  named == to
    and event.user_id == user_id
    and earlier.status is :in_review
    and later == Count { ..earlier, history: later.history }
    and later.history[..later.history.size - 1] == earlier.history
    and after.findings.get(to) == before.findings.get(from)
    and not after.counts.has(from)
    and not after.findings.has(from)
    and after.counts.all_changes(before.counts, (month, _, _) => month == from or month == to)
    and after.findings.all_changes(before.findings, (month, _, _) => month == from or month == to)
}

// ## What's on record

pub fn keeps_closed_counts(before: State, after: State) -> Bool {
  after.counts.all_old_rows(before.counts, count => count.status is not :closed)
    and after.findings.all_changes(
      before.findings,
      (month, _, _) => before.counts.get(month)?.status != :closed,
    )
}

pub fn keeps_lines_in_review(before: State, after: State) -> Bool {
  after.counts.all_changes(before.counts, (_, was, now) => {
    if was?.status != :in_review or now?.status == :returned { return true }
    (some(earlier), some(later)) = (was, now) else return false
    later.status is not :counting and later.lines == earlier.lines
  })
}

pub fn keeps_history(before: State, after: State) -> Bool {
  after.counts.all_changes(before.counts, (_, was, now) => {
    earlier = was else return true
    later = now else return earlier.status is :counting
    size = earlier.history.size
    size <= later.history.size and later.history[..size] == earlier.history
  })
}

// A screen is known to be out of date by the number of turns in the history.
pub fn records_decisions(before: State, after: State) -> Bool {
  by_batches = after.findings.all_changes(
    before.findings,
    (month, _, _) => has_new_turn(before.counts.get(month), after.counts.get(month)),
  )
  by_status = after.counts.all_changes(before.counts, (_, was, now) => {
    if was?.status != :in_review { return true }
    if now?.status == :in_review { has_new_event(was, now) } else { has_new_turn(was, now) }
  })

  by_batches and by_status
}

fn has_new_event(was: Count?, now: Count?) -> Bool {
  (now?.history.size else 0) > (was?.history.size else 0)
}

fn has_new_turn(was: Count?, now: Count?) -> Bool { (now?.turns() else 0) > (was?.turns() else 0) }

// ## Handing in

// This looks at the list from before the change, so a hand-in can't clear it itself.
pub fn hands_in_nothing_to_weigh_again(before: State, after: State) -> Bool {
  after.counts.all_changes(before.counts, (_, was, now) => {
    (some(earlier), some(later)) = (was, now) else return true
    if later.status is not :in_review or earlier.status is :in_review { return true }
    earlier.to_weigh_again.all((id, _) => not before.powders.has(id))
  })
}

// `role_rules.may_settle` goes by the history, so it has to have every hand-in.
pub fn signs_hand_ins(before: State, after: State, user_id: Str) -> Bool {
  after.counts.all_changes(before.counts, (_, was, now) => {
    later = now else return true
    if later.status is not :in_review or was?.status == :in_review { return true }
    later.history.last() is some(event) and event.step is :handed_in and event.user_id == user_id
  })
}

// Each listed powder has a line, and each line is a listed powder's, with its saved weights.
pub fn hands_in_entries(before: State, after: State) -> Bool {
  after.counts.all_changes(before.counts, (_, was, now) => {
    later = now else return true
    if later.status is not :in_review or was?.status == :in_review { return true }
    earlier = was else return false
    later.entries == earlier.entries
      and before.powders.all().keys().all(id => later.lines.has(id))
      and later.lines.all(
        (id, line) => is_line_of(line, before.powders.get(id), earlier.entries.get(id))
      )
  })
}

pub fn is_line_of(line: Line, powder: Powder?, entry: Entry?) -> Bool {
  (some(listed), some(entered)) = (powder, entry) else return false
  line.name == listed.name
    and line.tolerance == listed.tolerance
    and entered.book == some(line.book)
    and entered.counted == some(line.counted)
}

// ## Stages and serials

pub fn leaves_one_open(before: State, after: State) -> Bool {
  after.counts.all_new_values(
    before.counts,
    count => count.status is :closed,
    is_closed => is_closed or after.number_open() <= 1,
  )
}

// Only a count that's `:counting` can be discarded, so none may return to that after a hand-in. The
// other rules say where a hand-in, a closing and a discard may start from.
pub fn follows_stages(before: State, after: State) -> Bool {
  after.counts.all_changes(before.counts, (_, was, now) => match now?.status {
    some(:counting) => was is none or was?.status == :counting
    some(:returned) => was?.status == :in_review or was?.status == :returned
    else => true
  })
}

pub fn numbers_counts(before: State, after: State) -> Bool {
  after.counts.all_changes(before.counts, (_, was, now) => {
    later = now else return true
    if was is some(earlier) { return later.serial == earlier.serial }
    later.serial == after.counts_started and later.serial > before.counts_started
  })
}
