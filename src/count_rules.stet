// The questions that `State.rules` and `State.invariants` ask about each change to the counts. In
// the closures, `was` is none for a new count, and `now` is none for one that's being discarded.
import server/private_rows { Reader }
import ../share/matching { Formula }
import ./findings { Finding }
import ./saved_count { Count, Entry, Line, Month, Step }
import ./state { Powder, State }

// Whether all that happened to the counts is that one, which is in review, went with its batches to
// a month that's later than every other count's, and gained a line that says so.
pub fn only_moves_a_count(before: State, after: State, user_id: Str) -> Bool {
  to = after.counts.all().keys().max() else return false
  if before.counts.has(to) { return false }
  later = after.counts.get(to) else return false
  event = later.history.last() else return false
  :moved(from, named) = event.step else return false
  earlier = before.counts.get(from) else return false
  named == to
    and event.user_id == user_id
    and earlier.status is :in_review
    and later == Count { ..earlier, history: later.history }
    and later.history[..later.history.size - 1] == earlier.history
    and after.findings.get(to) == before.findings.get(from)
    and not after.counts.has(from)
    and not after.findings.has(from)
    and after.counts.all_changes(before.counts, (month, _, _) => month == from or month == to)
    and after.findings.all_changes(before.findings, (month, _, _) => month == from or month == to)
}

pub fn leaves_one_open(before: State, after: State) -> Bool {
  after.counts.all_new_values(
    before.counts,
    count => count.status is :closed,
    is_closed => is_closed or after.number_open() <= 1,
  )
}

pub fn numbers_counts(before: State, after: State) -> Bool {
  after.counts.all_changes(before.counts, (_, was, now) => {
    later = now else return true
    if was is some(earlier) { return later.serial == earlier.serial }
    later.serial == after.counts_started and later.serial > before.counts_started
  })
}

// Only a count that's `:counting` can be discarded, so none may return to that after a hand-in. The
// other rules say where a hand-in, a closing and a discard may start from.
pub fn follows_stages(before: State, after: State) -> Bool {
  after.counts.all_changes(before.counts, (_, was, now) => match now?.status {
    some(:counting) => was is none or was?.status == :counting
    some(:returned) => was?.status == :in_review or was?.status == :returned
    else => true
  })
}

// A return drops the lines, but keeps the entries that they were made from.
pub fn keeps_weights(before: State, after: State) -> Bool {
  after.counts.all_changes(before.counts, (_, was, now) => {
    (some(earlier), some(later)) = (was, now) else return false
    later.entries == earlier.entries and (later.lines == earlier.lines or later.lines.is_empty())
  })
}

pub fn only_asks_by_returning(before: State, after: State) -> Bool {
  after.counts.all_changes(before.counts, (_, was, now) => {
    (some(earlier), some(later)) = (was, now) else return true
    later.to_weigh_again == earlier.to_weigh_again
      or (earlier.status is :in_review and later.status is :returned)
  })
}

// This looks at the list from before the change, so a hand-in can't clear it itself.
pub fn hands_in_nothing_to_weigh_again(before: State, after: State) -> Bool {
  after.counts.all_changes(before.counts, (_, was, now) => {
    (some(earlier), some(later)) = (was, now) else return true
    if later.status is not :in_review or earlier.status is :in_review { return true }
    earlier.to_weigh_again.all((id, _) => not before.powders.has(id))
  })
}

// A hand-in has only the powders that are listed, so removing one would hide its shortage.
pub fn keeps_weighed_powders(before: State, after: State) -> Bool {
  after.powders.all_changes(before.powders, (id, _, now) => {
    now is not none or before.open_counts().all(count => {
      count.entries.get(id)?.book is none and count.entries.get(id)?.counted is none
    })
  })
}

// A powder that's in a count's lines is remembered from then on, and isn't removed while that count
// is open. This reads the lines itself, so a slip in `has_handed_in` can't let a powder go.
pub fn keeps_handed_in_powders(before: State, after: State) -> Bool {
  is_remembered = after.counts.all_changes(before.counts, (_, was, now) => {
    (some(earlier), some(later)) = (was, now) else return true
    before.powders.all().keys().all(id => not is_bound(earlier, id) or later.has_handed_in(id))
  })

  is_listed = after.powders.all_changes(before.powders, (id, _, now) => {
    now is not none or before.open_counts().all(count => not is_bound(count, id))
  })

  is_remembered and is_listed
}

fn is_bound(count: Count, powder_id: Str) -> Bool {
  count.lines.has(powder_id) or count.has_handed_in(powder_id)
}

// `may_settle` goes by the history, so it has to have every hand-in.
pub fn signs_hand_ins(before: State, after: State, user_id: Str) -> Bool {
  after.counts.all_changes(before.counts, (_, was, now) => {
    later = now else return true
    if later.status is not :in_review or was?.status == :in_review { return true }
    later.history.last() is some(event) and event.step is :handed_in and event.user_id == user_id
  })
}

// Each listed powder has a line, and each line is a listed powder's, with its saved weights.
pub fn hands_in_entries(before: State, after: State) -> Bool {
  after.counts.all_changes(before.counts, (_, was, now) => {
    later = now else return true
    if later.status is not :in_review or was?.status == :in_review { return true }
    earlier = was else return false
    later.entries == earlier.entries
      and before.powders.all().keys().all(id => later.lines.has(id))
      and later.lines.all(
        (id, line) => is_line_of(line, before.powders.get(id), earlier.entries.get(id))
      )
  })
}

pub fn is_line_of(line: Line, powder: Powder?, entry: Entry?) -> Bool {
  (some(listed), some(entered)) = (powder, entry) else return false
  line.name == listed.name
    and line.tolerance == listed.tolerance
    and entered.book == some(line.book)
    and entered.counted == some(line.counted)
}

pub fn keeps_hand_ins(before: State, after: State) -> Bool {
  after.counts.all_changes(before.counts, (_, was, now) => {
    if was?.status != :in_review or now?.status == :returned { return true }
    (some(earlier), some(later)) = (was, now) else return false
    later.status is not :counting and later.lines == earlier.lines
  })
}

pub fn keeps_history(before: State, after: State) -> Bool {
  after.counts.all_changes(before.counts, (_, was, now) => {
    earlier = was else return true
    later = now else return earlier.status is :counting
    size = earlier.history.size
    size <= later.history.size and later.history[..size] == earlier.history
  })
}

pub fn records_renames(before: State, after: State, user_id: Str) -> Bool {
  after.powders.all_changes(before.powders, (_, was, now) => {
    (some(earlier), some(later)) = (was, now) else return true
    later.name == earlier.name
      or is_in_open_history(before, after, :first, user_id, :renamed(earlier.name, later.name))
  })
}

pub fn records_tolerances(before: State, after: State, user_id: Str) -> Bool {
  after.powders.all_changes(before.powders, (_, was, now) => {
    (some(earlier), some(later)) = (was, now) else return true
    if later.tolerance == earlier.tolerance { return true }
    step = Step.changed_tolerance(later.name, earlier.tolerance, later.tolerance)
    is_in_open_history(before, after, :last, user_id, step)
  })
}

// Which of the lines that a change adds. An edit of both a name and a tolerance adds two.
type NewLine = first | last

// It's true if no count is open.
fn is_in_open_history(
  before: State,
  after: State,
  line: NewLine,
  user_id: Str,
  step: Step,
) -> Bool {
  month = before.open_month() else return true
  (some(earlier), some(later)) =
    (before.counts.get(month), after.counts.get(month)) else return false
  if later.history.size <= earlier.history.size { return false }
  event = later.history[if line is :first { earlier.history.size } else { later.history.size - 1 }]
  event.user_id == user_id and event.step == step
}

// A screen is known to be out of date by the number of turns in the history.
pub fn records_decisions(before: State, after: State) -> Bool {
  by_batches = after.findings.all_changes(
    before.findings,
    (month, _, _) => has_new_turn(before.counts.get(month), after.counts.get(month)),
  )
  by_status = after.counts.all_changes(before.counts, (_, was, now) => {
    if was?.status != :in_review { return true }
    if now?.status == :in_review { has_new_event(was, now) } else { has_new_turn(was, now) }
  })

  by_batches and by_status
}

fn has_new_event(was: Count?, now: Count?) -> Bool {
  (now?.history.size else 0) > (was?.history.size else 0)
}

fn has_new_turn(was: Count?, now: Count?) -> Bool { (now?.turns() else 0) > (was?.turns() else 0) }

pub fn keeps_closed_counts(before: State, after: State) -> Bool {
  after.counts.all_old_rows(before.counts, count => count.status is not :closed)
    and after.findings.all_changes(
      before.findings,
      (month, _, _) => before.counts.get(month)?.status != :closed,
    )
}

pub fn decides_nothing(before: State, after: State) -> Bool {
  after.findings.all_changes(before.findings, (_, _, _) => false)
    and after.counts.all_changes(
      before.counts,
      (_, was, now) => was?.status != :in_review and now?.status != :closed,
    )
}

pub fn is_impartial(before: State, after: State, user_id: Str) -> Bool {
  fair_closing = after.counts.all_changes(before.counts, (_, was, now) => {
    now?.status != :closed or may_settle(was, user_id)
  })

  fair_batches = after.findings.all_changes(before.findings, (month, _, _) => {
    after.counts.get(month)?.status == :returned or may_settle(before.counts.get(month), user_id)
  })

  fair_closing and fair_batches
}

// This doesn't call access.is_impartial, so that one slip can't change both.
fn may_settle(count: Count?, user_id: Str) -> Bool {
  count is some(known)
    and known.status is :in_review
    and known.history.all(event => event.step is not :handed_in or event.user_id != user_id)
}

pub fn is_whole_batches(finding: Finding, formula: Formula) -> Bool {
  finding.batches >= 1
    and finding.uses.all((id, _) => formula.has(id))
    and formula.all((id, portion) => {
      finding.uses.get(id) is some(amount) and amount.units == i128(portion.units) * finding.batches
    })
}

// Either a new batch or a new weight could break this.
pub fn explains_nothing_twice(before: State, after: State, reader: Reader) -> Bool {
  by_batches = after.findings.all_changes(before.findings, (month, _, _) => {
    is_sound(after, reader, month) or was_unsound(before, after, reader, month)
  })

  by_weights = after.counts.all_changes(before.counts, (month, _, _) => {
    is_sound(after, reader, month) or was_unsound(before, after, reader, month)
  })

  by_batches and by_weights
}

// A count that has just been moved was under another month.
fn was_unsound(before: State, after: State, reader: Reader, month: Month) -> Bool {
  if not is_sound(before, reader, month) { return true }
  not before.counts.has(month)
    and after.counts.get(month)?.history.last()?.step is some(:moved(from, _))
    and not is_sound(before, reader, from)
}

// A count whose weights can still change has nothing to explain.
fn is_sound(db: State, reader: Reader, month: Month) -> Bool {
  stored = db.findings.get(month) else return true
  accepted = (stored.read(reader) else return false).accepted
  if db.counts.get(month) is some(count) and not count.status.is_with_storekeepers() {
    findings.explains_once(count.lines, accepted)
  } else {
    accepted.is_empty()
  }
}
