// A month's count, as it's saved.
import time
import server/store
import ../share/serials { is_numbered }
import ../share/status { Status }
import ../share/weights { Kg, Weight }

pub type Month = time.YearMonth
pub type Note = Text where it.char_count() <= 1_000, "Keep this to 1,000 characters."

// What has been entered for a powder so far.
pub data Entry { book: Weight? = none, counted: Weight? = none }

// A powder as it was handed in. It has its own copy of the name and the tolerance, so editing the
// powder later can't change what a manager decided on.
pub data Line { name: Text, tolerance: Weight, book: Weight, counted: Weight }

pub type Step =
  | started
  | handed_in
  | accepted(finding_id: Text)
  | undone(finding_id: Text)
  | returned
  | closed
  | changed_tolerance(powder: Text, was: Weight, now: Weight)  // `powder` is its name at the time.
  | moved(from: Month, to: Month)
  | set_aside(not_mixed_id: Text)
  | put_back(not_mixed_id: Text)
  | renamed(was: Text, now: Text)  // A powder's names.

pub fn Step.is_only_for_managers(self) -> Bool {
  self is :accepted(_) | :undone(_) | :set_aside(_) | :put_back(_)
}

pub data Event {
  step: Step,
  user_id: Text,
  at: Moment,
  note: Note = "",

  // For a return, the powders to weigh again, as they were called at the hand-in. This keeps its
  // name because it's saved.
  ticked: List<Text> = [],
}

// `entries` and `lines` are by powder id. `lines` is empty while the storekeepers have the count.
pub data Count {
  status: Status = :counting,
  entries: Map<Text, Entry> = Map(),
  lines: Map<Text, Line> = Map(),
  history: List<Event> = [],
  serial: Int = 0,  // share/serials.stet says what this is.

  // The powders that are still to weigh again, by id, each with the counted weight that was handed
  // in. One that an earlier release let be removed means nothing here.
  to_weigh_again: Map<Text, Weight> = Map(),

  // The ids in the `lines` that the latest return dropped. It's none before the first return, and
  // after one by an earlier release.
  returned_powders: Set<Text>? = none,
}

// That field named only the latest hand-in. The history has always had all of them.
pub Count is store.Row { removed = ["handed_in_by"] }

// A count that's in review keeps its names and tolerances, so new ones put no screen out of date.
pub fn Count.turns(self) -> Int {
  @history.count(event => event.step is not :changed_tolerance(_, _, _) | :renamed(_, _))
}

pub fn Count.returns(self) -> Int { @history.count(event => event.step is :returned) }

// Whether a powder that's still listed has been on any hand-in. It can't have left since, so the
// latest will do. If that wasn't recorded, an entry stands in, since emptying one doesn't remove
// it.
pub fn Count.has_handed_in(self, powder_id: Str) -> Bool {
  if @lines.has(powder_id) { return true }
  @status is :returned and (@returned_powders?.has(powder_id) else @entries.has(powder_id))
}

// A device knows an unnumbered count by its month, so it needs the earlier ones too.
pub fn Count.former_months(self) -> List<Month> {
  if is_numbered(@serial) { return [] }
  @history.filter_map(event => if event.step is :moved(from, _) { some(from) } else { none })
}

// A surplus of one powder doesn't make up for a shortage of another.
pub fn Count.total_short(self) -> Kg {
  @lines.values().sum(line => max(0, line.book - line.counted))
}
