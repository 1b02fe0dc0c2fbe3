// These tests break each rule in `State.rules` on purpose. The mutations never do, so nothing else
// would notice if a rule were weakened or removed. The same works for a rule that you add.
import ../share/status { Status }
import ./findings { Amount, Finding, NotMixed }
import ./helpers { february, january, march }
import ./saved_count { Entry, Event, Line, Step }

// Mia and Max are managers, and everyone else is a storekeeper.
fn broken_rule(before: State, user_id: Str, make_edit: fn(edit State)) -> Text? {
  role = if user_id is "mia" | "max" { Role.manager } else { Role.storekeeper }
  var after = copy before, tx = saved_state.fake_tx(user_id, Moment.epoch(), role.rank())
  make_edit(edit after)
  saved_state.run_rules(before, after, edit tx)
  tx.broken_rule.map(error => "{error.text()}")
}

fn is_allowed(user_id: Str, make_edit: fn(edit State)) -> Bool {
  broken_rule(State {}, user_id, make_edit) is none
}

fn event(step: Step, user_id: Str) -> Event { Event { step, user_id, at: Moment.epoch() } }

// March is 10 kg short of silica. Max handed it in and was promoted. He then returned it, and Sue
// handed it in again.
fn with_count(status: Status) -> State {
  history = [event(:handed_in, "max"), event(:returned, "max"), event(:handed_in, "sue")]
  var count = Count { status, history }
  count.entries["silica"] = Entry { book: 100, counted: 90 }
  count.lines["silica"] = silica_line(90)
  var sample = State {}
  sample.powders.put("silica", Powder { name: "Silica", tolerance: 0.5 })
  sample.counts.put(march, count)
  for id in ["silica", "talc"] {
    var formula = Formula()
    formula[id] = 0.001
    sample.recipes.put(id, secret(Recipe { name: "Wash", color: :clear, formula }))
  }

  sample
}

fn silica_line(counted: Weight) -> Line {
  Line { name: "Silica", tolerance: 0.5, book: 100, counted }
}

fn broken_by_edit(status: Status, user_id: Str, make_edit: fn(edit Count)) -> Text? {
  broken_rule(with_count(status), user_id, current => {
    _ = current.counts.update(march, make_edit)
  })
}

fn decide(edit count: Count, status: Status) {
  count.status = status
  count.history.push(event(if status is :closed { :closed } else { :returned }, "mia"))
}

// Sam hands the count in, with a slip.
fn broken_by_hand_in(make_slip: fn(edit Count), before: State = with_count(:returned)) -> Text? {
  broken_rule(before, "sam", current => {
    _ = current.counts.update(march, count => {
      count.status = :in_review
      count.history.push(event(:handed_in, "sam"))
      make_slip(edit count)
    })
  })
}

fn save_findings(edit current: State, accepted: [Finding]) {
  current.findings.put(march, secret(Findings { accepted }))
  _ = current.counts.update(march, count => count.history.push(event(:accepted(""), "mia")))
}

// A batch of either recipe in `with_count` is one gram of the powder that it's named for.
fn batches_of(powder_id: Str, weight: Amount) -> Finding {
  uses = Map.of([weight], amount => (Text(powder_id), amount))
  Finding {
    id: "{weight}",
    recipe_id: powder_id,
    name: "Wash",
    color: :clear,
    batches: weight.units,
    uses,
  }
}

// Accepts each weight, without any of the checks in decisions.stet.
fn force_batches(edit current: State, powder_id: Str, weights: [Amount]) {
  save_findings(edit current, weights.map(weight => batches_of(powder_id, weight)))
}

fn with_powder_to_weigh_again(status: Status, powder_id: Str) -> State {
  var sample = with_count(status)
  _ = sample.counts.update(march, count => { count.to_weigh_again[powder_id] = 90 })
  sample
}

// ## What's on record

test "a closed count never changes" {
  (rule, before) = ("a closed count never changes", with_count(:closed))
  expect broken_by_edit(:closed, "mia", count => { count.status = :in_review }) == rule
  expect broken_rule(before, "mia", current => force_batches(edit current, "silica", [1])) == rule
}

test "what was handed in stays until it's returned" {
  rule = "what was handed in stays until it's returned"
  expect broken_by_edit(:in_review, "sam", count => { count.lines["silica"] = silica_line(5) })
    == rule
  expect broken_by_edit(:in_review, "mia", count => { count.status = :counting }) == rule
  expect broken_by_edit(:in_review, "mia", count => decide(edit count, :returned)) is none
}

test "a count's history is only added to" {
  rule = "a count's history is only added to"
  expect broken_by_edit(:returned, "sam", count => count.history.clear()) == rule
  expect broken_by_edit(:returned, "sam", count => { count.history[0].user_id = "sue" }) == rule
  expect broken_by_edit(:in_review, "max", count => { count.history[0].user_id = "sam" }) == rule
  expect broken_rule(with_count(:returned), "sam", current => current.counts.remove(march)) == rule
}

test "every decision adds to its count's history" {
  (rule, status) =
    ("every decision adds to its count's history", each(Status.returned, Status.closed))
  expect broken_by_edit(:in_review, "mia", count => { count.status = status }) == rule
  expect broken_by_edit(:in_review, "mia", count => {
    count.status = status
    count.history.push(event(:changed_tolerance("Silica", 0.5, 9), "mia"))
  }) == rule

  expect broken_rule(with_count(:in_review), "mia", current => {
    current.findings.put(march, secret(Findings { accepted: [batches_of("silica", 1)] }))
  }) == rule
}

// ## Handing in

test "a count isn't handed in with a powder still to weigh again" {
  (rule, waiting) = (
    "a count isn't handed in with a powder still to weigh again",
    with_powder_to_weigh_again(:returned, "silica"),
  )
  expect broken_by_hand_in(_ => {}, waiting) == rule
  expect broken_by_hand_in(count => count.to_weigh_again.clear(), waiting) == rule
  expect broken_by_hand_in(_ => {}, with_powder_to_weigh_again(:returned, "removed")) is none
}

test "nobody hands in a count in someone else's name" {
  rule = "nobody hands in a count in someone else's name"
  expect broken_by_hand_in(_ => {}) is none
  expect broken_by_hand_in(count => { count.history[3].user_id = "sue" }) == rule
  expect broken_by_hand_in(count => { count.history[3].step = :started }) == rule
  expect broken_by_edit(:returned, "sam", count => { count.status = :in_review }) == rule
}

test "a count is handed in with the weights that were entered for every powder" {
  rule = "a count is handed in with the weights that were entered for every powder"
  right = silica_line(90)
  wrong = each(
    Line { ..right, book: 99 },
    Line { ..right, counted: 91 },
    Line { ..right, tolerance: 5 },
    Line { ..right, name: "Sand" },
  )
  expect broken_by_hand_in(count => { count.lines["silica"] = wrong }) == rule
  expect broken_by_hand_in(count => count.lines.clear()) == rule
  expect broken_by_hand_in(count => { count.lines["talc"] = right }) == rule
  expect broken_by_hand_in(count => { count.entries["silica"] = Entry { book: 100, counted: 5 } })
    == rule

  // A weight that nobody entered can't be taken for zero.
  var unweighed = with_count(:returned)
  _ = unweighed.counts.update(march, count => { count.entries["silica"] = Entry { book: 100 } })
  expect broken_by_hand_in(count => { count.lines["silica"] = silica_line(0) }, unweighed) == rule
}

// ## Stages and serials

test "only one count is open at a time" {
  expect is_allowed("sam", current => start(edit current, march))
  expect broken_rule(State {}, "sam", current => {
    for month in [february, march] { start(edit current, month) }
  }) == "only one count is open at a time"
}

fn start(edit current: State, month: Month) {
  current.counts_started += 1
  current.counts.put(month, Count { serial: current.counts_started })
}

// Otherwise it could be discarded, along with the record of who had handed it in.
test "a count that has been handed in never goes back to being a new one" {
  rule = "a count only moves on to its next stage"
  expect broken_by_edit(:returned, "sam", count => { count.status = :counting }) == rule
  expect broken_by_edit(:returned, "mia", count => { count.status = :counting }) == rule
}

test "only a count that's in review is returned" {
  rule = "a count only moves on to its next stage"
  expect broken_by_edit(:counting, each("sam", "mia"), count => decide(edit count, :returned))
    == rule
  expect broken_rule(State {}, "sam", current => current.counts.put(march, Count {
    status: :returned,
  })) == rule
}

test "each count has its own serial" {
  (rule, before) = ("each count has its own serial", State { counts_started: 3 })
  expect broken_rule(before, "sam", current => start(edit current, march)) is none
  for serial in [3, 4] {
    expect broken_rule(before, "sam", current => current.counts.put(march, Count { serial }))
      == rule
  }

  expect broken_rule(before, "sam", current => { current.counts_started = 2 }) == rule
  expect broken_by_edit(:counting, "sam", count => { count.serial = 7 }) == rule
}

// ## Powders and recipes

test "a powder with a weight on the open count isn't removed" {
  rule = "a powder with a weight on the open count isn't removed"
  open = with_count(each(Status.counting, Status.returned, Status.in_review))
  expect broken_rule(open, "mia", current => current.powders.remove("silica")) == rule
  expect broken_rule(with_count(:closed), "mia", current => current.powders.remove("silica"))
    is none
}

test "a powder that has been handed in can't leave that count" {
  (rule, silica) =
    ("a powder that has been handed in can't leave that count", Set.of([Text("silica")]))
  expect broken_by_return(silica) is none
  expect broken_by_return(Set()) == rule

  // It has been returned, by this release or an earlier one, and its weights have been emptied.
  var emptied = with_count(:returned)
  _ = emptied.counts.update(march, count => {
    count.lines.clear()
    count.entries["silica"] = Entry {}
    count.returned_powders = each(some(silica), none)
  })

  expect broken_rule(emptied, "mia", current => current.powders.remove("silica")) == rule
  expect broken_rule(emptied, "sam", current => {
    _ = current.counts.update(march, count => { count.returned_powders = Set<Text>() })
  }) == rule
}

fn broken_by_return(returned_powders: Set<Text>) -> Text? {
  broken_by_edit(:in_review, "mia", count => {
    decide(edit count, :returned)
    count.lines.clear()
    count.returned_powders = returned_powders
  })
}

test "a powder's new name is in the open count's history" {
  rule = "a powder's new name is in the open count's history"
  open = with_count(each(Status.counting, Status.returned, Status.in_review))
  expect broken_by_renaming(open, [event(:renamed("Silica", "SILICA"), "mia")]) is none
  expect broken_by_renaming(with_count(:closed), []) is none
  expect broken_by_renaming(open, []) == rule
  for wrong in [
    event(:renamed("Silica", "SILICA"), "max"),
    event(:renamed("Silica", "Sand"), "mia"),
    event(:renamed("Sand", "SILICA"), "mia"),
  ] {
    expect broken_by_renaming(open, [wrong]) == rule
  }
}

fn broken_by_renaming(before: State, events: [Event]) -> Text? {
  broken_rule(before, "mia", current => {
    current.powders.put("silica", Powder { name: "SILICA", tolerance: 0.5 })
    _ = current.counts.update(march, count => count.history.extend(events))
  })
}

test "a change of tolerance is in the open count's history" {
  rule = "a change of tolerance is in the open count's history"
  open = with_count(each(Status.counting, Status.returned, Status.in_review))
  expect broken_by_loosening(open, [event(:changed_tolerance("Silica", 0.5, 9), "mia")]) is none
  expect broken_by_loosening(with_count(:closed), []) is none
  expect broken_by_loosening(open, []) == rule
  for wrong in [
    event(:changed_tolerance("Silica", 0.5, 9), "max"),
    event(:changed_tolerance("Silica", 0.5, 1), "mia"),
    event(:changed_tolerance("Silica", 8, 9), "mia"),
    event(:changed_tolerance("Talc", 0.5, 9), "mia"),
  ] {
    expect broken_by_loosening(open, [wrong]) == rule
  }
}

fn broken_by_loosening(before: State, events: [Event]) -> Text? {
  broken_rule(before, "mia", current => {
    current.powders.put("silica", Powder { name: "Silica", tolerance: 9 })
    _ = current.counts.update(march, count => count.history.extend(events))
  })
}

test "a recipe says when its formula last changed" {
  rule = "a recipe says when its formula last changed"
  before = State { ..with_count(:in_review), counts_started: 3 }
  wash = opened(before.recipes.get("silica")) else panic("it's there")
  var heavier = copy wash
  heavier.formula["silica"] = 2
  for right in [Recipe { ..wash, name: "Slip" }, Recipe { ..heavier, changed_after: 3 }] {
    expect broken_rule(before, "mia", current => current.recipes.put("silica", secret(right)))
      is none
  }

  for wrong in [
    Recipe { ..wash, changed_after: 3 },
    Recipe { ..heavier, changed_after: 2 },
    heavier,
  ] {
    expect broken_rule(before, "mia", current => current.recipes.put("silica", secret(wrong)))
      == rule
  }

  expect broken_rule(before, "mia", current => current.recipes.put("new", secret(wash))) == rule
}

// ## Findings

test "what's accepted is whole batches of a saved recipe" {
  (rule, before) = ("what's accepted is whole batches of a saved recipe", with_count(:in_review))
  right = batches_of("silica", 0.002)
  wrong = each(
    Finding { ..right, batches: 1 },
    Finding { ..right, batches: 3 },
    Finding { ..right, uses: Map() },
    Finding { ..right, batches: 0, uses: Map() },
    Finding { ..right, uses: Map.of(["silica", "clay"], id => (Text(id), Amount(0.002))) },
    Finding { ..right, recipe_id: "talc" },
    Finding { ..right, recipe_id: "gone" },
    Finding { ..right, name: "Celadon" },
    Finding { ..right, is_recipe_changed: true },
  )
  expect broken_rule(before, "mia", current => save_findings(edit current, [right])) is none
  expect broken_rule(before, "mia", current => save_findings(edit current, [wrong])) == rule
}

test "a batch outlasts its recipe, but can't then be accepted again" {
  (old_batch, new_batch) =
    (Finding { ..batches_of("silica", 2), recipe_id: "gone" }, batches_of("silica", 1))
  var before = with_count(:in_review)
  save_findings(edit before, [old_batch])
  expect broken_rule(before, "mia", current => save_findings(edit current, [old_batch, new_batch]))
    is none
  expect broken_rule(before, "mia", current => save_findings(edit current, [old_batch, old_batch]))
    == "what's accepted is whole batches of a saved recipe"
}

test "a batch of a recipe that changed during its count has to have the warning" {
  var before = with_count(:in_review)
  wash = opened(before.recipes.get("silica")) else panic("it's there")
  before.recipes.put("silica", secret(Recipe { ..wash, changed_after: 0 }))
  (plain, rule) = (batches_of("silica", 1), "what's accepted is whole batches of a saved recipe")
  warned = Finding { ..plain, is_recipe_changed: true }
  expect broken_rule(before, "mia", current => save_findings(edit current, [warned])) is none
  expect broken_rule(before, "mia", current => save_findings(edit current, [plain])) == rule
}

test "a recipe that's set aside has no accepted batch" {
  rule = "a recipe that's set aside has no accepted batch"
  batch = Findings { accepted: [batches_of("silica", 1)] }
  aside = NotMixed { id: "", recipe_id: "silica", name: "Wash", color: :clear }
  both = Findings { ..batch, set_aside: [aside] }
  expect broken_by_findings(batch, both) == rule
  expect broken_by_findings(Findings { set_aside: [aside] }, both) == rule
  expect broken_by_findings(batch, Findings { ..batch, put_back: [aside] }) is none
  expect broken_by_findings(batch, Findings {
    ..batch,
    set_aside: [NotMixed { ..aside, recipe_id: "talc" }],
  }) is none
}

fn broken_by_findings(earlier: Findings, later: Findings) -> Text? {
  var before = with_count(:in_review)
  before.findings.put(march, secret(earlier))
  broken_rule(before, "mia", current => {
    current.findings.put(march, secret(later))
    _ = current.counts.update(march, count => count.history.push(event(:set_aside(""), "mia")))
  })
}

test "no missing powder is explained twice" {
  (rule, before) = ("no missing powder is explained twice", with_count(:in_review))
  expect broken_rule(before, "mia", current => force_batches(edit current, "silica", [6, 4.5]))
    is none
  expect broken_rule(before, "mia", current => force_batches(edit current, "silica", [6, 4.501]))
    == rule
  expect broken_rule(before, "mia", current => force_batches(edit current, "talc", [0.1])) == rule

  var explained = copy before
  force_batches(edit explained, "silica", [10])
  expect broken_rule(explained, "mia", current => {
    _ = current.counts.update(march, count => decide(edit count, :returned))
  }) == rule
}

// ## Who may change what

test "only a manager can set someone else's name" {
  expect is_allowed("ann", current => current.names.put("ann", "Ann"))
  expect not is_allowed("bo", current => current.names.put("ann", "Ann"))
  expect is_allowed("mia", current => current.names.put("ann", "Ann"))
}

test "only a manager changes powders and recipes" {
  silica = Powder { name: "Silica", tolerance: 0.5 }
  expect is_allowed("mia", current => current.powders.put("silica", silica))
  expect not is_allowed("sam", current => current.powders.put("silica", silica))

  clear = secret(Recipe { name: "Clear", color: :clear, formula: Map(), changed_after: 0 })
  expect is_allowed("mia", current => current.recipes.put("clear", clear))
  expect not is_allowed("sam", current => current.recipes.put("clear", clear))
}

test "a manager never changes a weight" {
  (rule, entry) = ("a manager never changes a weight", Entry { counted: 5 })
  expect broken_by_edit(:counting, "sam", count => { count.entries["silica"] = entry }) is none
  expect broken_by_edit(:counting, "mia", count => { count.entries["silica"] = entry }) == rule
  expect broken_by_edit(:counting, "mia", count => { count.lines["silica"] = silica_line(5) })
    == rule
}

test "a manager never confirms a weight" {
  (rule, waiting) =
    ("a manager never confirms a weight", with_powder_to_weigh_again(:returned, "silica"))
  expect broken_rule(waiting, "sam", confirm_all) is none
  expect broken_rule(waiting, "mia", confirm_all) == rule
  expect broken_rule(waiting, "mia", current => {
    _ = current.counts.update(march, count => { count.to_weigh_again["silica"] = 1 })
  }) == rule

  expect broken_by_edit(:in_review, "mia", count => {
    decide(edit count, :returned)
    count.to_weigh_again["silica"] = 90
  }) is none
}

fn confirm_all(edit current: State) {
  _ = current.counts.update(march, count => count.to_weigh_again.clear())
}

test "only a manager decides on a count" {
  (rule, before) = ("only a manager decides on a count", with_count(:in_review))
  status = each(Status.returned, Status.closed)
  expect broken_by_edit(:in_review, "sam", count => decide(edit count, status)) == rule
  expect broken_by_edit(:counting, "sam", count => { count.status = :closed }) == rule
  expect broken_rule(before, "sam", current => force_batches(edit current, "silica", [1])) == rule
}

test "nobody settles a count that they handed in" {
  (rule, before) = ("nobody settles a count that they handed in", with_count(:in_review))
  expect broken_by_edit(:in_review, "mia", count => decide(edit count, :closed)) is none
  expect broken_by_edit(:in_review, "max", count => decide(edit count, :closed)) == rule
  expect broken_rule(before, "max", current => force_batches(edit current, "silica", [1])) == rule
}

// ## Moves

// Moves March's count, which has a batch, to February, and then makes a slip.
fn broken_by_move(user_id: Str, make_slip: fn(edit State), status: Status = :in_review) -> Text? {
  var before = with_count(status)
  force_batches(edit before, "silica", if status is :in_review | :closed { [1] } else { [] })
  broken_rule(before, user_id, current => {
    var count = current.counts.get(march) else panic("it's there")
    count.history.push(event(:moved(march, february), user_id))
    current.counts.put(february, count)
    current.findings.put(february, current.findings.get(march) else panic("they're there"))
    current.counts.remove(march)
    current.findings.remove(march)
    make_slip(edit current)
  })
}

fn broken_by_moved_count(make_slip: fn(edit Count)) -> Text? {
  broken_by_move("max", current => { _ = current.counts.update(february, make_slip) })
}

test "only a manager moves a count, and only one that's in review" {
  for manager in ["mia", "max"] {
    expect broken_by_move(manager, _ => {}) is none
  }

  expect broken_by_move("sam", _ => {}) == "only a manager decides on a count"
  for status in [Status.counting, Status.returned, Status.closed] {
    expect broken_by_move("mia", _ => {}, status: status) is not none
  }
}

test "a move changes only the count's month, and adds a true line to its history" {
  expect broken_by_moved_count(count => { count.status = :closed }) is not none
  expect broken_by_moved_count(count => { count.serial = 9 }) is not none
  expect broken_by_moved_count(count => count.entries.clear()) is not none
  expect broken_by_moved_count(count => { count.lines["silica"] = silica_line(5) }) is not none
  expect broken_by_moved_count(count => { count.history[0].user_id = "sam" }) is not none
  expect broken_by_moved_count(count => count.history.truncate(4)) is not none
  expect broken_by_moved_count(count => { count.history[4].user_id = "mia" }) is not none
  expect broken_by_moved_count(count => { count.history[4].step = :moved(march, march) })
    is not none

  expect broken_by_move("max", current => current.findings.remove(february)) is not none
  expect broken_by_move("max", current => current.findings.put(march, secret(Findings {})))
    is not none
  expect broken_by_move("max", current => {
    current.findings.put(february, secret(Findings { accepted: [batches_of("silica", 2)] }))
  }) is not none

  expect broken_by_move("max", current => {
    current.counts.put(january, Count { status: :closed })
  }) is not none
}
