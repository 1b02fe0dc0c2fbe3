// What the server saves, and the rules that it follows. Rows are held in memory, and each change is
// synced to a log on disk before the reply is sent.
import server/members
import server/private_rows { Private }
import server/saved_state
import server/store
import ../share/colors { Color }
import ../share/matching { Formula }
import ../share/weights { Weight }
import ./count_rules
import ./findings { Finding, Findings }
import ./roles { Role }
import ./saved_count { Count, Month }

// A form shows the message that follows each `where`.
pub type UserName = Text
  where not it.is_blank() and it.char_count() <= 100, "Enter a name of up to 100 characters."

pub type Name = Text
  where not it.is_blank() and it.char_count() <= 60, "Enter a name of up to 60 characters."

// `tolerance` is how far out the scale that weighs this powder may be.
pub data Powder { name: Name, tolerance: Weight }

// `changed_after` is the serial of the newest count that had been started when the recipe was
// added, or its formula last changed. It's none if that was before counts were numbered. It's kept
// here, and not on the count, where a storekeeper might notice it. `revision` goes up with
// each new name, color or formula, so it shows an edit that was changed back.
pub data Recipe {
  name: Name,
  color: Color,
  formula: Formula,
  changed_after: Int? = none,
  revision: Int = 0,
}

pub fn Recipe.has_changed_during(self, count: Count) -> Bool {
  @changed_after is some(serial) and serial >= count.serial
}

const owner_of_secrets = "managers"

// Wraps a row that only managers may read. access.stet unwraps it.
pub fn secret<T>(take row: T) -> Private<T> { Private(owner_of_secrets, row) }

// What's in such a row. Only claims can ask.
pub spec fn inside<T>(stored: Private<T>) -> T {
  stored.read(private_rows.read_as(stored.owner)) else never
}

pub type State {
  // By user id. Show these to others, and not email addresses.
  pub names: store.Table<Text, UserName> = store.Table(),
  pub powders: store.Table<Text, Powder> = store.Table(),           // by id
  pub recipes: store.Table<Text, Private<Recipe>> = store.Table(),  // by id
  pub counts: store.Table<Month, Count, store.InMemory, CountIndexes> = store.Table(),
  pub findings: store.Table<Month, Private<Findings>> = store.Table(),
  pub counts_started: Int = 0,  // The newest count's serial, even if that count was discarded.
}

pub State is store.Tables

pub data CountIndexes { stage: store.Index<Text> }

pub CountIndexes is store.Indexes<Month, Count> {
  fn add_keys(edit self, _month: Month, count: Count) {
    if count.status is not :closed { @stage.add("open") }
  }
}

fn State.open_rows(self) -> store.Iter<Month, Count, store.InMemory, store.ByIndex<Month>> {
  @counts.all_with_key(it => it.stage, "open")
}

// The rules allow only one, but a proof starts from any rows at all.
pub fn State.open_counts(self) -> List<Count> { @open_rows().values() }

pub fn State.open_month(self) -> Month? { @open_rows().keys().first() }

pub fn State.number_open(self) -> Int { @counts.count_by(it => it.stage, "open") }

pub spec fn State.saved_recipe(self, id: Str) -> Recipe? {
  if @recipes.row(id) is some(stored) { inside(stored) } else { none }
}

pub spec fn State.saved_findings(self, month: Month) -> Findings {
  if @findings.row(month) is some(stored) { inside(stored) } else { Findings {} }
}

pub const database = saved_state.Database<State>.new()

// Users sign in with an email address that they've shown is theirs. Their session is in a cookie.
pub const store_options: saved_state.Options = saved_state.Options {
  members: members.Options {
    token_transport: :cookie,
    names: :confirmed_emails,
    // So that an admin who leaves can be removed by another. Any admin can then demote or disable
    // the rest.
    top_role: Role.admin.rank(),
  },
}

pub State is saved_state.Stored {
  keeps_members = true
  keeps_jobs = true
  staff_role = Role.manager.rank()  // The lowest rank for an export that takes `Staff`.

  // This runs after every change, whichever mutation, job or sign-up made it. If a rule is broken,
  // nothing is saved. To add a rule, copy one of these, and test it in state.tests.
  fn rules(before: State, after: State, edit tx: saved_state.Tx) {
    // A new table won't compile until it's listed here. count_rules.stet covers the last three.
    State { names, powders, recipes, counts: _, findings: _, counts_started: _ } = after
    is_manager = tx.role >= Role.manager.rank()

    // Most rules compare a month's rows with what they were. To those, a move looks like one count
    // going and another coming, so they let it through. Nothing else can come with it.
    is_move = count_rules.only_moves_a_count(before, after, tx.user_id)

    only_own_name = names.all_changes(before.names, (member_id, _, _) => member_id == tx.user_id)
    tx.guard_rule("only a manager can set someone else's name", only_own_name or is_manager)

    same_catalog = powders.all_changes(before.powders, (_, _, _) => false)
      and recipes.all_changes(before.recipes, (_, _, _) => false)
    kept_catalog =
      tx.keeps_rule("only a manager changes powders and recipes", is_manager or same_catalog)
    proved require kept_catalog

    kept_one_open = tx.keeps_rule(
      "only one count is open at a time",
      is_move or count_rules.leaves_one_open(before, after),
    )
    proved require kept_one_open

    kept_closed =
      tx.keeps_rule("a closed count never changes", count_rules.keeps_closed_counts(before, after))
    proved require kept_closed

    kept_weights = tx.keeps_rule(
      "a manager never changes a weight",
      not is_manager or is_move or count_rules.keeps_weights(before, after),
    )
    proved require kept_weights

    kept_to_weigh_again = tx.keeps_rule(
      "a manager never confirms a weight",
      not is_manager or is_move or count_rules.only_asks_by_returning(before, after),
    )
    proved require kept_to_weigh_again

    kept_waiting = tx.keeps_rule(
      "a count isn't handed in with a powder still to weigh again",
      is_move or count_rules.hands_in_nothing_to_weigh_again(before, after),
    )
    proved require kept_waiting

    kept_powders = tx.keeps_rule(
      "a powder with a weight on the open count isn't removed",
      count_rules.keeps_weighed_powders(before, after),
    )
    proved require kept_powders

    kept_names = tx.keeps_rule(
      "nobody hands in a count in someone else's name",
      is_move or count_rules.signs_hand_ins(before, after, tx.user_id),
    )
    proved require kept_names

    kept_lines = tx.keeps_rule(
      "a count is handed in with the weights that were entered for every powder",
      is_move or count_rules.hands_in_entries(before, after),
    )
    proved require kept_lines

    kept_hand_ins = tx.keeps_rule(
      "what was handed in stays until it's returned",
      is_move or count_rules.keeps_hand_ins(before, after),
    )
    proved require kept_hand_ins

    kept_handed_in = tx.keeps_rule(
      "a powder that has been handed in can't leave that count",
      count_rules.keeps_handed_in_powders(before, after),
    )
    proved require kept_handed_in

    kept_history = tx.keeps_rule(
      "a count's history is only added to",
      is_move or count_rules.keeps_history(before, after),
    )
    proved require kept_history

    kept_turns = tx.keeps_rule(
      "every decision adds to its count's history",
      is_move or count_rules.records_decisions(before, after),
    )
    proved require kept_turns

    kept_decisions = tx.keeps_rule(
      "only a manager decides on a count",
      is_manager or count_rules.decides_nothing(before, after),
    )
    proved require kept_decisions

    kept_impartial = tx.keeps_rule(
      "nobody settles a count that they handed in",
      is_move or count_rules.is_impartial(before, after, tx.user_id),
    )
    proved require kept_impartial

    kept_recipes = tx.keeps_rule(
      "what's accepted is whole batches of a saved recipe",
      is_move or accepts_whole_batches(before, after),
    )
    proved require kept_recipes

    kept_aside = tx.keeps_rule(
      "a recipe that's set aside has no accepted batch",
      is_move or accepts_nothing_set_aside(before, after),
    )
    proved require kept_aside

    kept_stages = tx.keeps_rule(
      "a count only moves on to its next stage",
      count_rules.follows_stages(before, after),
    )
    proved require kept_stages

    kept_tolerances = tx.keeps_rule(
      "a change of tolerance is in the open count's history",
      count_rules.records_tolerances(before, after, tx.user_id),
    )
    proved require kept_tolerances

    kept_renames = tx.keeps_rule(
      "a powder's new name is in the open count's history",
      count_rules.records_renames(before, after, tx.user_id),
    )
    proved require kept_renames

    kept_serials = tx.keeps_rule(
      "each count has its own serial",
      after.counts_started >= before.counts_started
        and (is_move or count_rules.numbers_counts(before, after)),
    )
    proved require kept_serials

    kept_recipe_changes = tx.keeps_rule(
      "a recipe says when its formula last changed",
      dates_recipe_changes(before, after),
    )
    proved require kept_recipe_changes
  }

  // A release also tests this on all of the rows that it starts with, against an empty `before`.
  fn invariants(before: State, after: State, edit checks: saved_state.Checks) {
    once = count_rules.explains_nothing_twice(before, after, private_rows.read_as(owner_of_secrets))
    kept_once = checks.keeps_rule("no missing powder is explained twice", once)
    proved require kept_once
  }
}

// A batch that was accepted earlier may stay though its recipe has changed or gone. The last line
// stops a second copy of it from being added.
fn accepts_whole_batches(before: State, after: State) -> Bool {
  after.findings.all_changes(before.findings, (month, was, now) => {
    earlier = (opened(was) else Findings {}).accepted
    later = (opened(now) else Findings {}).accepted
    later.all(finding => earlier.has(finding) or follows_recipe(before, month, finding))
      and later[min(earlier.size, later.size)..].all(
        finding => follows_recipe(before, month, finding)
      )
  })
}

fn follows_recipe(db: State, month: Month, finding: Finding) -> Bool {
  recipe = opened(db.recipes.get(finding.recipe_id)) else return false
  count = db.counts.get(month) else return false
  finding.name == recipe.name
    and count_rules.is_whole_batches(finding, recipe.formula)
    and finding.is_recipe_changed
      == (recipe.changed_after is some(serial) and serial >= count.serial)
}

// A proof starts from any rows at all, so this lets through a clash that was already saved.
fn accepts_nothing_set_aside(before: State, after: State) -> Bool {
  after.findings.all_changes(before.findings, (_, was, now) => {
    (earlier, later) = (opened(was) else Findings {}, opened(now) else Findings {})
    later.accepted.all(
      batch => not clashes(later, batch.recipe_id) or clashes(earlier, batch.recipe_id)
    )
  })
}

fn clashes(found: Findings, recipe_id: Str) -> Bool {
  found.set_aside.any(aside => aside.recipe_id == recipe_id)
    and found.accepted.any(batch => batch.recipe_id == recipe_id)
}

fn dates_recipe_changes(before: State, after: State) -> Bool {
  after.recipes.all_changes(before.recipes, (_, was, now) => {
    later = opened(now) else return true
    if opened(was) is some(earlier) and earlier.formula == later.formula {
      later.changed_after == earlier.changed_after
    } else {
      later.changed_after == some(after.counts_started)
    }
  })
}

// main.stet claims that only the rules can call this.
fn opened<T: Copy + Owned>(row: Private<T>?) -> T? {
  stored = try row
  stored.read(private_rows.read_as(stored.owner))
}
