// What the server saves, and the rules that it follows. Rows are held in memory, and each change is
// synced to a log on disk before the reply is sent.
import server/members
import server/private_rows { Private }
import server/saved_state
import server/store
import ../share/colors { Color }
import ../share/matching { Formula }
import ../share/weights { Weight }
import ./catalog_rules
import ./count_rules
import ./finding_rules
import ./findings { Findings }
import ./role_rules
import ./roles { Role }
import ./saved_count { Count, Month }

// A form shows the message that follows each `where`.
pub type UserName = Text
  where not it.is_blank() and it.char_count() <= 100, "Enter a name of up to 100 characters."

pub type Name = Text
  where not it.is_blank() and it.char_count() <= 60, "Enter a name of up to 60 characters."

// `tolerance` is how far out the scale that weighs this powder may be.
pub data Powder { name: Name, tolerance: Weight }

// `changed_after` is the serial of the newest count that had been started when the recipe was
// added, or its formula last changed. It's none if that was before counts were numbered. It's kept
// here, and not on the count, where a storekeeper might notice it. `revision` goes up with
// each new name, color or formula, so it shows an edit that was changed back.
pub data Recipe {
  name: Name,
  color: Color,
  formula: Formula,
  changed_after: Int? = none,
  revision: Int = 0,
}

pub fn Recipe.has_changed_during(self, count: Count) -> Bool {
  @changed_after is some(serial) and serial >= count.serial
}

const owner_of_secrets = "managers"

// Wraps a row that only managers may read. access.stet unwraps it.
pub fn secret<T>(take row: T) -> Private<T> { Private(owner_of_secrets, row) }

// What's in such a row. Only claims can ask.
pub spec fn inside<T>(stored: Private<T>) -> T {
  stored.read(private_rows.read_as(stored.owner)) else never
}

pub type State {
  // By user id. Show these to others, and not email addresses.
  pub names: store.Table<Text, UserName> = store.Table(),
  pub powders: store.Table<Text, Powder> = store.Table(),           // by id
  pub recipes: store.Table<Text, Private<Recipe>> = store.Table(),  // by id
  pub counts: store.Table<Month, Count, store.InMemory, CountIndexes> = store.Table(),
  pub findings: store.Table<Month, Private<Findings>> = store.Table(),
  pub counts_started: Int = 0,  // The newest count's serial, even if that count was discarded.
}

pub State is store.Tables

pub data CountIndexes { stage: store.Index<Text> }

pub CountIndexes is store.Indexes<Month, Count> {
  fn add_keys(edit self, _month: Month, count: Count) {
    if count.status is not :closed { @stage.add("open") }
  }
}

fn State.open_rows(self) -> store.Iter<Month, Count, store.InMemory, store.ByIndex<Month>> {
  @counts.all_with_key(it => it.stage, "open")
}

// The rules allow only one, but a proof starts from any rows at all.
pub fn State.open_counts(self) -> List<Count> { @open_rows().values() }

pub fn State.open_month(self) -> Month? { @open_rows().keys().first() }

pub fn State.number_open(self) -> Int { @counts.count_by(it => it.stage, "open") }

pub spec fn State.saved_recipe(self, id: Str) -> Recipe? {
  if @recipes.row(id) is some(stored) { inside(stored) } else { none }
}

pub spec fn State.saved_findings(self, month: Month) -> Findings {
  if @findings.row(month) is some(stored) { inside(stored) } else { Findings {} }
}

pub const database = saved_state.Database<State>.new()

// Users sign in with an email address that they've shown is theirs. Their session is in a cookie.
pub const store_options: saved_state.Options = saved_state.Options {
  members: members.Options {
    token_transport: :cookie,
    names: :confirmed_emails,
    // So that an admin who leaves can be removed by another. Any admin can then demote or disable
    // the rest.
    top_role: Role.admin.rank(),
  },
}

pub State is saved_state.Stored {
  keeps_members = true
  keeps_jobs = true
  staff_role = Role.manager.rank()  // The lowest rank for an export that takes `Staff`.

  // This runs after every change, whichever mutation, job or sign-up made it. If a rule is broken,
  // nothing is saved. To add a rule, copy one of these, and test it in state.tests. In the checks
  // that these call, `was` is none for a new row, and `now` is none for one that has gone.
  fn rules(before: State, after: State, edit tx: saved_state.Tx) {
    // A new table won't compile until it's listed here, so that it doesn't go without rules.
    State { names: _, powders: _, recipes: _, counts: _, findings: _, counts_started: _ } = after

    // Most rules compare a month's rows with what they were. To those, a move looks like one count
    // going and another coming, so they let it through. Nothing else can come with it.
    is_move = count_rules.only_moves_a_count(before, after, tx.user_id)

    // ## What's on record

    closed_is_final =
      tx.keeps_rule("a closed count never changes", count_rules.keeps_closed_counts(before, after))
    proved require closed_is_final

    lines_stay_in_review = tx.keeps_rule(
      "what was handed in stays until it's returned",
      is_move or count_rules.keeps_lines_in_review(before, after),
    )
    proved require lines_stay_in_review

    history_only_grows = tx.keeps_rule(
      "a count's history is only added to",
      is_move or count_rules.keeps_history(before, after),
    )
    proved require history_only_grows

    decisions_are_recorded = tx.keeps_rule(
      "every decision adds to its count's history",
      is_move or count_rules.records_decisions(before, after),
    )
    proved require decisions_are_recorded

    // ## Handing in

    none_left_to_weigh_again = tx.keeps_rule(
      "a count isn't handed in with a powder still to weigh again",
      is_move or count_rules.hands_in_nothing_to_weigh_again(before, after),
    )
    proved require none_left_to_weigh_again

    hand_in_is_signed = tx.keeps_rule(
      "nobody hands in a count in someone else's name",
      is_move or count_rules.signs_hand_ins(before, after, tx.user_id),
    )
    proved require hand_in_is_signed

    hand_in_is_as_entered = tx.keeps_rule(
      "a count is handed in with the weights that were entered for every powder",
      is_move or count_rules.hands_in_entries(before, after),
    )
    proved require hand_in_is_as_entered

    // ## Stages and serials

    one_is_open = tx.keeps_rule(
      "only one count is open at a time",
      is_move or count_rules.leaves_one_open(before, after),
    )
    proved require one_is_open

    stages_are_in_order = tx.keeps_rule(
      "a count only moves on to its next stage",
      count_rules.follows_stages(before, after),
    )
    proved require stages_are_in_order

    serials_are_unique = tx.keeps_rule(
      "each count has its own serial",
      after.counts_started >= before.counts_started
        and (is_move or count_rules.numbers_counts(before, after)),
    )
    proved require serials_are_unique

    // ## Powders and recipes

    weighed_powders_stay = tx.keeps_rule(
      "a powder with a weight on the open count isn't removed",
      catalog_rules.keeps_weighed_powders(before, after),
    )
    proved require weighed_powders_stay

    handed_in_powders_stay = tx.keeps_rule(
      "a powder that has been handed in can't leave that count",
      catalog_rules.keeps_handed_in_powders(before, after),
    )
    proved require handed_in_powders_stay

    renames_are_recorded = tx.keeps_rule(
      "a powder's new name is in the open count's history",
      catalog_rules.records_renames(before, after, tx.user_id),
    )
    proved require renames_are_recorded

    tolerances_are_recorded = tx.keeps_rule(
      "a change of tolerance is in the open count's history",
      catalog_rules.records_tolerances(before, after, tx.user_id),
    )
    proved require tolerances_are_recorded

    recipe_changes_are_dated = tx.keeps_rule(
      "a recipe says when its formula last changed",
      catalog_rules.dates_recipe_changes(before, after),
    )
    proved require recipe_changes_are_dated

    // ## Findings, which have one more rule in `invariants`

    batches_follow_recipes = tx.keeps_rule(
      "what's accepted is whole batches of a saved recipe",
      is_move or finding_rules.accepts_whole_batches(before, after),
    )
    proved require batches_follow_recipes

    none_aside_is_accepted = tx.keeps_rule(
      "a recipe that's set aside has no accepted batch",
      is_move or finding_rules.accepts_nothing_set_aside(before, after),
    )
    proved require none_aside_is_accepted

    // ## Who may change what

    is_manager = tx.role >= Role.manager.rank()
    tx.guard_rule(
      "only a manager can set someone else's name",
      is_manager or role_rules.sets_only_own_name(before, after, tx.user_id),
    )

    only_managers_edit_catalog = tx.keeps_rule(
      "only a manager changes powders and recipes",
      is_manager or role_rules.keeps_catalog(before, after),
    )
    proved require only_managers_edit_catalog

    managers_never_weigh = tx.keeps_rule(
      "a manager never changes a weight",
      not is_manager or is_move or role_rules.keeps_weights(before, after),
    )
    proved require managers_never_weigh

    managers_never_confirm = tx.keeps_rule(
      "a manager never confirms a weight",
      not is_manager or is_move or role_rules.confirms_nothing(before, after),
    )
    proved require managers_never_confirm

    only_managers_decide = tx.keeps_rule(
      "only a manager decides on a count",
      is_manager or role_rules.decides_nothing(before, after),
    )
    proved require only_managers_decide

    settling_is_impartial = tx.keeps_rule(
      "nobody settles a count that they handed in",
      is_move or role_rules.is_impartial(before, after, tx.user_id),
    )
    proved require settling_is_impartial
  }

  // A release also tests this on all of the rows that it starts with, against an empty `before`.
  fn invariants(before: State, after: State, edit checks: saved_state.Checks) {
    nothing_is_explained_twice = checks.keeps_rule(
      "no missing powder is explained twice",
      finding_rules.explains_nothing_twice(before, after, private_rows.read_as(owner_of_secrets)),
    )
    proved require nothing_is_explained_twice
  }
}

// main.stet claims that only the rules can call this.
pub fn opened<T: Copy + Owned>(row: Private<T>?) -> T? {
  stored = try row
  stored.read(private_rows.read_as(stored.owner))
}
