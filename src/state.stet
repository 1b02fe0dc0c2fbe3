// What the server saves, and the rules that it follows. Rows are held in memory, and each change is
// synced to a log on disk before the reply is sent.
import server/members
import server/private_rows { Private, Reader }
import server/saved_state
import server/store
import ../share/colors { Color }
import ../share/matching { Formula }
import ../share/weights { Weight }
import ./count_rules
import ./findings { Findings }
import ./roles { Role }
import ./saved_count { Count, Month }

// A form shows the message that follows each `where`.
pub type UserName = Text
  where not it.is_blank() and it.char_count() <= 100, "Enter a name of up to 100 characters."

pub type Name = Text
  where not it.is_blank() and it.char_count() <= 60, "Enter a name of up to 60 characters."

// `tolerance` is how far out the scale that weighs this powder may be.
pub data Powder { name: Name, tolerance: Weight }

pub data Recipe { name: Name, color: Color, formula: Formula }

const owner_of_secrets = "managers"

// Wraps a row that only managers may read. access.stet unwraps it.
pub fn secret<T>(take row: T) -> Private<T> { Private(owner_of_secrets, row) }

pub type State {
  // By user id. Show these to others, and not email addresses.
  pub names: store.Table<Text, UserName> = store.Table(),
  pub powders: store.Table<Text, Powder> = store.Table(),           // by id
  pub recipes: store.Table<Text, Private<Recipe>> = store.Table(),  // by id
  pub counts: store.Table<Month, Count, store.InMemory, CountIndexes> = store.Table(),
  pub findings: store.Table<Month, Private<Findings>> = store.Table(),
}

pub State is store.Tables

pub data CountIndexes { stage: store.Index<Text> }

pub CountIndexes is store.Indexes<Month, Count> {
  fn add_keys(edit self, _month: Month, count: Count) {
    if count.status is not :closed { @stage.add("open") }
  }
}

pub fn State.open_counts(self) -> Int { @counts.count_by(it => it.stage, "open") }

pub const database = saved_state.Database<State>.new()

// Users sign in with an email address that they've shown is theirs. Their session is in a cookie.
pub const store_options: saved_state.Options = saved_state.Options {
  members: members.Options {
    token_transport: :cookie,
    names: :confirmed_emails,
    // So that an admin who leaves can be removed by another. Any admin can then demote or disable
    // the rest, so say that in your README.
    top_role: Role.admin.rank(),
  },
}

pub State is saved_state.Stored {
  keeps_members = true
  keeps_jobs = true
  staff_role = Role.manager.rank()  // The lowest rank for an export that takes `Staff`.

  // This runs after every change, whichever mutation, job or sign-up made it. If a rule is broken,
  // nothing is saved. To add a rule, copy one of these, and test it in state.tests.
  fn rules(before: State, after: State, edit tx: saved_state.Tx) {
    // A new table won't compile until it's listed here. Give it a rule, or write `name: _`.
    State { names, powders, recipes, counts, findings: _ } = after

    only_own_name = names.all_changes(before.names, (member_id, _, _) => member_id == tx.user_id)
    tx.guard_rule(
      "only a manager can set someone else's name",
      only_own_name or tx.role >= Role.manager.rank(),
    )

    is_manager = tx.role >= Role.manager.rank()
    same_catalog = powders.all_changes(before.powders, (_, _, _) => false)
      and recipes.all_changes(before.recipes, (_, _, _) => false)
    kept_catalog =
      tx.keeps_rule("only a manager changes powders and recipes", is_manager or same_catalog)
    proved require kept_catalog

    one_open = counts.all_new_values(
      before.counts,
      count => count.status is :closed,
      is_closed => is_closed or after.open_counts() <= 1,
    )
    kept_one_open = tx.keeps_rule("only one count is open at a time", one_open)
    proved require kept_one_open

    same_weights =
      counts.all_changes(before.counts, (_, was, now) => count_rules.keeps_weights(was, now))
    kept_weights = tx.keeps_rule("a manager never changes a weight", not is_manager or same_weights)
    proved require kept_weights

    same_hand_in =
      counts.all_changes(before.counts, (_, was, now) => count_rules.keeps_hand_in(was, now))
    kept_hand_in = tx.keeps_rule("what was handed in stays until it's returned", same_hand_in)
    proved require kept_hand_in

    same_past =
      counts.all_changes(before.counts, (_, was, now) => count_rules.keeps_history(was, now))
    kept_past = tx.keeps_rule("a count's history is only added to", same_past)
    proved require kept_past

    same_closed = counts.all_old_rows(before.counts, count => count.status is not :closed)
      and after.findings.all_changes(
        before.findings,
        (month, _, _) => before.counts.get(month)?.status != :closed,
      )
    kept_closed = tx.keeps_rule("a closed count never changes", same_closed)
    proved require kept_closed

    no_decision = counts.all_changes(
      before.counts,
      (_, was, now) => not count_rules.is_decision(was, now),
    ) and after.findings.all_changes(before.findings, (_, _, _) => false)
    kept_decisions = tx.keeps_rule("only a manager decides on a count", is_manager or no_decision)
    proved require kept_decisions

    impartial = counts.all_changes(before.counts, (_, was, now) => {
      now?.status != :closed or count_rules.awaits_decision_by(was, tx.user_id)
    })
      and after.findings.all_changes(before.findings, (month, _, _) => {
        counts.get(month)?.status == :returned
          or count_rules.awaits_decision_by(before.counts.get(month), tx.user_id)
      })

    kept_impartial = tx.keeps_rule("nobody settles a count that they handed in", impartial)
    proved require kept_impartial
  }

  // A release also tests this on all of the rows that it starts with, against an empty `before`.
  fn invariants(before: State, after: State, edit checks: saved_state.Checks) {
    reader = private_rows.read_as(owner_of_secrets)
    once = after.findings.all_changes(
      before.findings,
      (month, _, _) => still_explains_once(before, after, reader, month),
    )
      and after.counts.all_changes(
        before.counts,
        (month, _, _) => still_explains_once(before, after, reader, month),
      )
    kept_once = checks.keeps_rule("no missing powder is explained twice", once)
    proved require kept_once
  }
}

fn still_explains_once(before: State, after: State, reader: Reader, month: Month) -> Bool {
  after.explains_once(reader, month) or not before.explains_once(reader, month)
}

// A count whose weights can still change has nothing to explain.
fn State.explains_once(self, reader: Reader, month: Month) -> Bool {
  stored = @findings.get(month) else return true
  accepted = (stored.read(reader) else return false).accepted
  if @counts.get(month) is some(count) and not count.status.is_with_storekeepers() {
    findings.explains_once(count.lines, accepted)
  } else {
    accepted.is_empty()
  }
}
