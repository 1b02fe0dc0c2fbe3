// Proves that what a storekeeper is sent doesn't depend on recipes or batches. Nothing calls this.
// Each proof changes a secret, and compares a call's reply or refusal before and after.
import calls { Edit, Seen }
import server/backend { Now, User }
import server/private_rows { Private }
import server/store
import ../share/weights { Weight }
import ./account
import ./counts { Sheet }
import ./decisions
import ./findings { Findings }
import ./overview
import ./patterns
import ./powders
import ./recipes
import ./reviews
import ./roles { Role }
import ./saved_count { Event, Month, Note }
import ./state { Recipe, State }
import ./weighing { Column, Confirmation, Pasted }

// Any recipes and batches at all.
pub type Secrets {
  recipes: store.Table<Text, Private<Recipe>>,
  findings: store.Table<Month, Private<Findings>>,
}

// ## Queries
// Each that reads the tables has a proof of its own, since one for them all was only sometimes
// found.

pub type Trial { db: State, user: User, now: Now, month: Month, other: Secrets }

fn Trial.hides_secrets<T, E>(self, ask: fn(State) -> T fails E) -> ProofOnly<Bool> {
  if @user.role >= Role.manager.rank() { return proof_only(true) }
  var changed = copy @db

  // allow(lost-edit): The copy is only compared.
  swap_in(edit changed, @other)
  agree(@db, changed, ask)
}

pub fn hidden_from_account(trial: Trial) -> ProofOnly<Bool> fails nothing {
  claim result

  trial.hides_secrets(db => account.me(trial.user, db))
}

pub fn hidden_from_sheet(trial: Trial) -> ProofOnly<Bool> fails nothing {
  claim result

  trial.hides_secrets(db => counts.sheet(trial.user, db, trial.month))
}

pub fn hidden_from_startable(trial: Trial) -> ProofOnly<Bool> fails nothing {
  claim result

  trial.hides_secrets(db => counts.startable(trial.user, db, trial.now))
}

pub fn hidden_from_counts(trial: Trial) -> ProofOnly<Bool> fails nothing {
  claim result

  trial.hides_secrets(db => overview.list(trial.user, db))
}

pub fn hidden_from_history(trial: Trial) -> ProofOnly<Bool> fails nothing {
  claim result

  trial.hides_secrets(db => overview.history(trial.user, db, trial.month))
}

pub fn hidden_from_powders(trial: Trial) -> ProofOnly<Bool> fails nothing {
  claim result

  trial.hides_secrets(db => powders.list(trial.user, db))
}

pub fn hidden_from_recipes(trial: Trial) -> ProofOnly<Bool> fails nothing {
  claim result

  trial.hides_secrets(db => recipes.list(trial.user, db))
}

pub fn hidden_from_review(trial: Trial) -> ProofOnly<Bool> fails nothing {
  claim result

  trial.hides_secrets(db => reviews.get(trial.user, db, trial.month))
}

pub fn hidden_from_destinations(trial: Trial) -> ProofOnly<Bool> fails nothing {
  claim result

  trial.hides_secrets(db => decisions.destinations(trial.user, db, trial.now, trial.month))
}

pub fn hidden_from_patterns(trial: Trial) -> ProofOnly<Bool> fails nothing {
  claim result

  trial.hides_secrets(db => patterns.recent(trial.user, db))
}

// ## Mutations
// Each that a storekeeper may make on a count has a proof of its own too.

fn Trial.ignores_secrets<T, E>(self, change: fn(edit State) -> T fails E) -> ProofOnly<Bool> {
  var changed = copy @db

  // allow(lost-edit): The copy is only compared.
  swap_in(edit changed, @other)
  agree_on_change(@db, changed, change)
}

pub fn hidden_from_starting(trial: Trial) -> ProofOnly<Bool> fails nothing {
  claim result

  trial.ignores_secrets((edit db) => counts.start(trial.user, edit db, trial.now, trial.month))
}

pub fn hidden_from_discarding(trial: Trial, seen: Seen<Sheet>) -> ProofOnly<Bool> fails nothing {
  claim result

  trial.ignores_secrets((edit db) => counts.discard(trial.user, edit db, seen))
}

pub fn hidden_from_entering(
  trial: Trial,
  serial: Int,
  powder_id: Text,
  column: Column,
  change: Edit<Weight?>,
) -> ProofOnly<Bool> fails nothing {
  claim result

  trial.ignores_secrets(
    (edit db) => weighing.enter(trial.user, edit db, trial.month, serial, powder_id, column, change)
  )
}

pub fn hidden_from_pasting(
  trial: Trial,
  seen: Seen<Sheet>,
  weights: List<Pasted>,
) -> ProofOnly<Bool> fails nothing {
  claim result

  trial.ignores_secrets((edit db) => weighing.paste(trial.user, edit db, seen, weights))
}

pub fn hidden_from_confirming(trial: Trial, seen: Seen<Confirmation>) -> ProofOnly<Bool>
    fails nothing {
  claim result

  trial.ignores_secrets((edit db) => weighing.confirm(trial.user, edit db, seen))
}

pub fn hidden_from_handing_in(trial: Trial, seen: Seen<Sheet>, note: Note) -> ProofOnly<Bool>
    fails nothing {
  claim result

  trial.ignores_secrets((edit db) => weighing.hand_in(trial.user, edit db, trial.now, seen, note))
}

// ## Batches and recipes in the history

// What a storekeeper can see of one count. `summary` is its row in the list of counts.
pub type CountView = sheet | history | summary

// Accepting a batch, setting a recipe aside or undoing either also adds to the count's history,
// which isn't a private row.
pub fn batch_events_change_no_view(
  edit db: State,
  user: User,
  shown: CountView,
  asked: Month,
  month: Month,
  position: Size,
  event: Event,
) -> ProofOnly<Bool> fails nothing {
  claim result

  if user.role >= Role.manager.rank() { return proof_only(true) }
  if event.step is not :accepted(_) | :undone(_) | :set_aside(_) | :put_back(_) {
    return proof_only(true)
  }

  var count = db.counts.get(month) else return proof_only(true)
  if position > count.history.size { return proof_only(true) }

  before = copy db
  count.history.insert(position, event)
  db.counts.put(month, count)
  match shown {
    :sheet => agree(before, db, it => counts.sheet(user, it, asked))
    :history => agree(before, db, it => overview.history(user, it, asked))
    :summary => agree(before, db, it => overview.summary(it, asked, counts.find(it, asked)))
  }
}

// ## Comparing two runs

fn swap_in(edit db: State, other: Secrets) {
  db.recipes = copy other.recipes
  db.findings = copy other.findings
}

type Outcome<T, E> = replied(T) | refused(E)

fn outcome<T, E>(call: fn() -> T fails E) -> Outcome<T, E> {
  :replied(call() catch refusal { return :refused(refusal) })
}

fn agree<T, E>(before: State, after: State, ask: fn(State) -> T fails E) -> ProofOnly<Bool> {
  (first, second) = (outcome(() => ask(before)), outcome(() => ask(after)))
  proof_only(identical(first, second))
}

// The saved counts have to agree too, or a mutation could copy a secret to where a query shows it.
fn agree_on_change<T, E>(
  before: State,
  after: State,
  change: fn(edit State) -> T fails E,
) -> ProofOnly<Bool> {
  var one = copy before, other = copy after

  // allow(lost-edit): The copies are only compared.
  (first, second) = (outcome(() => change(edit one)), outcome(() => change(edit other)))
  proof_only(
    identical(first, second)
      and identical(one.counts, other.counts)
      and one.counts_started == other.counts_started
  )
}
