import calls { Edit, Seen }
import test_tabs
import server/access_test { Customer }
import server/scenarios { Call, TestClient, anonymous, becomes_true, served_routes, wait }
import server/two_worlds
import ./account { signed_in }
import ./helpers { Works, february, january, march, works_in_review }
import ./main { play }
import ./page_helpers { march_address }
import ./people { invited }
import ./saved_count { Month }
import ./decisions
import ./reviews
import ./counts
import ./overview
import ./weighing
import ./recipes
import ./powders
import ./patterns
import ./sample

// This fails if a storekeeper, a visitor or someone who has left can use what's only for managers.
// It finds each export by itself. Storekeepers all work on the same counts, so those are shared.
test "each route is only for those who may use it" with scenarios {
  set_time_limit(5m)
  access_test.run(play, set_up_users, [
    :shared("/_calls/reset/*"),
    :shared("/_calls/powders/list"),
    :shared("/_calls/counts/*"),
    :shared("/_calls/overview/*"),
    :shared("/_calls/weighing/*"),
  ])
}

// The test above lets a `:shared` route send anything. These play a scene twice, changing only a
// secret, and fail if any route then sends an outsider something different.
test "only a manager can tell what someone's email address is" with scenarios {
  set_time_limit(5m)
  two_worlds.run(play, worlds => {
    (admin, works) = (signed_in("admin"), works_in_review())
    _ = worlds.secretly_either(
      owner: admin,
      outsiders: [copy works.sam, anonymous()],
      () => admin.post_call(Server.people.invite("Ann", "ann@example.com", :storekeeper)),
      () => admin.post_call(Server.people.invite("Ann", "amy@example.com", :storekeeper)),
    )
    pry(works)
  })
}

test "a storekeeper can't tell what the recipes are, or that a batch was accepted" with scenarios {
  set_time_limit(5m)
  two_worlds.run(play, worlds => {
    works = works_in_review()
    _ = worlds.secretly(owner: works.mia, outsiders: [copy works.sam, anonymous()], () => {
      works.add_recipe("Slip", [("Clay", 6)])
      works.edit_recipe("Blue", details => { details.ingredients[2].weight = 0.1 })
      works.mia.post_call(works.accepting("Slip", 1))
    })

    pry(works)
    works.close()
    pry(works)
  })
}

test "a storekeeper can't tell that a batch was taken back, or that a returned count had one"
    with scenarios {
  set_time_limit(5m)
  two_worlds.run(play, worlds => {
    works = works_in_review()
    _ = worlds.secretly(owner: works.mia, outsiders: [copy works.sam, anonymous()], () => {
      works.mia.send(works.accepting("Celadon", 2))
      works.mia.send(works.accepting("Blue", 1))
      works.mia.post_call(works.taking_back(1))
    })

    // Prying into a returned count hands it in again. The scene ends on a returned one, so that
    // two_worlds makes its own calls there too.
    pry(works)
    works.send_back()
    pry(works)
    expect works.sheet(march).status is :in_review
    pry(works)
    works.send_back(["Clay", "Silica"])
  })
}

test "a storekeeper can't tell that a combination was accepted, or a recipe set aside or put back"
    with scenarios {
  set_time_limit(5m)
  two_worlds.run(play, worlds => {
    works = works_in_review()
    _ = worlds.secretly(owner: works.mia, outsiders: [copy works.sam, anonymous()], () => {
      for name in ["Blue", "Clear"] { works.mia.send(works.setting_aside(name)) }
      works.mia.send(works.putting_back("Blue"))
      works.mia.post_call(works.accepting_combination())
    })

    pry(works)
    works.close()
    pry(works)
  })
}

test "a storekeeper can't tell that a moved count has a batch" with scenarios {
  set_time_limit(5m)
  two_worlds.run(play, worlds => {
    works = works_in_review()
    _ = worlds.secretly(owner: works.mia, outsiders: [copy works.sam, anonymous()], () => {
      works.mia.post_call(works.accepting("Celadon", 2))
    })

    works.move(march, february)
    _ = works.sam.send(Server.counts.sheet(february))
    _ = works.sam.send(Server.overview.history(february))
    works.move(february, march)
    pry(works)
  })
}

test "a storekeeper's open page is sent nothing when a batch is accepted or a recipe is saved"
    with scenarios, test_tabs {
  play(() => {
    works = works_in_review()
    sam = works.sam.open_tab(each(march_address, "/"))
    wait(3s)
    received = sam.received_text()
    works.mia.send(works.setting_aside("Blue"))
    works.mia.send(works.putting_back("Blue"))
    works.mia.send(works.accepting("Celadon", 1))
    works.mia.send(works.accepting_combination())
    works.add_recipe("Slip", [("Clay", 6)])
    works.edit_recipe("Blue", details => { details.ingredients[2].weight = 0.1 })
    wait(8s)
    expect sam.received_text() == received

    works.close()
    expect becomes_true(15s, () => sam.is_visible("Closed"))
  })
}

// two_worlds only makes its own calls when a scene ends, and can't make up every write.
fn pry(works: Works) {
  for outsider in [anonymous(), copy works.sam] {
    for call in prying_calls(works, outsider) { _ = call.send() }
  }
}

fn prying_calls(works: Works, outsider: TestClient) -> List<Call> {
  (sheet, blue, clay) = (works.sheet(march), works.recipe("Blue"), works.powder("Clay"))
  (turn, row) = (Seen.of(reviews.Turn { month: march, serial: 1, number: 2 }), sheet.rows[0])
  glaze = findings.Glaze {
    recipe_id: blue.id,
    name: "Blue",
    color: :cobalt,
    formula: Map(),
    is_recipe_changed: false,
  }

  parts: List<reviews.Part> = [reviews.Part { glaze, revision: 0, batches: 1 }]
  [
    outsider.new_call(Server.account.me()),
    outsider.new_call(Server.counts.sheet(march)),
    outsider.new_call(Server.counts.startable()),
    outsider.new_call(Server.counts.start(march)),
    outsider.new_call(Server.counts.discard(Seen.of(sheet))),
    outsider.new_call(Server.decisions.accept(turn, Seen.of(glaze), 1)),
    outsider.new_call(Server.decisions.accept_combination(turn, Seen.of(parts))),
    outsider.new_call(Server.decisions.undo(turn, "")),
    outsider.new_call(Server.decisions.set_aside(turn, Seen.of(glaze))),
    outsider.new_call(Server.decisions.put_back(turn, "")),
    outsider.new_call(Server.decisions.send_back(turn, "Again.")),
    outsider.new_call(Server.decisions.close(turn, "")),
    outsider.new_call(Server.decisions.destinations(march)),
    outsider.new_call(Server.decisions.move(turn, february)),
    outsider.new_call(Server.overview.list()),
    outsider.new_call(Server.overview.history(march)),
    outsider.new_call(Server.patterns.recent()),
    outsider.new_call(Server.powders.list()),
    outsider.new_call(Server.powders.add(clay.details)),
    outsider.new_call(Server.powders.update(clay.id, Edit.of(clay.details, clay.details))),
    outsider.new_call(Server.powders.remove(Seen.of(clay))),
    outsider.new_call(Server.recipes.list()),
    outsider.new_call(Server.recipes.add(recipes.Details { ..blue.details, name: "Slip" })),
    outsider.new_call(Server.recipes.update(blue.id, Edit.of(blue.details, blue.details))),
    outsider.new_call(Server.recipes.remove(Seen.of(blue))),
    outsider.new_call(Server.reviews.get(march)),
    outsider.new_call(Server.sample.load()),
    outsider.new_call(
      Server.weighing.enter(march, sheet.serial, row.powder_id, :book, Edit.of(row.book, row.book))
    ),
    outsider.new_call(Server.weighing.paste(Seen.of(sheet), [])),
    outsider.new_call(works.confirming("Clay")),
    outsider.new_call(Server.weighing.hand_in(Seen.of(sheet), "")),
  ]
}

// None of these takes a month, so two_worlds can try them by itself.
const account_routes: [Str] = [
  "account/sign_in", "account/change_password", "reset/send_link", "reset/set_password",
  "people/list", "people/invite", "people/withdraw", "people/set_role", "people/set_disabled",
  "session", "sign_out", "live",
]

// If this fails, add a call of the new export to `prying_calls`.
test "the outsiders pry with every export" with scenarios {
  play(() => {
    works = works_in_review()
    covered = prying_calls(works, works.sam).map(call => call.path)
      + account_routes.map(route => "/_calls/{route}")
    exports = served_routes().map(((_, path)) => path).filter(path => path.starts_with("/_calls/"))
    expect exports.sorted() == covered.sorted()
  })
}

// List what a lower role may use after `except`, so that a route that's added later is refused too.
const only_for_admins = """
  /_calls/people/* except /_calls/people/list /_calls/people/invite /_calls/people/withdraw
  /_calls/people/set_disabled
  """

// This is called for each of two users, on one server. If the test can't make an export work, it
// prints a line to add here, and a release waits for that.
fn set_up_users(name: Str) -> Customer {
  (user, signed_out, admin) = (invited(name).0, invited("old-{name}").0, signed_in("admin"))
  expect signed_out.post("/_calls/sign_out", "").status() == 204
  ((manager, _), (leaver, leaver_id)) =
    (invited("manager-{name}", :manager), invited("left-{name}", :manager))
  works = Works { mia: copy manager, sam: copy user, sam_id: "" }
  go_through_a_count(works, name, if name == access_test.names[0] { january } else { march })
  Customer {
    people: [user],
    staff: [copy admin, copy manager],
    staff_only: [
      "/_calls/people/*",
      "/_calls/powders/* except /_calls/powders/list",
      "/_calls/recipes/*",
      "/_calls/patterns/*",
      "/_calls/sample/*",
      "/_calls/reviews/*",
      "/_calls/decisions/*",
    ],
    refused: [(signed_out, "/_calls/account/me"), (manager, only_for_admins)],
    leavers: [(leaver, admin.new_call(Server.people.set_disabled(leaver_id, true)))],
  }
}

// Sends one request that works to each route that the test can't reach by itself.
fn go_through_a_count(works: Works, name: Str, month: Month) {
  (frit, stain) = ("{name} frit", "{name} stain")
  for powder in [copy frit, copy stain] { works.add_powder(powder, 0.5) }
  works.add_recipe(name, [(frit, 4), (stain, 4)])
  works.start(month)
  for row in works.sheet(month).rows {
    works.enter(month, row.name, :book, 20)
    works.enter(month, row.name, :counted, 10)
  }

  works.hand_in(month)
  works.send_back([frit], month)
  works.sam.send(works.confirming(frit, month))
  works.hand_in(month)
  works.mia.send(works.setting_aside(name, month))
  works.mia.send(works.putting_back(name, month))
  works.mia.send(works.accepting(name, 1, month))
  works.add_recipe(frit, [(frit, 6)])
  works.add_recipe(stain, [(stain, 6)])
  works.mia.send(works.accepting_combination(month))
  works.mia.send(works.taking_back(0, month))
  works.move(month, february)
  works.move(february, month)
  works.close(month)

  // The test needs both of its counts to have the same number of rows.
  works.remove_recipes_and_powders()
}
