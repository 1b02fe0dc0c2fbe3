// Changing a tolerance while a count is open.
import calls { Edit }
import tasks
import test_tabs { css }
import server/scenarios
import ./account { signed_in }
import ./helpers { february, history_of, march, open_works, works_in_review }
import ./main { play }
import ./overview
import ./page_helpers { march_address }
import ./powders

with scenarios

test "a tolerance that was loosened for a count shows in its history and in the summary"
    with test_tabs {
  play(() => {
    works = open_works()
    works.weigh_everything(march)
    works.enter(march, "Silica", :counted, 1140)
    for row in works.sheet(march).rows[..3] { works.enter(march, row.name, :counted, row.book) }
    works.hand_in(march)
    works.mia.send(works.returning(reason: "Weigh it again."))
    works.set_tolerance("Silica", 500)
    expect works.sam.open_tab(march_address)
      .is_visible("mia returned this count: “Weigh it again.”")

    works.hand_in(march)
    works.close()
    works.set_tolerance("Silica", 0.5)
    for reader in [copy works.mia, copy works.sam] {
      expect reader.open_tab(march_address).texts(css(".history p")) == [
        "sam started the count",
        "sam handed it in",
        "mia returned it",
        "mia changed Silica's tolerance from 0.5 kg to 500 kg",
        "sam handed it in",
        "mia closed it",
      ]
    }

    summary = works.mia.open_tab("/")
    expect summary.count(css(".lost li")) == 0
      and summary.is_visible("60 kg was lost within the tolerance.")
  })
}

test "in a review, a new name or tolerance adds a line and changes nothing else" {
  play(() => {
    works = works_in_review()
    (review, accepting) = (works.review(), works.accepting("Celadon", 2))
    works.rename_powder("Cobalt", "Cobalt oxide")
    works.set_tolerance("Clay", 0.05)
    expect history_of(works.sam)[2..] == [
      "mia renamed Cobalt to Cobalt oxide",
      "mia changed Clay's tolerance from 0.2 kg to 0.05 kg",
    ]
    expect works.review() == review and works.sheet(march).rows[0].tolerance == 0.2
    works.mia.send(accepting)
  })
}

test "each change goes to the open count alone, with its time and the powder's name then" {
  play(() => {
    works = open_works()
    works.set_tolerance("Clay", 0.3)
    works.weigh_everything(february)
    works.hand_in(february)
    works.close(february)
    works.weigh_everything(march)
    scenarios.wait(1h)
    earliest = Clock.now()
    works.edit_powder("Clay", details => {
      details = powders.Details { name: "Kaolin", tolerance: 0 }
    })

    works.set_tolerance("Kaolin", 0)
    works.set_tolerance("Kaolin", 0.3)
    works.rename_powder("Kaolin", "China clay")

    expect history_of(works.mia, february).size == 3
    expect history_of(works.mia)[1..] == [
      "mia renamed Clay to Kaolin",
      "mia changed Kaolin's tolerance from 0.3 kg to 0 kg",
      "mia changed Kaolin's tolerance from 0 kg to 0.3 kg",
      "mia renamed Kaolin to China clay",
    ]
    expect works.mia.send(Server.overview.history(march))[1..]
      .all(it => earliest <= it.at <= Clock.now())
  })
}

test "tolerances that are changed while a batch is accepted all reach the history" {
  play(() => {
    works = works_in_review()
    (admin, clay, silica) = (signed_in("admin"), works.powder("Clay"), works.powder("Silica"))
    racing = [clay, silica].map(
      powder => admin.new_call(
        Server.powders.update(powder.id, Edit.of(powder.details, powders.Details {
          ..powder.details,
          tolerance: 9,
        }))
      )
    ) + [works.mia.new_call(works.accepting("Celadon", 2))]
    simulate(only: [], () => {
      expect tasks.map_index(3, i => racing[i].send().status()) == [200, 200, 200]
    })

    expect history_of(works.mia)[2..].sorted() == [
      "Admin changed Clay's tolerance from 0.2 kg to 9 kg",
      "Admin changed Silica's tolerance from 0.5 kg to 9 kg",
      "mia accepted 2 batches of Celadon",
    ]
  })
}
