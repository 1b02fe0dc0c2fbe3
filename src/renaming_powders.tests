// Renaming a powder while a count is open.
import calls { Edit }
import test_tabs { css }
import server/scenarios { becomes_true, wait }
import ./helpers { Works, history_of, march, open_works }
import ./main { play }
import ./page_helpers { march_address }
import ./people { invited }
import ./powders

with scenarios, test_tabs

// March has been started, and Silica and Cobalt have then swapped names.
fn swapped_works() -> Works {
  works = open_works()
  works.start(march)
  wait(5m)
  works.rename_powder("Silica", "Spare")
  works.rename_powder("Cobalt", "Silica")
  works.rename_powder("Spare", "Cobalt")
  works
}

test "everyone sees who swapped two powders' names and when, and the count can still be discarded" {
  play(() => {
    works = swapped_works()
    (mia, sam) = (works.mia.open_tab(march_address), works.sam.open_tab(march_address))
    for tab in [mia, sam] {
      expect tab.texts(css(".history p"))[1..] == [
        "mia renamed Silica to Spare",
        "mia renamed Cobalt to Silica",
        "mia renamed Spare to Cobalt",
      ]
      expect tab.texts(css(".history small"))[1..].all(time => time.contains("Mar 1, 2027, 9:05"))
    }

    sam.click("Discard the count")
    sam.click("Discard it")
    works.start(march)
    expect history_of(works.mia) == ["sam started the count"]
  })
}

test "a rename gives no recipe a warning" {
  play(() => {
    works = swapped_works()
    for row in works.sheet(march).rows {
      works.enter(march, row.name, :book, 2000)
      works.enter(march, row.name, :counted, 2000)
    }

    works.enter(march, "Cobalt", :counted, 1992)
    works.enter(march, "Feldspar", :counted, 1998)
    works.hand_in(march)
    expect works.suggested() == ["1 Clear: 10 kg"]
    expect not works.mia.open_tab(march_address).screen().contains("Recipe changed")
  })
}

test "an edit of name and tolerance adds both lines, and leaves a review's screen up to date" {
  play(() => {
    works = open_works()
    works.hand_in_short([8, 2, 0, 0])
    (tab, clay) = (works.mia.open_tab(march_address), works.powder("Clay"))
    change = Edit.of(clay.details, powders.Details { name: "Ball clay", tolerance: 1 })
    _ = invited("max", :manager).0.send(Server.powders.update(clay.id, change))
    expect becomes_true(
      15s,
      () => tab.texts(css(".history p"))[2..] == [
        "max renamed Clay to Ball clay",
        "max changed Ball clay's tolerance from 0.2 kg to 1 kg",
      ],
    )
    expect tab.has_text(css("table"), "Clay") and not tab.has_text(css("table"), "Ball clay")

    wait(1s)
    tab.click("Accept Clear")
    expect history_of(works.mia)[4..] == ["mia accepted 1 batch of Clear"]
  })
}

test "new capitals are a rename, but an unchanged powder or a closed count gets no line" {
  play(() => {
    works = open_works()
    works.hand_in_short([8, 2, 0, 0])
    works.rename_powder("Cobalt", "COBALT")
    works.rename_powder("Clay", "Clay")
    works.close()
    works.rename_powder("Clay", "Ball clay")
    expect history_of(works.sam)[2..] == ["mia renamed Cobalt to COBALT", "mia closed it"]
  })
}
