// The warning on a recipe that was changed during a count, and on its batches.
import calls { Seen }
import test_tabs { css }
import server/scenarios
import ./account { signed_in }
import ./helpers { Works, february, march, open_works, restart_server, works_in_review }
import ./main { play }
import ./page_helpers { march_address, recipe_warning }
import ./people { invited }
import ./saved_count { Month }
import ./overview
import ./recipes
import ./sample
import ./weighing

with scenarios

fn warned_of(works: Works, month: Month = march) -> List<Text> {
  works.review(month).glazes.values().filter(it => it.is_recipe_changed).map(it => it.name)
}

fn warned_lines(works: Works, month: Month = march) -> List<Text> {
  works.mia.send(Server.overview.history(month))
    .filter(it => it.is_recipe_changed)
    .map(it => it.what)
}

test "a recipe that's written to fit has a warning, and its batch keeps it for good"
    with test_tabs {
  play(() => {
    works = works_in_review()
    works.add_recipe("Test Blue", [
      ("Silica", 25.2), ("Feldspar", 28.7), ("Clay", 6.1), ("Cobalt", 0.2),
    ])
    mia = works.mia.open_tab(march_address)
    expect mia.texts(css("article :is(h3, p, .changed)"))[..5] == [
      "1 batch of Test Blue",
      "Explains 60.2 kg",
      recipe_warning,
      "2 batches of Celadon",
      "Explains 50 kg",
    ]
    expect mia.count(css(".changed")) == 1
    mia.click("Accept Test Blue")
    works.close()
    works.remove_recipe("Test Blue")
    restart_server()

    max = invited("max", :manager).0.open_tab(march_address)
    expect max.texts(css(".accepted :is(strong, .changed)"))
      == ["1 batch of Test Blue", recipe_warning]
    expect max.texts(css(".history :is(p, .changed)"))[2..]
      == ["mia accepted 1 batch of Test Blue", recipe_warning, "mia closed it"]
    expect works.sam.open_tab(march_address).texts(css(".history p, .changed"))
      == ["sam started the count", "sam handed it in", "mia closed it"]
  })
}

test "changing a recipe back doesn't clear its warning, which lasts for that count alone" {
  play(() => {
    works = open_works()
    works.weigh_everything(february)
    works.change_blue_and_back()
    works.edit_recipe("Celadon", details => { details.name = "Jade" })
    works.hand_in(february)
    expect warned_of(works, february) == ["Blue"]

    works.mia.send(works.accepting("Jade", 2, february))
    works.edit_recipe("Jade", details => { details.ingredients[2].weight = 4 })
    expect warned_of(works, february) == ["Blue", "Jade"]
    works.close(february)
    expect works.review(february).accepted.map(it => it.is_recipe_changed) == [false]
    expect warned_lines(works, february).is_empty()

    works.edit_recipe("Clear", details => { details.ingredients[0].weight = 7 })
    works.weigh_everything(march)
    works.hand_in(march)
    expect warned_of(works).is_empty()
  })
}

test "a powder more or fewer is a change, and a new name, color or order neither warns nor clears" {
  play(() => {
    works = works_in_review()
    clay = recipes.Ingredient { powder_id: works.powder("Clay").id, weight: 0.001 }
    works.edit_recipe("Blue", details => details.ingredients.truncate(2))
    works.edit_recipe("Clear", details => details.ingredients.push(clay))
    for name in ["Blue", "Celadon"] {
      works.edit_recipe(name, details => {
        details.name = "{name} 2"
        details.color = :rust
        details.ingredients.reverse()
      })
    }

    expect warned_of(works) == ["Blue 2", "Clear"]

    // A tie still goes by name, with a warning or without.
    expect works.suggested() == ["5 Blue 2: 50 kg", "2 Celadon 2: 50 kg", "3 Clear: 30.003 kg"]
  })
}

test "a batch isn't accepted from a screen that has missed its warning" {
  play(() => {
    works = works_in_review()
    accepting = works.accepting("Blue", 1)
    works.change_blue_and_back()
    expect works.mia.send(accepting) fails e and e.code == "changed_elsewhere"
  })
}

test "a batch keeps its warning in the history when it's taken back, or its count is returned" {
  play(() => {
    works = works_in_review()
    works.add_recipe("Slip", [("Clay", 2)])
    for batches in [1, 2] { works.mia.send(works.accepting("Slip", batches)) }
    works.mia.send(works.taking_back(0))
    works.send_back()
    works.hand_in(march)
    expect warned_of(works) == ["Slip"]
    expect warned_lines(works)
      == ["accepted 1 batch of Slip", "accepted 2 batches of Slip", "took back 1 batch of Slip"]
  })
}

test "a change during a count that was discarded gives the next no warning" {
  play(() => {
    works = open_works()
    works.weigh_everything(march)
    works.add_recipe("Slip", [("Clay", 2)])
    works.discard(march)
    works.weigh_everything(march)
    works.hand_in(march)
    expect warned_of(works).is_empty()
  })
}

test "the sample's recipes have warnings if they're loaded during a count" {
  play(() => {
    (sam, sam_id) = invited("sam")
    works = Works { mia: signed_in("admin"), sam, sam_id }
    works.add_powder("Grog", 1)
    works.start(march)
    works.remove_powder("Grog")
    works.mia.send(Server.sample.load())
    weights = works.sheet(march).rows
      .map(row => weighing.Pasted { powder_id: row.powder_id, book: 50, counted: 0 })
    works.sam.send(Server.weighing.paste(Seen.of(works.sheet(march)), weights))
    works.hand_in(march)
    expect warned_of(works).size == 7
  })
}
