// Accepting a combination. helpers.tests has the recipes and the busy count.
import calls { Seen }
import tasks
import test_tabs { css }
import server/scenarios { becomes_true }
import ./decisions
import ./helpers { Works, busy_works, history_of, march }
import ./main { play }
import ./page_helpers { march_address, recipe_warning }
import ./people { invited }
import ./reviews { Part }

with scenarios

const all_three: List<Text> = ["2 Blue", "1 Celadon", "2 Clear"]

fn accepted(works: Works) -> List<Text> {
  works.review().accepted.map(it => "{it.batches} {it.name}")
}

test "one press accepts each recipe as a batch of its own, which can be taken back alone"
    with test_tabs {
  play(() => {
    works = busy_works()
    tab = works.mia.open_tab(march_address)
    tab.click("Accept the combination")
    expect tab.texts(css(".history p"))[2..] == [
      "mia accepted 2 batches of Blue",
      "mia accepted 1 batch of Celadon",
      "mia accepted 2 batches of Clear",
    ]
    expect tab.texts(css(".stats dd")) == ["65.4 kg", "65.4 kg", "0 kg", "0 kg"]
    expect tab.count(css("article, .combination")) == 0

    tab.click("Take back 2 batches of Blue")
    expect tab.texts(css(".accepted strong")) == ["1 batch of Celadon", "2 batches of Clear"]
    expect tab.texts(css("h3")) == ["2 batches of Blue", "1 batch of Clear"]
    expect tab.count(css(".combination")) == 0
  })
}

test "of two managers who accept a combination at once, one is refused" {
  play(() => {
    works = busy_works()
    (managers, accepting) =
      ([copy works.mia, invited("max", :manager).0], works.accepting_combination())
    simulate(only: [], () => {
      replies = tasks.map_index(2, i => managers[i].post_call(accepting))
      expect replies.count(reply => reply.status() == 200) == 1
      expect replies.count(reply => reply.contains("Someone has changed this")) == 1
    })

    expect accepted(works) == all_three and history_of(works.mia).size == 5
  })
}

test "a combination is accepted whole and once, even if the server crashes or its disk fails" {
  set_time_limit(120s)
  play(() => {
    works = busy_works()
    (mia, accepting) =
      (works.mia.with_header("idempotency-key", "first"), works.accepting_combination())
    _ = simulate(() => mia.post_call(accepting))
    expect accepted(works).is_empty() or accepted(works) == all_three
    mia.send(accepting)
    expect accepted(works) == all_three and history_of(works.mia).size == 5
  })
}

test "a screen that has missed a recipe's change accepts nothing, and a fresh one warns of just that recipe"
    with test_tabs {
  play(() => {
    works = busy_works()
    max = invited("max", :manager).0.open_tab(march_address)
    max.set_network(:late_request(2s))
    max.click("Accept the combination")
    works.change_blue_and_back()
    expect becomes_true(
      10s,
      () => max.has_text(css("body"), "Someone has changed this since you saw it."),
    )
    expect accepted(works).is_empty()

    tab = works.mia.open_tab(march_address)
    titles: List<Text> = [
      "2 batches of Blue",
      recipe_warning,
      "1 batch of Celadon",
      "2 batches of Clear",
    ]
    expect tab.texts(css(".combination .parts :is(strong, .changed)")) == titles
    tab.click("Accept the combination")
    expect tab.texts(css(".accepted :is(strong, .changed)")) == titles
    expect tab.texts(css(".history :is(p, .changed)"))[2..] == [
      "mia accepted 2 batches of Blue",
      recipe_warning,
      "mia accepted 1 batch of Celadon",
      "mia accepted 2 batches of Clear",
    ]
  })
}

test "a combination that changed while it was on the screen takes a second press" with test_tabs {
  play(() => {
    works = busy_works()
    max = invited("max", :manager).0.open_tab(march_address)
    works.add_recipe("Tub", [("Silica", 16), ("Feldspar", 4)])
    expect becomes_true(15s, () => max.has_text(css(".combination"), "1 batch of Tub"))
    max.click("Accept the combination")
    expect accepted(works).is_empty()
    max.click("Accept the combination")
    expect accepted(works) == ["2 Blue", "1 Celadon", "1 Tub"]
  })
}

type Change = changed_again | renamed | recolored | removed | moved_on

test "a combination is refused after any change to one of its recipes, or another decision" {
  play(() => {
    works = busy_works()
    works.change_blue_and_back()
    (accepting, change) = (works.accepting_combination(), each(Change.all))
    match change {
      :changed_again => works.change_blue_and_back()
      :renamed => works.edit_recipe("Clear", details => { details.name = "Gloss" })
      :recolored => works.edit_recipe("Clear", details => { details.color = :rust })
      :removed => works.remove_recipe("Clear")
      :moved_on => {
        works.send_back()
        works.hand_in(march)
      }
    }

    why = if change is :removed {
      "That recipe has been removed."
    } else {
      "Someone has changed this"
    }

    expect works.mia.send(accepting) fails e and e.message.starts_with(why)
    expect accepted(works).is_empty()
  })
}

test "a new order of powders, or a change to another recipe, doesn't stop a combination" {
  play(() => {
    works = busy_works()
    accepting = works.accepting_combination()
    works.edit_recipe("Blue", details => details.ingredients.reverse())
    works.add_recipe("Tub", [("Silica", 16), ("Feldspar", 4)])
    works.mia.send(accepting)
    expect accepted(works) == all_three
  })
}

test "a made-up combination is refused whole if its last part doesn't fit with the rest" {
  play(() => {
    works = busy_works()
    parts = works.review().combination?.parts else panic("there is one")
    for (batches, why) in [
      (3, "Not enough powder is missing for that much Clear."),
      (Int.max_value(), "Not enough powder is missing for that much Clear."),
      (0, "Accept at least one whole batch."),
    ] {
      made_up = parts[..2] + [Part { ..parts[2], batches }]
      expect works.mia.send(
        Server.decisions.accept_combination(works.turn(), Seen.of(made_up))
      ) fails e and e.message == why
    }

    expect works.mia.send(
      Server.decisions.accept_combination(works.turn(), Seen.of(List<Part>()))
    ) fails e and e.message == "Accept at least one whole batch."
    expect accepted(works).is_empty() and history_of(works.mia).size == 2
  })
}

test "whoever handed the count in sees its combination once promoted, but can't accept it"
    with test_tabs {
  play(() => {
    works = busy_works()
    accepting = works.accepting_combination()
    expect works.sam.send(accepting) fails e and e.message == "Only a manager can review a count."
    works.promote_sam()
    expect works.sam.send(accepting) fails e and e.message.contains("You handed this count in")
    tab = works.sam.open_tab(march_address)
    expect tab.is_visible("Explains 65.4 kg") and tab.count(css(".combination button")) == 0
  })
}
