// Accepting a suggested batch, and taking it back.
import calls { Edit, Seen }
import tasks
import server/scenarios
import ./account { signed_in }
import ./decisions
import ./findings { Glaze }
import ./helpers { march, open_works, works_in_review }
import ./main { play }
import ./people { invited }
import ./recipes
import ./reviews

with scenarios

const out_of_date = "Someone has changed this since you saw it. Take another look, and then decide."

test "an accepted batch comes off the shortages before anything else is suggested" {
  play(() => {
    works = works_in_review()
    expect works.suggested() == ["2 Celadon: 50 kg", "3 Clear: 30 kg", "1 Blue: 10.2 kg"]
    works.mia.send(works.accepting("Celadon", 1))
    expect works.suggested() == ["1 Celadon: 25 kg", "1 Blue: 10.2 kg", "1 Clear: 10 kg"]
    works.mia.send(works.accepting("Celadon", 1))
    expect works.suggested() == ["1 Blue: 9.9 kg"]
    works.mia.send(works.accepting("Blue", 1))
    expect works.suggested().is_empty()
  })
}

test "only whole batches that fit can be accepted" {
  play(() => {
    works = works_in_review()
    for batches in [3, Int.max_value()] {
      expect works.mia.send(works.accepting("Celadon", batches)) fails e
        and e.message == "Not enough powder is missing for that much Celadon."
    }

    for batches in [0, -1] {
      expect works.mia.send(works.accepting("Celadon", batches)) fails e
        and e.message == "Accept at least one whole batch."
    }
  })
}

test "suggestions that are just as good go by name, and not by age or capitals" {
  play(() => {
    works = works_in_review()
    for name in ["Wash", "engobe", "Slip"] { works.add_recipe(Text(name), [("Clay", 6)]) }
    expect works.suggested()[3..] == ["1 engobe: 6 kg", "1 Slip: 6 kg", "1 Wash: 6 kg"]
  })
}

test "a count's batches share one tolerance" {
  play(() => {
    works = works_in_review()
    works.add_recipe("Slip", [("Clay", 6.2)])
    works.add_recipe("Wash", [("Silica", 1), ("Clay", 0.15)])
    works.mia.send(works.accepting("Slip", 1))
    expect works.mia.send(works.accepting("Wash", 1)) fails e and e.message.contains("Not enough")
  })
}

// There's room for two batches of Celadon, but two managers who each accept one mean the same one.
test "of three managers who accept at once, exactly one succeeds" {
  play(() => {
    works = works_in_review()
    managers = [copy works.mia, invited("max", :manager).0, signed_in("admin")]
    choices = [
      works.accepting("Celadon", 1), works.accepting("Celadon", 1), works.accepting("Clear", 3),
    ]
    simulate(only: [], () => {
      replies = tasks.map_index(3, i => managers[i].post_call(choices[i]))
      expect replies.count(reply => reply.status() == 200) == 1
      expect replies.count(reply => reply.contains(out_of_date)) == 2
    })

    expect works.review().accepted.size == 1
  })
}

test "a batch is accepted once, even if the server crashes or its disk fails" {
  set_time_limit(120s)
  play(() => {
    works = works_in_review()
    (mia, accepting) =
      (works.mia.with_header("idempotency-key", "first"), works.accepting("Celadon", 1))
    _ = simulate(() => mia.post_call(accepting))
    mia.send(accepting)
    expect works.review().accepted.map(finding => finding.batches) == [1]
  })
}

test "editing a recipe spoils its old suggestion, but not a batch that was accepted" {
  play(() => {
    works = works_in_review()
    works.mia.send(works.accepting("Celadon", 1))
    (celadon, accepting, left) =
      (works.recipe("Celadon"), works.accepting("Celadon", 1), works.review().left)
    var edited = copy celadon.details
    edited.ingredients[0].weight = 9
    _ = works.mia.send(Server.recipes.update(celadon.id, Edit.of(celadon.details, edited)))
    expect works.mia.send(accepting) fails e and e.message == out_of_date
    expect works.review().left == left
  })
}

test "a storekeeper can't accept a batch, and can't on their own count once promoted" {
  play(() => {
    works = works_in_review()
    (accepting, why) = (works.accepting("Celadon", 2), "Only a manager can review a count.")
    expect works.sam.send(Server.reviews.get(march)) fails e and e.message == why
    expect works.sam.send(accepting) fails e and e.message == why
    works.promote_sam()
    expect works.sam.send(accepting) fails e and e.message.contains("You handed this count in")
  })
}

test "nothing is suggested or accepted before a count is handed in" {
  play(() => {
    works = open_works()
    works.weigh_everything(march)
    expect works.suggested().is_empty()
    glaze = Glaze {
      recipe_id: works.recipe("Clear").id,
      name: "Clear",
      color: :celadon,
      formula: Map(),
      is_recipe_changed: false,
    }

    expect works.mia.send(Server.decisions.accept(works.turn(), Seen.of(glaze), 1)) fails e
      and e.message == "This count hasn't been handed in yet."
  })
}

test "taking a batch back frees its powder, and only its own" {
  play(() => {
    works = works_in_review()
    works.mia.send(works.accepting("Celadon", 2))
    works.mia.send(works.accepting("Blue", 1))
    blue = works.review().accepted[1].id
    works.mia.send(Server.decisions.undo(works.turn(), blue))
    expect works.suggested() == ["1 Blue: 9.9 kg"]
    expect works.mia.send(Server.decisions.undo(works.turn(), blue)) fails e
      and e.kind is :not_found
  })
}
