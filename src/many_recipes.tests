// A review with more combinations than can be tried.
import calls
import random
import test_tabs { css }
import server/scenarios { becomes_true }
import ../share/weights { Kg, Portion }
import ./helpers { Works, open_works }
import ./main { play }
import ./page_helpers { march_address }
import ./recipes { Ingredient }
import ./reviews { Review }
import ./state { Name }
import ./decisions

with scenarios

// Each recipe has from 1 to 10 kg of silica and of feldspar, and 1,000 kg of each is missing.
fn works_with(recipes_in_all: Int) -> Works {
  works = open_works()
  works.remove_recipes()
  (silica, feldspar) = (works.powder("Silica").id, works.powder("Feldspar").id)
  var rng = random.new(8)
  for n in 0..recipes_in_all {
    ingredients: List<Ingredient> = [
      Ingredient { powder_id: silica, weight: Portion(Kg.units(1000 + 18 * n)) },
      Ingredient { powder_id: feldspar, weight: Portion(Kg.units(1000 + rng.below(9001))) },
    ]
    _ = works.mia.send(Server.recipes.add(recipes.Details { name: Name("Glaze {n}"), ingredients }))
  }

  works.hand_in_short([1000, 1000, 0, 0])
  works
}

fn still_missing(review: Review) -> Kg { review.left.values().sum(it => max(0, it.missing)) }

test "500 recipes give the same answer each time, which is no worse than the suggestions and can be accepted" {
  set_time_limit(5m)
  play(() => {
    works = works_with(500)
    review = works.review()
    expect review.has_stopped_early and works.review() == review
    offer = review.combination else panic("the second suggestion adds to the first")

    while works.review().suggestions.first() is some(first) {
      works.mia.send(works.accepting(review.glazes[first.recipe_id].name, first.batches))
    }

    expect offer.explained >= 2000 - still_missing(works.review())
    for batch in works.review().accepted {
      works.mia.send(Server.decisions.undo(works.turn(), batch.id))
    }

    works.mia.send(works.accepting_combination())
    expect offer.explained == 2000 - still_missing(works.review())
  })
}

test "a long review says that there may be a better combination, and draws every suggestion"
    with test_tabs {
  set_time_limit(2m)
  play(() => {
    works = works_with(60)
    tab = works.mia.open_tab(march_address)
    expect tab.is_visible("The best combination found")
    expect tab.has_text(css(".stopped-early"), "There may be a better one")
    review = works.review()
    titles =
      review.suggestions.map(it => "{it.batches} batches of {review.glazes[it.recipe_id].name}")
    expect titles.size == 60 and becomes_true(1s, () => tab.texts(css("h3")) == titles)
  })
}
