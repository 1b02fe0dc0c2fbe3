// The batches that might explain what's missing, and why the other recipes don't.
import calls { Seen }
import widgets/toasts
import ../../share/matching { Formula, Match, Shortages }
import ../../share/weights { Kg, kg }
import ../../share/wording { batches_of }
import ../../src/counts { Sheet }
import ../../src/decisions
import ../../src/findings { Glaze }
import ../../src/reviews { Review, Turn }
import ./not_mixed { NotMixedButton }
import ./parts { Bar, RecipeWarning, Tile, a_few_of, name_on }
import ./totals

// Drawing 500 cards takes seconds, so a review opens with the first few, and the rest follow.
const cards_at_once = 12

pub view Suggestions(review: Review, turn: Seen<Turn>, sheet: Sheet) {
  live others = review.glazes.values()
    .filter(glaze => not review.suggestions.any(it => it.recipe_id == glaze.recipe_id))
    .filter(glaze => not review.set_aside.any(it => it.recipe_id == glaze.recipe_id))

  var cards = cards_at_once

  task draw_the_rest {
    run while @cards < review.suggestions.size

    loop {
      await sleep(20ms)
      @cards += cards_at_once
    }
  }

  <section>
    <hgroup>
      <h2>"What might have been mixed"</h2>
      <p>
        "Each recipe is tried in whole batches against what's still missing. The best comes first."
      </p>
    </hgroup>
    if review.glazes.is_empty() {
      <p class="empty">"There are no recipes to try yet. " <a href="/recipes">"Add one"</a></p>
    } else if review.suggestions.is_empty() {
      which = if review.set_aside.is_empty() { "any recipe" } else { "any other recipe" }
      <p class="empty">"No whole batch of {which} fits what's left."</p>
    } else {
      <div class="suggestions">
        for place, suggestion in review.suggestions if place < @cards key suggestion.recipe_id {
          glaze = review.glazes.get(suggestion.recipe_id) else continue
          <Suggestion
            review={review}
            turn={turn}
            sheet={sheet}
            glaze={glaze}
            most={suggestion.batches}
            is_best={place == 0 and review.combination is none}
          />
        }
      </div>
    }
    if not @others.is_empty() {
      <RuledOut glazes={@others} left={review.left} sheet={sheet}/>
    }
  </section>
}

view Suggestion(
  review: Review,
  turn: Seen<Turn>,
  sheet: Sheet,
  glaze: Glaze,
  most: Int,
  is_best: Bool,
) {
  live decision = calls.deciding_on(glaze)

  // A manager's own number of batches lasts only for the turn in which they chose it.
  var choice: (Turn, Int)? = none
  live batches = if @choice is some((chosen_in, chosen)) and chosen_in == review.turn {
    min(chosen, most)
  } else {
    most
  }

  live explained = matching.explained(glaze.formula, @batches, review.left)
  live rivals = displaced(review, glaze, @batches)

  fn accept() {
    title = batches_of(@batches, glaze.name)
    await Server.decisions.accept(turn, @decision.seen, @batches)
    toasts.show("Accepted {title}.", kind: :success)
  }

  <article class="card" class.best={is_best} aria-label={glaze.name}>
    <div class="glaze">
      <Tile color={glaze.color}/>
      <hgroup>
        <h3>{batches_of(@batches, glaze.name)}</h3>
        <p>"Explains {kg(@explained)}"</p>
      </hgroup>
      <strong class="share">"{totals.percent(@explained, totals.missing(review.left))}%"</strong>
    </div>
    if glaze.is_recipe_changed { <RecipeWarning/> }
    <ul>
      for powder_id, portion in glaze.formula key powder_id {
        <Ingredient
          name={name_on(sheet, powder_id)}
          uses={portion * @batches}
          missing={matching.missing(review.left, powder_id)}
        />
      }
    </ul>
    if not @rivals.is_empty() {
      <small class="muted rivals">"Accepting this rules out {a_few_of(@rivals)}."</small>
    }
    if review.may_accept {
      <footer class="row">
        if most > 1 {
          <Stepper
            name={glaze.name}
            count={@batches}
            most={most}
            on.step={@choice = (review.turn, value)}
          />
        }
        <div class="row end choices">
          <NotMixedButton turn={turn} glaze={glaze}/>
          <button
            class.primary={is_best}
            aria-label="Accept {glaze.name}"
            on.click={await accept()}
          >
            "Accept {@batches.with_noun("batch", "batches")}"
          </button>
        </div>
      </footer>
    }
  </article>
}

view Ingredient(name: Str, uses: Kg, missing: Kg) {
  <li>
    <span>{name}</span>
    <small class="number muted">
      if uses > missing {
        "{kg(uses)}, with {kg(uses - missing)} of tolerance"
      } else {
        "{kg(uses)} of {kg(missing)} missing"
      }
    </small>
    <Bar part={uses} whole={missing}/>
  </li>
}

view Stepper(name: Str, count: Int, most: Int, on.step: Int) {
  <div class="row stepper">
    <button
      class="icon"
      aria-label="Fewer batches of {name}"
      disabled={count <= 1}
      on.click={on.step(count - 1)}
    >
      "−"
    </button>
    <span class="number">"{count}"</span>
    <button
      class="icon"
      aria-label="More batches of {name}"
      disabled={count >= most}
      on.click={on.step(count + 1)}
    >
      "+"
    </button>
  </div>
}

// The names of the other suggestions that would go if these batches were accepted.
fn displaced(review: Review, glaze: Glaze, batches: Int) -> List<Text> {
  var left = copy review.left
  matching.take_from(edit left, glaze.formula, batches)
  review.suggestions
    .filter_map(suggestion => review.glazes.get(suggestion.recipe_id))
    .filter(
      other => other.recipe_id != glaze.recipe_id
        and matching.best_batches(other.formula, left) == 0
    )
    .map(other => other.name)
}

view RuledOut(glazes: [Glaze], left: Shortages, sheet: Sheet) {
  <details>
    <summary>"Why not the other recipes?"</summary>
    <ul class="list ruled-out">
      for glaze in glazes key glaze.recipe_id {
        <li>
          <Tile color={glaze.color}/>
          <div>{glaze.name}<small>{obstacle(glaze.formula, left, sheet)}</small></div>
        </li>
      }
    </ul>
  </details>
}

// Names the powder that's furthest from allowing one batch.
fn obstacle(formula: Formula, left: Shortages, sheet: Sheet) -> Text {
  lacking = formula.map((id, portion) => (copy id, portion, portion - matching.allowance(left, id)))
  (id, portion, _) =
    lacking.filter(it => it.2 > 0).max_by(it => it.2) else return "None of its powders is missing."
  shortage = left.get(id) else return "It uses a powder that isn't on this count."
  found = if shortage.missing > 0 { "only {kg(shortage.missing)}" } else { "none" }
  "A batch takes {kg(portion)} of {name_on(sheet, id)}, and {found} is missing."
}
