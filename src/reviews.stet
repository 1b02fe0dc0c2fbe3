// What a manager sees of a count: what's been explained, what's left, and what might explain that.
import server/backend { User }
import ../share/matching { Formula, Match, Shortages }
import ../share/matching_rules
import ../share/weights { Kg }
import ./access
import ./counts
import ./findings { Finding, Glaze }
import ./saved_count { Count, Month }
import ./state { State }

// Every decision on a count starts a new turn, so one that's made on an old screen can be refused.
pub data Turn { month: Month, number: Int }

pub fn turn_of(month: Month, count: Count) -> Turn { Turn { month, number: count.history.size } }

pub fn glaze_of(recipe_id: Str, recipe: state.Recipe) -> Glaze {
  Glaze { recipe_id, name: recipe.name, color: recipe.color, formula: recipe.formula }
}

// `glazes` has every recipe that was tried, by id.
pub data Review {
  turn: Turn,
  short: Kg,
  accepted: List<Finding>,
  left: Shortages,
  glazes: Map<Text, Glaze> = Map(),
  suggestions: List<Match> = [],
  may_accept: Bool,
}

export query get(user: User, db: State, month: Month) -> Review {
  // Whatever a manager is offered fits in the count's shortages, on top of what's been accepted.
  claim if succeeds {
    every suggestion in result.suggestions {
      db.counts.row(month) is some(saved)
        and result.glazes.get(suggestion.recipe_id) is some(glaze)
        and matching_rules.fits(
          glaze.formula,
          suggestion.batches,
          findings.shortages_left(saved.lines, result.accepted),
        )
    }
  }

  accepted = access.findings_for(db, user, month).accepted
  count = counts.find(db, month)
  left = findings.shortages_left(count.lines, accepted)
  var review = Review {
    turn: turn_of(month, count),
    short: count.total_short(),
    accepted,
    left,
    may_accept: access.is_impartial(user, count),
  }

  if count.status is not :in_review { return review }

  var formulas = Map<Text, Formula>()
  for id, recipe in access.recipes(db, user) {
    invariant every key, formula in formulas {
      review.glazes.get(key) is some(glaze) and identical(glaze.formula, formula)
    }

    formulas[id] = recipe.formula
    review.glazes[id] = glaze_of(id, recipe)
  }

  review.suggestions = matching.rank(formulas, review.left)
  review
}
