// Tries each combination that fits, in turn. That can test fifty million batches for room, so here
// weights are plain grams, and recipes and powders go by their positions. A combination is a list,
// with a number of batches for each recipe.
import ./trial_proofs { fits, grams_of, is_later, is_well_formed, load, tallies, worth }

pub data Need { powder: Int, grams: Int }
pub data Stock { missing: Int, allowance: Int }

// A row has what one batch of a recipe needs. It's none if that includes an uncounted powder.
pub data Problem { rows: List<List<Need>?>, stocks: List<Stock> }

// The combination that's being tried, and its running totals. `used` is by powder.
pub data Trial {
  batches: List<Int>,
  used: List<Int>,
  explained: Int,
  used_in_all: Int,
  batches_in_all: Int,
}

// Returns the best that it found, and whether it stopped with more left to try.
pub fn try_all(problem: Problem, limit: Int) -> (List<Int>, Bool) {
  proved require is_well_formed(problem)
  claim result.1 or every rival: [Int] {
    if fits(problem, rival) { worth(problem, rival) <= worth(problem, result.0) }
  }

  var trial = empty_trial(problem)
  var best = copy trial.batches, best_score = trial.score(), tried = 0
  prove every rival: [Int] {
    if fits(problem, rival) {
      is_later(rival, trial.batches, problem.rows.size) or worth(problem, rival) == trial.explained
    }
  } by {
    trial_proofs.none_comes_first(problem, trial.batches, rival)
  }

  loop {
    invariant tallies(trial, problem) and best_score.0 == worth(problem, best)

    // Any that's better has yet to be tried.
    invariant every rival: [Int] {
      if fits(problem, rival) and worth(problem, rival) > best_score.0 {
        is_later(rival, trial.batches, problem.rows.size)
      }
    }

    if not trial.advance(problem) { return (best, false) }
    if tried == limit { return (best, true) }
    tried += 1

    // A later trial has more of an earlier recipe, so it wins a tie.
    if trial.score() >= best_score { (best, best_score) = (copy trial.batches, trial.score()) }
  }
}

// The grams that these batches explain, or none if they don't fit.
pub fn weigh(problem: Problem, batches: [Int]) -> Int? {
  proved require is_well_formed(problem)
  require batches.size == problem.rows.size
  claim if result is some(grams) { fits(problem, batches) and grams == worth(problem, batches) }

  var trial = empty_trial(problem)
  for recipe, count in batches {
    invariant every r in 0..batches.size {
      trial.batches[r] == if r < recipe { batches[r] } else { 0 }
    }

    if count == 0 { continue }
    if count < 0 { return none }
    trial.add(problem, recipe, try problem.rows[recipe], count)
  }

  for powder, stock in problem.stocks {
    if trial.used[powder] > stock.allowance { return none }
  }

  trial.explained
}

fn empty_trial(problem: Problem) -> Trial {
  proved require is_well_formed(problem)
  claim tallies(result, problem)
  claim every r in 0..problem.rows.size { result.batches[r] == 0 }

  Trial {
    batches: List.filled(problem.rows.size, 0),
    used: List.filled(problem.stocks.size, 0),
    explained: 0,
    used_in_all: 0,
    batches_in_all: 0,
  }
}

// Higher is better. Of two that explain the same, the one that uses less also uses less tolerance.
fn Trial.score(self) -> (Int, Int, Int) { (@explained, -@used_in_all, -@batches_in_all) }

// Goes on to the next combination that fits, or returns false if this was the last. It counts as an
// odometer does: the last recipe gains a batch, or if there's no room, goes back to none and
// carries.
fn Trial.advance(edit self, problem: Problem) -> Bool {
  proved require is_well_formed(problem) and tallies(self, problem)
  claim tallies(self, problem)

  // It skips none that fits.
  claim every rival: [Int] {
    if fits(problem, rival) and is_later(rival, old @batches, problem.rows.size) {
      result
        and (is_later(rival, @batches, problem.rows.size) or worth(problem, rival) == @explained)
    }
  }

  for recipe in reverse 0..problem.rows.size {
    invariant every r in 0..problem.rows.size {
      @batches[r] == if r < recipe { (old @batches)[r] } else { 0 }
    }

    invariant every rival: [Int] {
      if fits(problem, rival) and is_later(rival, old @batches, problem.rows.size) {
        is_later(rival, old @batches, recipe)
      }
    }

    if problem.rows[recipe] is some(needs) and @has_room_for(problem, needs) {
      @add(problem, recipe, needs, 1)
      prove every rival: [Int] {
        if fits(problem, rival) and is_later(rival, old @batches, recipe + 1) {
          is_later(rival, @batches, problem.rows.size) or worth(problem, rival) == @explained
        }
      } by {
        trial_proofs.is_next(problem, old @batches, @batches, recipe, rival)
      }

      return true
    }

    prove every rival: [Int] {
      if fits(problem, rival) and is_later(rival, old @batches, recipe + 1) {
        is_later(rival, old @batches, recipe)
      }
    } by {
      trial_proofs.must_carry(problem, old @batches, self, recipe, rival)
    }

    if @batches[recipe] > 0 and problem.rows[recipe] is some(needs) {
      @add(problem, recipe, needs, -@batches[recipe])
    }
  }

  false
}

fn Trial.has_room_for(self, problem: Problem, needs: [Need]) -> Bool {
  needs.all(need => @used[need.powder] + need.grams <= problem.stocks[need.powder].allowance)
}

// `count` is negative to take batches out again.
fn Trial.add(edit self, problem: Problem, recipe: Int, needs: [Need], count: Int) {
  proved require is_well_formed(problem) and tallies(self, problem)
  proved require 0 <= recipe < problem.rows.size
    and problem.rows[recipe] is some(row)
    and row[..] == needs
  proved require @batches[recipe] + count >= 0
  claim tallies(self, problem)
  claim every r in 0..problem.rows.size {
    @batches[r] == (old @batches)[r] + if r == recipe { count } else { 0 }
  }

  for at, need in needs {
    invariant @used.size == problem.stocks.size
      and @explained == trial_proofs.explained_by(problem, @used)
    invariant every p in 0..problem.stocks.size {
      @used[p] == (old @used)[p] + count * grams_of(needs[..at], p)
    }

    spec before = @used
    (used, missing) = (@used[need.powder], problem.stocks[need.powder].missing)
    grams = need.grams * count
    @explained += min(used + grams, missing) - min(used, missing)
    @used[need.powder] += grams
    @used_in_all += grams
    proof trial_proofs.one_powder_changes(problem, before, @used, need.powder)
  }

  @batches[recipe] += count
  @batches_in_all += count
  prove every p in 0..problem.stocks.size { @used[p] == load(problem, @batches, p) } by {
    trial_proofs.one_recipe_changes(problem, old @batches, @batches, recipe, p)
  }
}
