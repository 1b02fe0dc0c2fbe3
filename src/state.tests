// These tests break each rule in `State.rules` on purpose. The mutations never do, so nothing else
// would notice if a rule were weakened or removed. The same works for a rule that you add.
import ./helpers { february, march }

// Returns whether the rules let `user_id` make this edit.
fn is_allowed(user_id: Str, role: Int = 0, make_edit: fn(edit State)) -> Bool {
  before = State {}
  var after = copy before, tx = saved_state.fake_tx(user_id, Moment.epoch(), role)
  make_edit(edit after)
  saved_state.run_rules(before, after, edit tx)
  tx.broken_rule is none  // It's an Error, whose text() is the rule's message, or else its name.
}

test "only a manager can set someone else's name" {
  expect is_allowed("ann", current => current.names.put("ann", "Ann"))
  expect not is_allowed("bo", current => current.names.put("ann", "Ann"))
  expect is_allowed("bo", Role.manager.rank(), current => current.names.put("ann", "Ann"))
}

test "only a manager changes powders and recipes" {
  silica = Powder { name: "Silica", tolerance: 0.5 }
  expect is_allowed("mia", Role.manager.rank(), current => current.powders.put("silica", silica))
  expect not is_allowed("sam", current => current.powders.put("silica", silica))

  clear = secret(Recipe { name: "Clear", color: :clear, formula: Map() })
  expect is_allowed("mia", Role.manager.rank(), current => current.recipes.put("clear", clear))
  expect not is_allowed("sam", current => current.recipes.put("clear", clear))
}

test "only one count is open at a time" {
  expect is_allowed("sam", current => current.counts.put(march, Count {}))
  expect not is_allowed("sam", current => {
    for month in [february, march] { current.counts.put(month, Count {}) }
  })
}
