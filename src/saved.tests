import server/saved_state { fake_tx, run_rules }

// Ann has blocked Bo and Cy, and Di is her friend.
fn broken_rule(change: fn(edit State)) -> Text? {
  var before = State {}
  before.relations.put(("ann", "bo"), :blocked)
  before.relations.put(("ann", "cy"), :blocked)
  before.relations.put(("ann", "di"), :friend)

  var after = copy before, tx = fake_tx("", Moment.epoch())
  change(edit after)
  run_rules(before, after, edit tx)
  tx.broken_rule.map(rule => "{rule.text()}")
}

test "the store refuses a change that turns a block into a friendship" {
  expect broken_rule((edit state) => state.relations.put(("ann", "bo"), :friend))
    == "a block never turns into a friendship"
}

test "the store refuses a change that loses a block along with something else" {
  other: Name = each("cy", "di")
  broken = broken_rule((edit state) => {
    state.relations.remove(("ann", "bo"))
    state.relations.remove(("ann", other))
  })

  expect broken == "a change that lifts a block does nothing else"
}

test "the store accepts an unblock, and several changes that lift no block" {
  expect broken_rule((edit state) => state.relations.remove(("ann", "bo"))) is none

  broken = broken_rule((edit state) => {
    state.relations.put(("ann", "bo"), :blocked)
    state.relations.put(("ann", "di"), :blocked)
    state.relations.put(("bo", "ann"), :friend)
  })

  expect broken is none
}
