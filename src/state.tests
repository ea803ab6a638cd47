// These tests break each rule in `State.rules` on purpose. The routes never do, so nothing else
// would notice if a rule were weakened or removed.
import ./samples { garden, scout }

// Returns whether the rules let `user_id` make this edit at the time `now`.
fn is_allowed(before: State, user_id: Str, now: Moment, make_edit: fn(edit State)) -> Bool {
  var after = copy before, tx = saved_state.fake_tx(user_id, now)
  make_edit(edit after)
  saved_state.run_rules(before, after, edit tx)
  tx.broken_rule is none
}

test "a player can't change the catalog" {
  expect not is_allowed(State {}, "ann", Moment.epoch(), state => state.figures.put("1", scout()))
  expect not is_allowed(
    State {},
    "ann",
    Moment.epoch(),
    state => state.tabletops.put("1", garden([])),
  )
}
