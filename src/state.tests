// These tests break each rule in `State.rules` on purpose. The routes never do, so nothing else
// would notice if a rule were weakened or removed.
import ./core/setup { Level, Setup }

fn new_audition() -> Audition {
  Audition { setup: Setup { name: "Camp", levels: [Level { name: "All" }] } }
}

// A State in which Ann and Bo each organize an audition.
fn sample_state() -> State {
  var state = State {}
  for organizer in ["ann", "bo"] { state.auditions.put((organizer, "camp"), new_audition()) }
  state
}

// Returns whether the rules let `user_id` make this edit.
fn is_allowed(before: State, user_id: Str, make_edit: fn(edit State)) -> Bool {
  var after = copy before, tx = saved_state.fake_tx(user_id, Moment.epoch())
  make_edit(edit after)
  saved_state.run_rules(before, after, edit tx)
  tx.broken_rule is none
}

test "only its organizer can change an audition" {
  before = sample_state()
  expect is_allowed(before, "ann", state => state.auditions.remove(("ann", "camp")))
  expect not is_allowed(before, "bo", state => state.auditions.remove(("ann", "camp")))
  expect not is_allowed(before, "bo", state => state.auditions.put(("ann", "new"), new_audition()))
}

test "an organizer has at most 50 auditions" {
  count = each(50, 51)
  allowed = is_allowed(sample_state(), "ann", state => {
    for i in 1..count { state.auditions.put(("ann", "{i}"), new_audition()) }
  })

  expect allowed == (count == 50)
}

test "a removed organizer's data is deleted, and nobody else's is" {
  var state = sample_state(), tx = saved_state.fake_tx("ann", Moment.epoch())
  state.remove_member(edit tx, "ann")
  expect state.auditions.all().keys() == [("bo", "camp")]
}
