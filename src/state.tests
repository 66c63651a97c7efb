// These tests break each rule in `State.rules` on purpose. The routes never do, so nothing else
// would notice if a rule were weakened or removed.
import ./core/samples { rated, round_of, unrated }
import ./core/setup { Level, Setup }

fn new_audition() -> Audition {
  Audition { setup: Setup { name: "Camp", levels: [Level { name: "All" }] } }
}

fn first_round() -> Round { round_of([unrated(1, (1, 2)), unrated(2, (1, 2))]) }

fn new_pass(organizer: Str, holder: Holder) -> Pass {
  Pass { organizer, audition: "camp", holder, hash: "{organizer} {holder}" }
}

// A State in which Ann and Bo each organize an audition, and have started a round and issued a
// pass.
fn sample_state() -> State {
  var state = State {}
  for organizer in ["ann", "bo"] {
    state.auditions.put((organizer, "camp"), new_audition())
    state.rounds.put((organizer, "camp", 1), first_round())
    state.passes.put("{organizer}'s teacher", new_pass(organizer, :teacher(1)))
  }

  state
}

// Returns whether the rules let `user_id` make this edit.
fn is_allowed(before: State, user_id: Str, make_edit: fn(edit State)) -> Bool {
  var after = copy before, tx = saved_state.fake_tx(user_id, Moment.epoch())
  make_edit(edit after)
  saved_state.run_rules(before, after, edit tx)
  tx.broken_rule is none
}

test "only its organizer can change an audition" {
  before = sample_state()
  expect is_allowed(before, "ann", state => state.auditions.remove(("ann", "camp")))
  expect not is_allowed(before, "bo", state => state.auditions.remove(("ann", "camp")))
  expect not is_allowed(before, "bo", state => state.auditions.put(("ann", "new"), new_audition()))
}

test "only its organizer can add or remove an audition's rounds" {
  user = each("ann", "bo", "ann's teacher")
  expect is_allowed(
    sample_state(),
    user,
    state => state.rounds.put(("ann", "camp", 2), first_round()),
  ) == (user == "ann")

  // Its audition is already gone, so no other rule is in the way.
  var before = sample_state()
  before.auditions.remove(("ann", "camp"))
  expect is_allowed(before, user, state => state.rounds.remove(("ann", "camp", 1)))
    == (user == "ann")
}

test "a round starts with no scores, and is removed only with its audition" {
  before = sample_state()
  forged = round_of([unrated(1, (1, 2)), rated(2, (1, 2), (10, 10))])
  expect not is_allowed(before, "ann", state => state.rounds.put(("ann", "camp", 2), forged))
  expect not is_allowed(before, "ann", state => state.rounds.remove(("ann", "camp", 1)))
  expect is_allowed(before, "ann", state => {
    state.rounds.remove(("ann", "camp", 1))
    state.auditions.remove(("ann", "camp"))
  })
}

test "a round changes only by a teacher setting their own scores" {
  var before = sample_state()
  before.passes.put("ann's dancer", new_pass("ann", :dancer(1)))
  before.passes.put("elsewhere", Pass {
    ..new_pass("ann", :teacher(1)),
    audition: "other",
    hash: "",
  })

  key = ("ann", "camp", 1)

  user = each("ann's teacher", "bo's teacher", "ann's dancer", "elsewhere", "ann")
  first_rated = round_of([rated(1, (1, 2), (5, 5)), unrated(2, (1, 2))])
  expect is_allowed(before, user, state => state.rounds.put(key, first_rated))
    == (user == "ann's teacher")

  for wrong in [
    round_of([unrated(1, (1, 2)), rated(2, (1, 2), (5, 5))]),
    round_of([unrated(1, (1, 3)), unrated(2, (1, 3))]),
    round_of([unrated(1, (1, 2))]),
  ] {
    expect not is_allowed(before, user, state => state.rounds.put(key, wrong))
  }
}

// With nobody in it, an audition can be published at once.
fn empty_placement() -> Placement {
  setup = Setup { name: "Camp", levels: [Level { name: "All", min_per_role: 0 }] }
  placement.place(Audition { setup }, []) catch _ { panic("it has room for nobody") }
}

test "only its organizer can publish an audition" {
  user = each("ann", "bo", "ann's teacher")
  expect is_allowed(
    sample_state(),
    user,
    state => state.placements.put(("ann", "camp"), empty_placement()),
  ) == (user == "ann")
}

test "a published audition can only be deleted" {
  var before = sample_state()
  key = ("ann", "camp")
  before.placements.put(key, empty_placement())
  expect not is_allowed(before, "ann", state => state.placements.remove(key))
  expect not is_allowed(before, "ann", state => state.rounds.put(("ann", "camp", 2), first_round()))
  expect not is_allowed(
    before,
    "ann",
    state => _ = state.auditions.update(key, audition => audition.setup.max_songs = 1),
  )

  first_rated = round_of([rated(1, (1, 2), (5, 5)), unrated(2, (1, 2))])
  expect not is_allowed(
    before,
    "ann's teacher",
    state => state.rounds.put(("ann", "camp", 1), first_rated),
  )

  var after = copy before, tx = saved_state.fake_tx("ann", Moment.epoch())
  after.remove_audition(tx, "camp")
  saved_state.run_rules(before, after, edit tx)
  expect tx.broken_rule is none and after.placements.size() == 0
  expect after.rounds.size() == 1 and after.passes.size() == 1
}

test "only its organizer can issue or revoke an audition's passes" {
  user = each("ann", "bo", "ann's teacher")
  pass = new_pass("ann", :dancer(1))
  expect is_allowed(sample_state(), user, state => state.passes.put("new", pass)) == (user == "ann")
  expect is_allowed(sample_state(), user, state => state.passes.remove("ann's teacher"))
    == (user == "ann")
}

test "an organizer has at most 50 auditions" {
  count = each(50, 51)
  allowed = is_allowed(sample_state(), "ann", state => {
    for i in 1..count { state.auditions.put(("ann", "{i}"), new_audition()) }
  })

  expect allowed == (count == 50)
}

test "a removed organizer's data is deleted, and nobody else's is" {
  var state = sample_state(), tx = saved_state.fake_tx("ann", Moment.epoch())
  for organizer in ["ann", "bo"] { state.placements.put((organizer, "camp"), empty_placement()) }
  state.remove_member(edit tx, "ann")
  expect state.auditions.all().keys() == [("bo", "camp")]
  expect state.rounds.all().keys() == [("bo", "camp", 1)]
  expect state.placements.all().keys() == [("bo", "camp")]
  expect state.passes.all().keys() == ["bo's teacher"]
}
