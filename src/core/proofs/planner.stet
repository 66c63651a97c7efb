// Why the round that `next_round` returns is fair. `is_fair_cut` says of the sides what the rules
// say of the round, and any pairing that leaves no assessed dancer out carries that over.
part of planner

spec fn has_places(called: Sides, role: Role, so_far: Standings, setup: Setup) -> Bool {
  called.side(role).assessed.size <= called.place_count(role, so_far, setup)
}

spec fn has_same_dancers(called: Sides, before: Sides) -> Bool {
  is_permutation(called.leaders.assessed, before.leaders.assessed)
    and is_permutation(called.followers.assessed, before.followers.assessed)
    and has_same_helpers(called, before)
}

spec fn has_same_helpers(called: Sides, before: Sides) -> Bool {
  called.leaders.helpers == before.leaders.helpers
    and called.followers.helpers == before.followers.helpers
}

// `called` has the sides once `turns_off` have been taken out of `role`.
spec fn is_fair_cut(
  called: Sides,
  turns_off: [DancerNumber],
  role: Role,
  audition: Audition,
  so_far: Standings,
  rounds: [Round],
) -> Bool {
  opaque

  called.are_registered(audition)
    and is_accounted_for(called, turns_off, so_far)
    and leaves_no_place(called, turns_off, role, so_far, audition.setup)
    and called.missed_no_crossing(turns_off, role, so_far)
    and crosses_for_cause(called, turns_off, role, so_far, audition.setup)
    and every dancer in turns_off {
      audition.has(Entry { dancer, role })
        and not called.side(role).assessed.has(dancer)
        and (called.times_called(dancer) > 0 or every other in called.side(role).assessed {
          rotation.last_turn_off(dancer, role, rounds)
            <= rotation.last_turn_off(other, role, rounds)
        })
    }
}

// Those who cross over are being assessed in the other role, or else take nobody's place in it.
spec fn crosses_for_cause(
  called: Sides,
  turns_off: [DancerNumber],
  role: Role,
  so_far: Standings,
  setup: Setup,
) -> Bool {
  called.side(role.other()).took_only_assessed(turns_off, role.other(), so_far)
    or (called.is_full(role, so_far, setup)
      and called.calls_all_assessed(turns_off, role.other(), so_far))
}

// A helper can't have the place of anyone who sits out, in either of their roles.
spec fn leaves_no_place(
  called: Sides,
  turns_off: [DancerNumber],
  role: Role,
  so_far: Standings,
  setup: Setup,
) -> Bool {
  every dancer in turns_off {
    called.times_called(dancer) > 0
      or (called.is_full(role, so_far, setup)
        and (so_far.urgency(Entry { dancer, role: role.other() }) == 0
          or called.side(role.other()).helpers.is_empty()
          or called.is_full(role.other(), so_far, setup)))
  }
}

spec fn is_accounted_for(called: Sides, turns_off: [DancerNumber], so_far: Standings) -> Bool {
  every dancer: DancerNumber {
    is_helper = called.leaders.helpers.has(dancer) or called.followers.helpers.has(dancer)
    so_far.is_assessing(dancer) == (called.times_called(dancer) > 0 or turns_off.has(dancer))
      and called.times_called(dancer) <= 1
      and not (is_helper and so_far.is_assessing(dancer))
  }
}

proof fn order_is_ignored(
  before: Sides,
  called: Sides,
  turns_off: [DancerNumber],
  audition: Audition,
  so_far: Standings,
  rounds: [Round],
) {
  require is_fair_cut(before, turns_off, :leader, audition, so_far, rounds),
    has_same_dancers(called, before)
  claim is_fair_cut(called, turns_off, :leader, audition, so_far, rounds)
}

spec fn is_pairing_of(round: Round, called: Sides) -> Bool {
  (every couple in round.couples {
    called.leaders.has(couple.leader) and called.followers.has(couple.follower)
  })
    and (every dancer in called.leaders.assessed { fairness.dances(dancer, :leader, round) })
    and every dancer in called.followers.assessed { fairness.dances(dancer, :follower, round) }
}

proof fn pairing_keeps_turns(
  round: Round,
  called: Sides,
  role: Role,
  audition: Audition,
  so_far: Standings,
  rounds: [Round],
) {
  require is_fair_cut(called, round.turns_off, role, audition, so_far, rounds),
    is_pairing_of(round, called)
  require called.have_every_helper(audition, so_far)
  require every entry: Entry { so_far.entries.has(entry) == audition.has(entry) }
  claim fairness.is_fair(round, audition, so_far, rounds)
  claim called.are_registered(audition)

  prove every dancer in round.turns_off {
    fairness.has_partner(dancer, round) == (called.times_called(dancer) > 0)
  }

  if called.is_full(role, so_far, audition.setup) {
    full_side_uses_every_partner(round, called, role, audition, so_far)
  }

  prove fairness.takes_turns_in(role, round, audition, so_far, rounds)

  // A sitter may be assessed in both roles, so neither can have a helper in their place.
  full_side_has_no_spare_helper(round, called, :leader, so_far, audition.setup)
  full_side_has_no_spare_helper(round, called, :follower, so_far, audition.setup)
}

// There are no more couples than the other side has dancers, and each assessed dancer is in one.
proof fn full_side_has_no_spare_helper(
  round: Round,
  called: Sides,
  role: Role,
  so_far: Standings,
  setup: Setup,
) {
  require is_accounted_for(called, round.turns_off, so_far), is_pairing_of(round, called)
  claim if called.side(role).helpers.is_empty() or called.is_full(role, so_far, setup) {
    fairness.has_no_spare_helper(role, round, so_far, setup)
  }

  other = called.side(role.other())
  pigeonhole(round.couples, couple => couple.dancer(role.other()), other.assessed + other.helpers)
  assessed = round.couples.filter(couple => so_far.is_assessing(couple.dancer(role)))
  prove every dancer in called.side(role).assessed {
    called.side(role).assessed.count_of(dancer) <= 1
  }

  pigeonhole(
    called.side(role).assessed,
    dancer => dancer,
    assessed.map(couple => couple.dancer(role)),
  )
  helper_count = round.couples.count(couple => not so_far.is_assessing(couple.dancer(role)))
  prove if called.side(role).helpers.is_empty() { helper_count == 0 }
}

// `cut` is `before` without those in `due`, who are the first in line for a turn off in `role`.
spec fn is_split(
  cut: Sides,
  due: [DancerNumber],
  before: Sides,
  role: Role,
  rounds: [Round],
) -> Bool {
  is_permutation(due + cut.side(role).assessed, before.side(role).assessed)
    and cut.side(role).helpers == before.side(role).helpers
    and cut.side(role.other()) == before.side(role.other())
    and (every sitter in due {
      every dancer in cut.side(role).assessed {
        rotation.last_turn_off(sitter, role, rounds) <= rotation.last_turn_off(dancer, role, rounds)
      }
    })
    and every j in 0..due.size {
      every i in 0..j {
        rotation.last_turn_off(due[i], role, rounds) <= rotation.last_turn_off(due[j], role, rounds)
      }
    }
}

proof fn crossing_keeps_turns(
  before: Sides,
  cut: Sides,
  called: Sides,
  due: [DancerNumber],
  turns_off: [DancerNumber],
  role: Role,
  audition: Audition,
  so_far: Standings,
  rounds: [Round],
) {
  require every entry: Entry { so_far.entries.has(entry) == audition.has(entry) }
  require before.are_registered(audition), before.call_everyone(so_far)
  require is_split(cut, due, before, role, rounds), called.gained_only(due, cut, role, so_far)
  require every dancer: DancerNumber {
    turns_off.has(dancer) == (due.has(dancer) and not called.side(role).assessed.has(dancer))
  }

  require every sitter in due {
    called.times_called(sitter) > 0 or every dancer in called.side(role).assessed {
      sides.place_in(due, sitter) < sides.place_in(due, dancer)
    }
  }

  require leaves_no_place(called, turns_off, role, so_far, audition.setup)
  require called.missed_no_crossing(due, role, so_far)
  require crosses_for_cause(called, due, role, so_far, audition.setup)
  claim is_fair_cut(called, turns_off, role, audition, so_far, rounds)

  prove every dancer in called.side(role).assessed {
    due.has(dancer) or cut.side(role).assessed.has(dancer)
  }

  prove called.are_registered(audition)
  prove is_accounted_for(called, turns_off, so_far)

  prove every sitter in turns_off {
    called.times_called(sitter) > 0 or every dancer in called.side(role).assessed {
      rotation.last_turn_off(sitter, role, rounds) <= rotation.last_turn_off(dancer, role, rounds)
    }
  }
}

// The crowded role starts out full, and each crossing adds a dancer to both sides.
proof fn crowded_role_is_full(
  before: Sides,
  cut: Sides,
  called: Sides,
  due: [DancerNumber],
  role: Role,
  so_far: Standings,
  setup: Setup,
  rounds: [Round],
) {
  require before.call_everyone(so_far), is_split(cut, due, before, role, rounds), not due.is_empty()
  require cut.side(role).assessed.size == before.place_count(role, so_far, setup)
  require called.gained_only(due, cut, role, so_far)
  claim if called.has_grown_evenly(cut) { called.is_full(role, so_far, setup) }

  sides.kept_place_is_needed(before, role, due[0], so_far, setup)
  prove every dancer in before.side(role.other()).assessed {
    called.side(role.other()).assessed.has(dancer)
  }
}

// A spare partner only fits on the other side, along with those who dance, if a place is kept. Two
// never do.
proof fn full_side_uses_every_partner(
  round: Round,
  called: Sides,
  role: Role,
  audition: Audition,
  so_far: Standings,
) {
  require is_accounted_for(called, round.turns_off, so_far), is_pairing_of(round, called)
  require called.is_full(role, so_far, audition.setup)
  require every dancer: DancerNumber {
    not fairness.is_spare(dancer, role.other(), round, audition)
      or called.side(role.other()).has(dancer)
  }

  claim fairness.is_short_of(role.other(), round, audition, so_far)

  other = role.other()

  pigeonhole(
    called.side(role).assessed,
    dancer => dancer,
    round.couples.map(couple => couple.dancer(role)),
  )
  busy = round.couples.map(couple => couple.dancer(other))
  prove every spare: DancerNumber {
    not fairness.is_spare(spare, other, round, audition)
      or fairness.is_place_kept(role, round, so_far, audition.setup)
  } by {
    pigeonhole(
      busy + [spare],
      dancer => dancer,
      called.side(other).assessed + called.side(other).helpers,
    )
  }

  prove every first: DancerNumber {
    every second: DancerNumber {
      first == second
        or not fairness.is_spare(first, other, round, audition)
        or not fairness.is_spare(second, other, round, audition)
    }
  } by {
    pigeonhole(
      busy + [first, second],
      dancer => dancer,
      called.side(other).assessed + called.side(other).helpers,
    )
  }
}
