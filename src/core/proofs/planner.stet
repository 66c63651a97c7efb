// Why the round that `next_round` returns is fair. `is_fair_cut` says of the sides what the rules
// say of the round, and any pairing that leaves no assessed dancer out carries that over.
part of planner

spec fn has_places(called: Sides, role: Role, so_far: Standings, setup: Setup) -> Bool {
  called.side(role).assessed.size <= called.place_count(role, so_far, setup)
}

spec fn has_same_dancers(called: Sides, before: Sides) -> Bool {
  is_permutation(called.leaders.assessed, before.leaders.assessed)
    and is_permutation(called.followers.assessed, before.followers.assessed)
    and called.leaders.helpers == before.leaders.helpers
    and called.followers.helpers == before.followers.helpers
}

// `called` has the sides once `turns_off` have been taken out of `role`.
spec fn is_fair_cut(
  called: Sides,
  turns_off: [DancerNumber],
  role: Role,
  audition: Audition,
  so_far: Standings,
  rounds: [Round],
) -> Bool {
  opaque

  called.are_registered(audition)
    and is_accounted_for(called, turns_off, so_far)
    and every dancer in turns_off {
      audition.has(Entry { dancer, role })
        and not called.side(role).assessed.has(dancer)
        and if called.times_called(dancer) > 0 {
          so_far.urgency(Entry { dancer, role: role.other() }) > 0
        } else {
          every other in called.side(role).assessed {
            rotation.last_turn_off(dancer, role, rounds)
              <= rotation.last_turn_off(other, role, rounds)
          }
        }
    }
}

spec fn is_accounted_for(called: Sides, turns_off: [DancerNumber], so_far: Standings) -> Bool {
  every dancer: DancerNumber {
    is_helper = called.leaders.helpers.has(dancer) or called.followers.helpers.has(dancer)
    so_far.is_assessing(dancer) == (called.times_called(dancer) > 0 or turns_off.has(dancer))
      and called.times_called(dancer) <= 1
      and not (is_helper and so_far.is_assessing(dancer))
  }
}

proof fn no_cut_calls_everyone(
  called: Sides,
  role: Role,
  audition: Audition,
  so_far: Standings,
  rounds: [Round],
) {
  require is_fair_cut(called, [], role, audition, so_far, rounds)
  claim called.are_registered(audition) and called.call_everyone(so_far)
}

proof fn order_is_ignored(
  before: Sides,
  called: Sides,
  turns_off: [DancerNumber],
  audition: Audition,
  so_far: Standings,
  rounds: [Round],
) {
  require is_fair_cut(before, turns_off, :leader, audition, so_far, rounds),
    has_same_dancers(called, before)
  claim is_fair_cut(called, turns_off, :leader, audition, so_far, rounds)
}

proof fn pairing_keeps_turns(
  round: Round,
  called: Sides,
  audition: Audition,
  so_far: Standings,
  rounds: [Round],
) {
  require is_fair_cut(called, round.turns_off, :leader, audition, so_far, rounds)
    or is_fair_cut(called, round.turns_off, :follower, audition, so_far, rounds)
  require every couple in round.couples {
    called.leaders.has(couple.leader) and called.followers.has(couple.follower)
  }

  require is_everyone_paired(called, round.couples)
  claim fairness.is_fair(round, audition, so_far, rounds)
  claim called.are_registered(audition)
}

// `cut` is `before` without those in `due`, who are the first in line for a turn off in `role`.
spec fn is_split(
  cut: Sides,
  due: [DancerNumber],
  before: Sides,
  role: Role,
  rounds: [Round],
) -> Bool {
  is_permutation(due + cut.side(role).assessed, before.side(role).assessed)
    and cut.side(role).helpers == before.side(role).helpers
    and cut.side(role.other()) == before.side(role.other())
    and (every sitter in due {
      every dancer in cut.side(role).assessed {
        rotation.last_turn_off(sitter, role, rounds) <= rotation.last_turn_off(dancer, role, rounds)
      }
    })
    and every j in 0..due.size {
      every i in 0..j {
        rotation.last_turn_off(due[i], role, rounds) <= rotation.last_turn_off(due[j], role, rounds)
      }
    }
}

proof fn crossing_keeps_turns(
  before: Sides,
  cut: Sides,
  called: Sides,
  due: [DancerNumber],
  turns_off: [DancerNumber],
  role: Role,
  audition: Audition,
  so_far: Standings,
  rounds: [Round],
) {
  require every entry: Entry { so_far.entries.has(entry) == audition.has(entry) }
  require before.are_registered(audition), before.call_everyone(so_far)
  require is_split(cut, due, before, role, rounds), called.gained_only(due, cut, role, so_far)
  require every dancer: DancerNumber {
    turns_off.has(dancer) == (due.has(dancer) and not called.side(role).assessed.has(dancer))
  }

  require every sitter in due {
    called.times_called(sitter) > 0 or every dancer in called.side(role).assessed {
      sides.place_in(due, sitter) < sides.place_in(due, dancer)
    }
  }

  claim is_fair_cut(called, turns_off, role, audition, so_far, rounds)

  prove every dancer: DancerNumber {
    due.count_of(dancer) + cut.side(role).assessed.count_of(dancer)
      == before.side(role).assessed.count_of(dancer)
  }

  prove every dancer: DancerNumber {
    due.count_of(dancer) + cut.times_called(dancer) == before.times_called(dancer)
  }

  prove every dancer in due { audition.has(Entry { dancer, role }) }
  prove every dancer in called.side(role).assessed {
    due.has(dancer) or cut.side(role).assessed.has(dancer)
  }

  prove called.are_registered(audition)
  prove is_accounted_for(called, turns_off, so_far)
  prove every dancer in turns_off {
    called.times_called(dancer) == 0 or so_far.urgency(Entry { dancer, role: role.other() }) > 0
  }

  prove every sitter in turns_off {
    called.times_called(sitter) > 0 or every dancer in called.side(role).assessed {
      rotation.last_turn_off(sitter, role, rounds) <= rotation.last_turn_off(dancer, role, rounds)
    }
  }
}

// A role that has filled its places has a partner for each assessed dancer in the other.
proof fn one_role_is_crowded(
  before: Sides,
  cut: Sides,
  called: Sides,
  role: Role,
  so_far: Standings,
  setup: Setup,
) {
  require cut.side(role).assessed.size == before.place_count(role, so_far, setup)
  require cut.side(role).helpers == before.side(role).helpers,
    cut.side(role.other()) == before.side(role.other())
  require called.has_grown_evenly(cut) or has_places(called, role.other(), so_far, setup)
  claim has_places(called, role.other(), so_far, setup)
}
