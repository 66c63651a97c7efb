// The final classes.
part proofs/placement

import server/store
import ./audition { Audition, DancerNumber, Entry, Role }
import ./classes { Class }
import ./estimate { Estimate }
import ./evidence { Seen }
import ./round { Round }

// Each role's dancers, by level. Only `place` can make one.
pub type Placement { leaders: List<List<DancerNumber>>, followers: List<List<DancerNumber>> }

pub Placement is store.Row

pub fn Placement.classes(self, role: Role) -> [List<DancerNumber>] {
  if role is :leader { @leaders } else { @followers }
}

// The position of the entry's level, or none if it wasn't in the audition.
pub fn Placement.level_of(self, entry: Entry) -> Size? {
  claim if result is some(at) {
    at < @classes(entry.role).size and @classes(entry.role)[at].has(entry.dancer)
  } else {
    every class in @classes(entry.role) { not class.has(entry.dancer) }
  }

  @classes(entry.role).find_where(class => class.has(entry.dancer))
}

// Why a role doesn't fit the levels' limits.
pub type Cause = headcount | decisions

pub type Refusal = not_seen_enough(Entry) | does_not_fit(Role, Cause)

pub fn place(audition: Audition, rounds: [Round]) -> Placement {
  // It refuses only if someone hasn't been seen enough, or a role can't fit the levels' limits.
  claim succeeds == (is_ready(audition, rounds, :leader) and is_ready(audition, rounds, :follower))

  // A role that's blamed doesn't fit, and the fault is said to be where it is.
  claim if fails :does_not_fit(role, cause) { is_to_blame(cause, audition, role) }

  // Nobody is placed until they've been seen with enough partners and teachers, in that role.
  claim if succeeds {
    every role: Role {
      every class in result.classes(role) {
        every dancer in class {
          evidence.was_seen_enough(Entry { dancer, role }, rounds, audition.setup)
        }
      }
    }
  }

  // A dancer is in one class for each of their roles, and in no other.
  claim if succeeds {
    every role: Role {
      every dancer: DancerNumber {
        result.classes(role).flat_map(class => class).count(each => each == dancer)
          == Int(dancer <= audition.dancers.size and audition.dancers[dancer - 1].roles.has(role))
      }
    }
  }

  // No class has too few or too many in either role.
  claim if succeeds {
    every role: Role {
      result.classes(role).size == audition.setup.levels.size
        and every i, level in audition.setup.levels {
          level.min_per_role <= result.classes(role)[i].size <= level.max_per_role
        }
    }
  }

  // The undecided follow the abilities that are estimated from these rounds.
  claim if succeeds {
    every role: Role {
      undecided_follow_abilities(
        result.classes(role),
        audition,
        estimate_for(audition, rounds),
        role,
      )
    }
  }

  // A decided dancer is in exactly that level, and nobody else moves unless a limit forces it. Only
  // a role's own decisions count toward that.
  claim if succeeds {
    every role: Role {
      honors_decisions(result.classes(role), audition, role)
        and classes_for(audition, estimate_for(audition, rounds), role) is some(starting)
        and moves_only_if_forced(result.classes(role), starting, audition, role)
    }
  }

  check_seen_enough(audition, rounds, :leader)
  check_seen_enough(audition, rounds, :follower)
  fitted = estimate_for(audition, rounds)
  leaders = final_classes(audition, fitted, :leader)
    else fail Refusal.does_not_fit(:leader, cause_of_misfit(audition, :leader))
  followers = final_classes(audition, fitted, :follower)
    else fail Refusal.does_not_fit(:follower, cause_of_misfit(audition, :follower))
  prove identical(fitted, estimate_for(audition, rounds))
  prove classes_for(audition, estimate_for(audition, rounds), :leader) is some(starting)
    and moves_only_if_forced(leaders, starting, audition, :leader)
  prove classes_for(audition, estimate_for(audition, rounds), :follower) is some(starting)
    and moves_only_if_forced(followers, starting, audition, :follower)
  proof only_registered_are_in(leaders, audition, :leader)
  proof only_registered_are_in(followers, audition, :follower)
  Placement { leaders, followers }
}

pub fn estimate_for(audition: Audition, rounds: [Round]) -> Estimate {
  estimate.fit(evidence.sightings_in(rounds), audition.dancers.size, audition.teachers.size)
}

// Nobody is in a lower class than someone weaker, or than someone as strong who registered later.
spec fn follows_abilities(by_level: [List<DancerNumber>], fitted: Estimate, role: Role) -> Bool {
  opaque

  every higher, class in by_level {
    every lower in 0..higher {
      every above in class {
        every below in by_level[lower] { not outranks(below, above, fitted, role) }
      }
    }
  }
}

// The same, for just those who aren't decided in this role.
spec fn undecided_follow_abilities(
  by_level: [List<DancerNumber>],
  audition: Audition,
  fitted: Estimate,
  role: Role,
) -> Bool {
  opaque

  every higher, class in by_level {
    every lower in 0..higher {
      every above in class {
        every below in by_level[lower] {
          audition.decisions.has(Entry { dancer: above, role })
            or audition.decisions.has(Entry { dancer: below, role })
            or not outranks(below, above, fitted, role)
        }
      }
    }
  }
}

spec fn outranks(dancer: DancerNumber, rival: DancerNumber, fitted: Estimate, role: Role) -> Bool {
  own = fitted.ability(Entry { dancer, role })
  other = fitted.ability(Entry { dancer: rival, role })
  own > other or (own == other and dancer < rival)
}

fn check_seen_enough(audition: Audition, rounds: [Round], role: Role) {
  claim succeeds == are_all_seen_enough(audition, rounds, role)

  sightings = evidence.sightings_in(rounds)
  by_entry = evidence.seen_by_entry(sightings)
  for dancer in audition.dancers_in(role) {
    entry = Entry { dancer, role }
    seen = by_entry.get(entry) else Seen {}
    proof evidence.enough_is_seen_enough(seen, entry, sightings, rounds, audition.setup)
    if not seen.is_enough(audition.setup) { fail Refusal.not_seen_enough(entry) }
  }
}

spec fn are_all_seen_enough(audition: Audition, rounds: [Round], role: Role) -> Bool {
  every dancer in audition.dancers_in(role) {
    evidence.was_seen_enough(Entry { dancer, role }, rounds, audition.setup)
  }
}

pub spec fn is_ready(audition: Audition, rounds: [Round], role: Role) -> Bool {
  are_all_seen_enough(audition, rounds, role) and fits(audition, role)
}

// The classes that the estimate alone gives for one role, each from the weakest to the strongest.
// In an exact tie, whoever registered first counts as the stronger.
pub fn classes_for(audition: Audition, fitted: Estimate, role: Role) -> List<List<DancerNumber>>? {
  claim (result is not none)
    == classes.has_room(audition.setup.levels, audition.dancers_in(role).size)
  claim if result is some(by_level) {
    is_permutation(by_level.flat_map(class => class), audition.dancers_in(role))
      and (every class in by_level {
        every dancer in class { audition.dancers_in(role).has(dancer) }
      })
      and follows_abilities(by_level, fitted, role)
      and is_ranked(by_level.flat_map(class => class), fitted, role)
  }

  ranked =
    audition.dancers_in(role).sorted_by(dancer => (fitted.ability(Entry { dancer, role }), -dancer))
  prove is_ranked(ranked, fitted, role)
  by_level = try classes.divide(audition.setup.levels, ranked)
  proof cutting_keeps_order(by_level, fitted, role)
  by_level
}

spec fn is_ranked(dancers: [DancerNumber], fitted: Estimate, role: Role) -> Bool {
  every j in 0..dancers.size {
    every i in 0..j { not outranks(dancers[i], dancers[j], fitted, role) }
  }
}

proof fn cutting_keeps_order(by_level: [List<DancerNumber>], fitted: Estimate, role: Role) {
  require is_ranked(by_level.flat_map(class => class), fitted, role)
  claim follows_abilities(by_level, fitted, role)

  top = by_level.last() else return
  rest = by_level[..by_level.size - 1]
  below = rest.flat_map(class => class)
  prove by_level.flat_map(class => class) == below + top
  prove is_ranked(below, fitted, role)
  cutting_keeps_order(rest, fitted, role)
  prove every class in rest {
    every dancer in class { below.has(dancer) }
  }

  prove every low in below {
    every high in top { not outranks(low, high, fitted, role) }
  }
}

// ## Decisions

// Whether any classes could meet the levels' limits, with this role's decided dancers in theirs. No
// level has too many decided, and the others are enough to fill each level, and few enough to fit.
pub spec fn fits(audition: Audition, role: Role) -> Bool {
  opaque

  (levels, dancers) = (audition.setup.levels, audition.dancers_in(role))
  positions = range_list(0, levels.size)
  classes.has_room(levels, dancers.size)
    and (every at, level in levels { decided_into(at, audition, role).size <= level.max_per_role })
    and positions.sum(at => max(levels[at].min_per_role - decided_into(at, audition, role).size, 0))
      <= undecided_among(dancers, audition, role).size
    and undecided_among(dancers, audition, role).size
      <= positions.sum(at => levels[at].max_per_role - decided_into(at, audition, role).size)
}

// The decisions are to blame if the role would fit with none, and otherwise its headcount is.
pub spec fn is_to_blame(cause: Cause, audition: Audition, role: Role) -> Bool {
  opaque

  not fits(audition, role)
    and (cause is :decisions)
      == classes.has_room(audition.setup.levels, audition.dancers_in(role).size)
}

// For a role that doesn't fit.
pub fn cause_of_misfit(audition: Audition, role: Role) -> Cause {
  claim fits(audition, role) or is_to_blame(result, audition, role)

  headcount = audition.dancers_in(role).size
  if classes.can_be_divided(audition.setup.levels, headcount) { :decisions } else { :headcount }
}

spec fn decided_into(level: Int, audition: Audition, role: Role) -> [DancerNumber] {
  audition.dancers_in(role).filter(dancer => {
    audition.decided_level(Entry { dancer, role }) is some(at) and at == level
  })
}

spec fn undecided_among(dancers: [DancerNumber], audition: Audition, role: Role) -> [DancerNumber] {
  dancers.filter(dancer => not audition.decisions.has(Entry { dancer, role }))
}

// Each dancer who is decided in this role is in the class that has their decision's name.
spec fn honors_decisions(by_level: [List<DancerNumber>], audition: Audition, role: Role) -> Bool {
  opaque

  every entry, decision in audition.decisions {
    entry.role != role or any at, level in audition.setup.levels {
      level.name == decision.level and at < by_level.size and by_level[at].has(entry.dancer)
    }
  }
}

// If putting this role's decided dancers in their levels breaks no limit, everyone else is in their
// starting class.
spec fn moves_only_if_forced(
  by_level: [List<DancerNumber>],
  starting: [List<DancerNumber>],
  audition: Audition,
  role: Role,
) -> Bool {
  opaque

  levels = audition.setup.levels
  if starting.size != levels.size or by_level.size != levels.size { return false }

  is_forced = any at, level in levels {
    size =
      undecided_among(starting[at], audition, role).size + decided_into(at, audition, role).size
    size < level.min_per_role or size > level.max_per_role
  }

  is_forced or every at, class in starting {
    every dancer in undecided_among(class, audition, role) { by_level[at].has(dancer) }
  }
}

// The classes for one role, with its decisions honored, whether or not everyone has been seen.
pub fn final_classes(
  audition: Audition,
  fitted: Estimate,
  role: Role,
) -> List<List<DancerNumber>>? {
  claim (result is not none) == fits(audition, role)
  claim if result is some(by_level) {
    by_level.size == audition.setup.levels.size and every i, level in audition.setup.levels {
      level.min_per_role <= by_level[i].size <= level.max_per_role
    }
  }

  claim if result is some(by_level) {
    every dancer: DancerNumber {
      by_level.flat_map(class => class).count(each => each == dancer)
        == Int(audition.has(Entry { dancer, role }))
    }
  }

  claim if result is some(by_level) {
    honors_decisions(by_level, audition, role)
      and undecided_follow_abilities(by_level, audition, fitted, role)
      and classes_for(audition, fitted, role) is some(starting)
      and moves_only_if_forced(by_level, starting, audition, role)
  }

  starting = try classes_for(audition, fitted, role)
  before = apply_decisions(starting, audition, role)
  proof room_is_fit(before, starting, audition, role)
  proof undecided_are_kept(before, starting, audition, role)
  undecided = try classes.make_room(before)
  by_level = List.filled_by(before.size, at => undecided[at] + before[at].decided)
  proof everyone_is_in_one_class(by_level, undecided, starting, audition, role)
  proof undecided_keep_order(by_level, undecided, starting, audition, fitted, role)
  proof decided_are_in_their_levels(by_level, undecided, audition, role)
  by_level
}

// Moves each decided dancer from their starting class to their level.
fn apply_decisions(starting: [List<DancerNumber>], audition: Audition, role: Role) -> List<Class> {
  require starting.size == audition.setup.levels.size
  claim are_applied(result, starting, audition, role)

  dancers = audition.dancers_in(role)
  List.filled_by(starting.size, at => Class {
    level: audition.setup.levels[at],
    starting_size: starting[at].size,
    decided: dancers.filter(dancer => audition.decided_level(Entry { dancer, role }) == at),
    undecided: starting[at].filter(dancer => not audition.decisions.has(Entry { dancer, role })),
  })
}
