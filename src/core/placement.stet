// The final classes.
import server/store
import ./audition { Audition, DancerNumber, Entry, Role }
import ./classes { Class }
import ./estimate { Estimate }
import ./evidence { Seen }
import ./round { Round }

// Each role's dancers, by level. Only `place` can make one.
pub type Placement { leaders: List<List<DancerNumber>>, followers: List<List<DancerNumber>> }

pub Placement is store.Row

pub fn Placement.classes(self, role: Role) -> [List<DancerNumber>] {
  if role is :leader { @leaders } else { @followers }
}

// The position of the entry's level, or none if it wasn't in the audition.
pub fn Placement.level_of(self, entry: Entry) -> Size? {
  claim if result is some(at) {
    at < @classes(entry.role).size and @classes(entry.role)[at].has(entry.dancer)
  } else {
    every class in @classes(entry.role) { not class.has(entry.dancer) }
  }

  @classes(entry.role).find_where(class => class.has(entry.dancer))
}

pub type Refusal = not_seen_enough(Entry) | does_not_fit(Role)

pub fn place(audition: Audition, rounds: [Round]) -> Placement {
  // It refuses only if someone hasn't been seen enough, or a role can't fit the levels' limits.
  claim succeeds == (is_ready(audition, rounds, :leader) and is_ready(audition, rounds, :follower))

  // Nobody is placed until they've been seen with enough partners and teachers, in that role.
  claim if succeeds {
    every role: Role {
      every class in result.classes(role) {
        every dancer in class {
          evidence.was_seen_enough(Entry { dancer, role }, rounds, audition.setup)
        }
      }
    }
  }

  // A dancer is in one class for each of their roles, and in no other.
  claim if succeeds {
    every role: Role {
      every dancer: DancerNumber {
        result.classes(role).flat_map(class => class).count(each => each == dancer)
          == Int(dancer <= audition.dancers.size and audition.dancers[dancer - 1].roles.has(role))
      }
    }
  }

  // No class has too few or too many in either role.
  claim if succeeds {
    every role: Role {
      result.classes(role).size == audition.setup.levels.size
        and every i, level in audition.setup.levels {
          level.min_per_role <= result.classes(role)[i].size <= level.max_per_role
        }
    }
  }

  // The undecided follow the abilities that are estimated from these rounds.
  claim if succeeds {
    every role: Role {
      undecided_follow_abilities(
        result.classes(role),
        audition,
        estimate_for(audition, rounds),
        role,
      )
    }
  }

  check_seen_enough(audition, rounds, :leader)
  check_seen_enough(audition, rounds, :follower)
  fitted = estimate_for(audition, rounds)
  leaders = final_classes(audition, fitted, :leader) else fail Refusal.does_not_fit(:leader)
  followers = final_classes(audition, fitted, :follower) else fail Refusal.does_not_fit(:follower)
  Placement { leaders, followers }
}

pub fn estimate_for(audition: Audition, rounds: [Round]) -> Estimate {
  estimate.fit(evidence.sightings_in(rounds), audition.dancers.size, audition.teachers.size)
}

// Nobody is in a lower class than someone weaker, or than someone as strong who registered later.
spec fn follows_abilities(by_level: [List<DancerNumber>], fitted: Estimate, role: Role) -> Bool {
  opaque

  every higher, class in by_level {
    every lower in 0..higher {
      every above in class {
        every below in by_level[lower] { not outranks(below, above, fitted, role) }
      }
    }
  }
}

// The same, for just those who aren't decided in this role.
spec fn undecided_follow_abilities(
  by_level: [List<DancerNumber>],
  audition: Audition,
  fitted: Estimate,
  role: Role,
) -> Bool {
  opaque

  every higher, class in by_level {
    every lower in 0..higher {
      every above in class {
        every below in by_level[lower] {
          audition.decisions.has(Entry { dancer: above, role })
            or audition.decisions.has(Entry { dancer: below, role })
            or not outranks(below, above, fitted, role)
        }
      }
    }
  }
}

spec fn outranks(dancer: DancerNumber, rival: DancerNumber, fitted: Estimate, role: Role) -> Bool {
  own = fitted.ability(Entry { dancer, role })
  other = fitted.ability(Entry { dancer: rival, role })
  own > other or (own == other and dancer < rival)
}

fn check_seen_enough(audition: Audition, rounds: [Round], role: Role) {
  claim succeeds == are_all_seen_enough(audition, rounds, role)

  sightings = evidence.sightings_in(rounds)
  by_entry = evidence.seen_by_entry(sightings)
  for dancer in audition.dancers_in(role) {
    entry = Entry { dancer, role }
    seen = by_entry.get(entry) else Seen {}
    proof evidence.enough_is_seen_enough(seen, entry, sightings, rounds, audition.setup)
    if not seen.is_enough(audition.setup) { fail Refusal.not_seen_enough(entry) }
  }
}

spec fn are_all_seen_enough(audition: Audition, rounds: [Round], role: Role) -> Bool {
  every dancer in audition.dancers_in(role) {
    evidence.was_seen_enough(Entry { dancer, role }, rounds, audition.setup)
  }
}

pub spec fn is_ready(audition: Audition, rounds: [Round], role: Role) -> Bool {
  are_all_seen_enough(audition, rounds, role) and fits(audition, role)
}

// Whether any classes could meet the levels' limits, with this role's decided dancers in theirs. No
// level has too many decided, and there are enough others to bring each up to its minimum.
pub spec fn fits(audition: Audition, role: Role) -> Bool {
  opaque

  (levels, count) = (audition.setup.levels, audition.dancers_in(role).size)
  classes.has_room(levels, count)
    and (every at, level in levels { decided_count(audition, role, at) <= level.max_per_role })
    and range_list(0, levels.size)
        .sum(at => max(levels[at].min_per_role, decided_count(audition, role, at)))
      <= count
}

spec fn decided_count(audition: Audition, role: Role, level: Int) -> Int {
  audition.dancers_in(role).count(dancer => {
    audition.decided_level(Entry { dancer, role }) is some(at) and at == level
  })
}

// The classes for one role, with its decisions honored, whether or not everyone has been seen.
pub fn final_classes(
  audition: Audition,
  fitted: Estimate,
  role: Role,
) -> List<List<DancerNumber>>? {
  honor_decisions(try classes_for(audition, fitted, role), audition, role)
}

// Puts each decided dancer in their level, and moves others if that breaks a limit.
fn honor_decisions(
  starting: [List<DancerNumber>],
  audition: Audition,
  role: Role,
) -> List<List<DancerNumber>>? {
  require starting.size == audition.setup.levels.size

  decided =
    audition.dancers_in(role).filter(dancer => audition.decisions.has(Entry { dancer, role }))
  before = List.filled_by(starting.size, at => Class {
    level: audition.setup.levels[at],
    starting_size: starting[at].size,
    decided: decided.filter(dancer => audition.decided_level(Entry { dancer, role }) == at),
    undecided: starting[at].filter(dancer => not audition.decisions.has(Entry { dancer, role })),
  })

  undecided = try classes.make_room(before)
  List.filled_by(before.size, at => undecided[at] + before[at].decided)
}

// The classes that the estimate alone gives for one role, each from the weakest to the strongest.
// In an exact tie, whoever registered first counts as the stronger.
pub fn classes_for(audition: Audition, fitted: Estimate, role: Role) -> List<List<DancerNumber>>? {
  claim (result is not none)
    == classes.has_room(audition.setup.levels, audition.dancers_in(role).size)
  claim if result is some(by_level) {
    is_permutation(by_level.flat_map(class => class), audition.dancers_in(role))
      and (every class in by_level {
        every dancer in class { audition.dancers_in(role).has(dancer) }
      })
      and follows_abilities(by_level, fitted, role)
  }

  ranked =
    audition.dancers_in(role).sorted_by(dancer => (fitted.ability(Entry { dancer, role }), -dancer))
  prove is_ranked(ranked, fitted, role)
  by_level = try classes.divide(audition.setup.levels, ranked)
  proof cutting_keeps_order(by_level, fitted, role)
  by_level
}

spec fn is_ranked(dancers: [DancerNumber], fitted: Estimate, role: Role) -> Bool {
  every j in 0..dancers.size {
    every i in 0..j { not outranks(dancers[i], dancers[j], fitted, role) }
  }
}

proof fn cutting_keeps_order(by_level: [List<DancerNumber>], fitted: Estimate, role: Role) {
  require is_ranked(by_level.flat_map(class => class), fitted, role)
  claim follows_abilities(by_level, fitted, role)

  top = by_level.last() else return
  rest = by_level[..by_level.size - 1]
  below = rest.flat_map(class => class)
  prove by_level.flat_map(class => class) == below + top
  prove is_ranked(below, fitted, role)
  cutting_keeps_order(rest, fitted, role)
  prove every class in rest {
    every dancer in class { below.has(dancer) }
  }

  prove every low in below {
    every high in top { not outranks(low, high, fitted, role) }
  }
}
