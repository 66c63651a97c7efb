// The final classes.
import server/store
import ./audition { Audition, DancerNumber, Entry, Role }
import ./classes
import ./estimate { Estimate }
import ./evidence { Seen }
import ./round { Round }

// Each role's dancers, by level and from the weakest to the strongest. Only `place` can make one.
pub type Placement { leaders: List<List<DancerNumber>>, followers: List<List<DancerNumber>> }

pub Placement is store.Row

pub fn Placement.classes(self, role: Role) -> [List<DancerNumber>] {
  if role is :leader { @leaders } else { @followers }
}

// The position of the entry's level, or none if it wasn't in the audition.
pub fn Placement.level_of(self, entry: Entry) -> Size? {
  @classes(entry.role).find_where(class => class.has(entry.dancer))
}

pub type Refusal = not_seen_enough(Entry) | does_not_fit(Role)

pub fn place(audition: Audition, rounds: [Round]) -> Placement {
  // Nobody is placed until they've been seen with enough partners and teachers, in that role.
  claim if succeeds {
    every role: Role {
      every class in result.classes(role) {
        every dancer in class {
          evidence.was_seen_enough(Entry { dancer, role }, rounds, audition.setup)
        }
      }
    }
  }

  // A dancer is in one class for each of their roles, and in no other.
  claim if succeeds {
    every role: Role {
      every dancer: DancerNumber {
        result.classes(role).flat_map(class => class).count(each => each == dancer)
          == Int(dancer <= audition.dancers.size and audition.dancers[dancer - 1].roles.has(role))
      }
    }
  }

  // No class has too few or too many in either role.
  claim if succeeds {
    every role: Role {
      result.classes(role).size == audition.setup.levels.size
        and every i, level in audition.setup.levels {
          level.min_per_role <= result.classes(role)[i].size <= level.max_per_role
        }
    }
  }

  check_seen_enough(audition, rounds, :leader)
  check_seen_enough(audition, rounds, :follower)
  fitted =
    estimate.fit(evidence.sightings_in(rounds), audition.dancers.size, audition.teachers.size)
  Placement {
    leaders: classes_for(audition, fitted, :leader) else fail Refusal.does_not_fit(:leader),
    followers: classes_for(audition, fitted, :follower) else fail Refusal.does_not_fit(:follower),
  }
}

fn check_seen_enough(audition: Audition, rounds: [Round], role: Role) {
  claim if succeeds {
    every dancer in audition.dancers_in(role) {
      evidence.was_seen_enough(Entry { dancer, role }, rounds, audition.setup)
    }
  }

  sightings = evidence.sightings_in(rounds)
  by_entry = evidence.seen_by_entry(sightings)
  for dancer in audition.dancers_in(role) {
    entry = Entry { dancer, role }
    seen = by_entry.get(entry) else fail Refusal.not_seen_enough(entry)
    if not seen.is_enough(audition.setup) { fail Refusal.not_seen_enough(entry) }
    proof evidence.enough_is_seen_enough(seen, entry, sightings, rounds, audition.setup)
  }
}

// The classes that the estimate gives for one role, whether or not everyone has been seen. In an
// exact tie, whoever registered first counts as the stronger.
pub fn classes_for(audition: Audition, fitted: Estimate, role: Role) -> List<List<DancerNumber>>? {
  ranked =
    audition.dancers_in(role).sorted_by(dancer => (fitted.ability(Entry { dancer, role }), -dancer))
  classes.divide(audition.setup.levels, ranked)
}
