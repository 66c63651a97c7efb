// Which teachers' scores can be compared. Two teachers are linked if both have scored the same
// entry. Where nothing links two groups, strong dancers can't be told from lenient teachers.
import ./audition { Entry }
import ./evidence { Seen, was_rated_by }
import ./round { Round }

// The groups of teachers who are linked, directly or through others, if there are two or more. Each
// is in ascending order, and they're in the order of their lowest.
pub fn separate_teachers(rounds: [Round]) -> List<List<Int>> {
  // There's a warning whenever the teachers can be divided in two, with nothing to link the sides.
  claim every school: Set<Int> {
    if is_cut_off(school, rounds) { not result.is_empty() }
  }

  sightings = evidence.sightings_in(rounds)
  by_entry = evidence.seen_by_entry(sightings)
  groups = groups_of(by_entry)

  // `by_entry` has just the teachers who rated each entry.
  prove every entry, seen in by_entry {
    every teacher in seen.teachers { was_rated_by(entry, teacher, rounds) }
  }

  prove every entry: Entry {
    every teacher: Int {
      not was_rated_by(entry, teacher, rounds)
        or (by_entry.get(entry) is some(seen) and seen.teachers.has(teacher))
    }
  }

  // Everyone who has scored is in a group, and no group reaches across the divide.
  prove every teacher: Int {
    not has_scored(teacher, rounds) or any group in groups { group.has(teacher) }
  }

  prove every school: Set<Int> {
    not is_cut_off(school, rounds)
      or every _, seen in by_entry { not divides(school, seen.teachers) }
  }

  if groups.size < 2 { return [] }
  groups.map(group => group.keys().sorted()).sorted()
}

// Whether teachers both in and outside `school` have given scores, but never to the same entry.
spec fn is_cut_off(school: Set<Int>, rounds: [Round]) -> Bool {
  (any teacher: Int { school.has(teacher) and has_scored(teacher, rounds) })
    and (any teacher: Int { not school.has(teacher) and has_scored(teacher, rounds) })
    and every entry: Entry {
      every one: Int {
        every other: Int {
          not was_rated_by(entry, one, rounds)
            or not was_rated_by(entry, other, rounds)
            or school.has(one) == school.has(other)
        }
      }
    }
}

spec fn has_scored(teacher: Int, rounds: [Round]) -> Bool {
  any entry: Entry { was_rated_by(entry, teacher, rounds) }
}

spec fn divides(school: Set<Int>, group: Set<Int>) -> Bool {
  (any teacher in group { school.has(teacher) })
    and any teacher in group { not school.has(teacher) }
}

fn groups_of(by_entry: Map<Entry, Seen>) -> List<Set<Int>> {
  claim every _, seen in by_entry {
    any group in result { group.has_all(seen.teachers) }
  }

  claim every school: Set<Int> {
    if every _, seen in by_entry { not divides(school, seen.teachers) } {
      every group in result { not divides(school, group) }
    }
  }

  var groups = List<Set<Int>>()
  for _, seen in by_entry { groups = join(groups, seen.teachers) }
  groups
}

// Makes one group of `linked` and all the groups that have one of them.
fn join(groups: [Set<Int>], linked: Set<Int>) -> List<Set<Int>> {
  claim any group in result { group.has_all(linked) }
  claim every before in groups {
    any group in result { group.has_all(before) }
  }

  claim every school: Set<Int> {
    if not divides(school, linked) and every group in groups { not divides(school, group) } {
      every group in result { not divides(school, group) }
    }
  }

  var apart = List<Set<Int>>(), joined = copy linked
  for group in groups {
    invariant joined.has_all(linked) and every each in apart { groups.has(each) }

    if group.has_any(linked) { joined.add_all(group) } else { apart.push(group) }
  }

  apart.push(joined)
  apart
}
