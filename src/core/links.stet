// Which teachers' scores can be compared. Two teachers are linked if both have scored the same
// entry. Where nothing links two groups, strong dancers can't be told from lenient teachers.
import ./evidence
import ./round { Round }

// The groups of teachers who are linked, directly or through others, if there are two or more. Each
// is in ascending order, and they're in the order of their lowest.
pub fn separate_teachers(rounds: [Round]) -> List<List<Int>> {
  by_entry = evidence.seen_by_entry(evidence.sightings_in(rounds))
  var groups = List<Set<Int>>()
  for _, seen in by_entry { groups = join(groups, seen.teachers) }

  if groups.size < 2 { return [] }
  groups.map(group => group.keys().sorted()).sorted()
}

// Makes one group of `linked` and all the groups that have one of them.
fn join(groups: [Set<Int>], linked: Set<Int>) -> List<Set<Int>> {
  var apart = List<Set<Int>>(), joined = copy linked
  for group in groups {
    if group.has_any(linked) { joined.add_all(group) } else { apart.push(group) }
  }

  apart.push(joined)
  apart
}
