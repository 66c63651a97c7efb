// Where each entry stands so far, and whether the teachers need to see more of it.
import json { Json }
import ./audition { Audition, DancerNumber, Entry, Role, TeacherNumber }
import ./estimate { Estimate }
import ./evidence { Seen }
import ./placement
import ./round { Round }
import ./setup { Setup }

// An entry is still being assessed if its `urgency` isn't 0. The last two cases can't be seen
// enough by those who are here, so more rounds won't help until the organizer changes something.
pub table Status   | urgency: Int {
  needs_seeing     | 2
  near_boundary    | 1
  settled          | 0
  decided          | 0
  too_few_partners | 0
  too_few_teachers | 0
}

pub Status is Json

// `level` is none until the entry has been seen enough, and while its role doesn't fit the levels.
// `ruled_out` has the partners whom the lists of students rule out, since every teacher that the
// entry needs would step aside for them.
pub data Standing { seen: Seen, level: Size?, status: Status, ruled_out: Set<DancerNumber> = Set() }

// Whether the entry has used this partner up, or the lists rule them out.
pub fn Standing.has_no_use_for(self, partner: DancerNumber, setup: Setup) -> Bool {
  @seen.has_used_up(partner, setup) or @ruled_out.has(partner)
}

pub data Standings {
  fitted: Estimate,
  // Everyone who hasn't withdrawn, in each of their roles.
  entries: Map<Entry, Standing> = Map(),
  // The roles that have too few or too many dancers for the levels' limits, or whose decisions
  // can't be honored within them.
  misfits: List<Role> = [],
}

pub fn Standings.of(audition: Audition, rounds: [Round]) -> Standings {
  claim every entry: Entry { result.entries.has(entry) == audition.has(entry) }
  claim every entry, standing in result.entries {
    is_earned(standing, entry, rounds, audition.setup)
  }

  claim every entry, standing in result.entries {
    (standing.status is :decided)
      == (audition.decisions.has(entry) and evidence.was_seen_enough(entry, rounds, audition.setup))
  }

  // The estimates depend on the scores and the numbers of people, and so on no list of students.
  claim identical(
    result.fitted,
    estimate.fit(evidence.sightings_in(rounds), audition.dancers.size, audition.teachers.size),
  )

  // Only a list of students can rule a partner out.
  claim every _, standing in result.entries { audition.lists_all(standing.ruled_out) }

  claim every role: Role { result.misfits.has(role) != placement.fits(audition, role) }

  sightings = evidence.sightings_in(rounds)
  seen_by_entry = evidence.seen_by_entry(sightings)
  fitted = estimate.fit(sightings, audition.dancers.size, audition.teachers.size)
  is_anyone_watching = not audition.watching_teachers().is_empty()
  var standings = Standings { fitted }
  for done, role in Role.all {
    // The entries so far are those of the roles that are done.
    invariant every entry: Entry {
      standings.entries.has(entry) == (audition.has(entry) and Int(entry.role) < done)
    }

    invariant every each: Role {
      standings.misfits.has(each) == (Int(each) < done and not placement.fits(audition, each))
    }

    by_level = placement.final_classes(audition, fitted, role)
    if by_level is none { standings.misfits.push(role) }

    // Decisions don't move the boundaries, but a role that doesn't fit has none.
    starting = if by_level is none { none } else { placement.classes_for(audition, fitted, role) }
    boundaries = boundaries_between(starting else [], fitted, role)
    possible_partners = audition.dancers_in(role.other())

    dancers = audition.dancers_in(role)
    for at, dancer in dancers {
      invariant every entry: Entry {
        standings.entries.has(entry)
          == if entry.role == role {
            dancers[..at].has(entry.dancer)
          } else {
            audition.has(entry) and Int(entry.role) < done
          }
      }

      entry = Entry { dancer, role }
      seen = seen_by_entry.get(entry) else Seen {}
      proof evidence.enough_is_seen_enough(seen, entry, sightings, rounds, audition.setup)
      partners = possible_partners.filter(partner => partner != dancer)
      teachers = audition.teachers_for(dancer, partners)
      ruled_out = audition.shared_students(teachers_needed(seen, teachers, audition.setup))
      standings.entries[entry] = if seen.is_enough(audition.setup) {
        is_in_doubt = is_near(boundaries, fitted.ability(entry), fitted.uncertainty(entry))

        // Someone for whom every teacher steps aside would be called back for ever.
        may_dance_again = seen.songs.size < audition.setup.max_songs
          and not partners.is_empty()
          and not (is_anyone_watching and teachers.is_empty())
        Standing {
          seen,
          level: if by_level is some(found) {
            found.find_where(class => class.has(dancer))
          } else {
            none
          },
          status: if audition.decisions.has(entry) {
            :decided
          } else if is_in_doubt and may_dance_again {
            :near_boundary
          } else {
            :settled
          },
          ruled_out,
        }
      } else {
        Standing {
          seen,
          level: none,
          status: prospect(audition, seen, partners, teachers),
          ruled_out,
        }
      }
    }
  }

  standings
}

// Only the ratings in an entry's own role decide whether it has been seen enough. Until it has, it
// isn't settled or decided, and has no level.
pub spec fn is_earned(standing: Standing, entry: Entry, rounds: [Round], setup: Setup) -> Bool {
  is_seen = evidence.was_seen_enough(entry, rounds, setup)
  is_seen == (standing.status is :near_boundary | :settled | :decided)
    and (is_seen or standing.level is none)
    and evidence.has_rated_partners(standing.seen, entry, rounds)
}

// It's 0 for a role that the dancer doesn't audition in.
pub fn Standings.urgency(self, entry: Entry) -> Int {
  claim result >= 0
  claim (result > 0) == (@entries.get(entry)?.status is some(:needs_seeing | :near_boundary))

  @entries.get(entry)?.status.urgency else 0
}

// Whether the dancer is still being assessed in either role.
pub fn Standings.is_assessing(self, dancer: DancerNumber) -> Bool {
  claim result
    == (@urgency(Entry { dancer, role: :leader }) > 0
      or @urgency(Entry { dancer, role: :follower }) > 0)

  Role.all.any(role => @urgency(Entry { dancer, role }) > 0)
}

// Whether the entry has no use for anyone who is being assessed in the other role.
// With no students listed, that's when it lacks partners and has met them all.
pub spec fn Standings.needs_helper(self, entry: Entry, setup: Setup) -> Bool {
  opaque

  @entries.get(entry) is some(standing)
    and (standing.seen.partners.size < setup.required_partners
      or (standing.status.urgency > 0 and not standing.ruled_out.is_empty()))
    and every partner: DancerNumber {
      partner == entry.dancer
        or @urgency(Entry { dancer: partner, role: entry.role.other() }) == 0
        or (standing.seen.partners.size < setup.required_partners
          and standing.seen.partners.has(partner))
        or standing.ruled_out.has(partner)
    }
}

// A boundary is halfway between the strongest of one class and the weakest of the next.
fn boundaries_between(by_level: [List<DancerNumber>], fitted: Estimate, role: Role) -> List<F64> {
  var boundaries = List<F64>(), strongest_below: F64? = none
  for class in by_level {
    abilities = class.map(dancer => fitted.ability(Entry { dancer, role }))
    weakest = abilities.first() else continue
    if strongest_below is some(below) { boundaries.push((below + weakest) / 2.0) }
    strongest_below = abilities.last()
  }

  boundaries
}

// Within one standard error, there's at least about one chance in six of being on the wrong side.
fn is_near(boundaries: [F64], ability: F64, uncertainty: F64) -> Bool {
  boundaries.any(boundary => (ability - boundary).abs() < uncertainty)
}

// Those of `teachers` whose rating would help. If only teachers are lacking, it takes a new one.
fn teachers_needed(seen: Seen, teachers: [TeacherNumber], setup: Setup) -> List<TeacherNumber> {
  needs_new_one = seen.lacks_teachers(setup) and not seen.lacks_partners(setup)
  teachers.filter(teacher => not (needs_new_one and seen.teachers.has(teacher)))
}

// The status of an entry that hasn't been seen enough, and could still dance with `partners` and be
// watched by `teachers`.
fn prospect(
  audition: Audition,
  seen: Seen,
  partners: [DancerNumber],
  teachers: [TeacherNumber],
) -> Status {
  Setup { required_partners, required_teachers, .. } = audition.setup
  new_partners = partners.filter(partner => not seen.partners.has(partner))
  new_teachers = teachers.count(teacher => not seen.teachers.has(teacher))

  // A new partner only counts once someone has rated the couple.
  students_of_all = audition.shared_students(teachers)
  watchable = new_partners.count(partner => not students_of_all.has(partner))
  if partners.is_empty() or seen.partners.size + new_partners.size < required_partners {
    :too_few_partners
  } else if teachers.is_empty()
      or seen.teachers.size + new_teachers < required_teachers
      or seen.partners.size + watchable < required_partners {
    :too_few_teachers
  } else {
    :needs_seeing
  }
}
