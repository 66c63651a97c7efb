// Where each entry stands so far, and whether the teachers need to see more of it.
import json { Json }
import ./audition { Audition, DancerNumber, Entry, Role, TeacherNumber }
import ./division { Division }
import ./estimate { Estimate }
import ./evidence { Seen }
import ./placement { Placement }
import ./round { Round }
import ./setup { Setup }

// An entry is still being assessed if its `urgency` isn't 0. The last two cases can't be seen
// enough by those who are here, so more rounds won't help until the organizer changes something.
pub table Status   | urgency: Int {
  needs_seeing     | 2
  near_boundary    | 1
  settled          | 0
  decided          | 0
  too_few_partners | 0
  too_few_teachers | 0
}

pub Status is Json

// `level` is none until the entry has been seen enough, and while its role doesn't fit the levels.
// `ruled_out` has the partners whom the lists of students rule out, since every teacher that the
// entry needs would step aside for them.
pub data Standing { seen: Seen, level: Size?, status: Status, ruled_out: Set<DancerNumber> = Set() }

// Whether the entry has used this partner up, or the lists rule them out.
pub fn Standing.has_no_use_for(self, partner: DancerNumber, setup: Setup) -> Bool {
  @seen.has_used_up(partner, setup) or @ruled_out.has(partner)
}

pub data Standings {
  fitted: Estimate,
  // Everyone who hasn't withdrawn, in each of their roles.
  entries: Map<Entry, Standing> = Map(),
  // The roles that have too few or too many dancers for the levels' limits, or whose decisions
  // can't be honored within them.
  misfits: List<Role> = [],
}

// Once the classes are `published`, the entries have those levels.
pub fn Standings.of(
  audition: Audition,
  rounds: [Round],
  published: Placement? = none,
) -> Standings {
  claim every entry: Entry { result.entries.has(entry) == audition.has(entry) }
  claim every entry, standing in result.entries {
    is_earned(standing, entry, rounds, audition.setup)
  }

  claim every entry, standing in result.entries {
    (standing.status is :decided)
      == (audition.decisions.has(entry) and evidence.was_seen_enough(entry, rounds, audition.setup))
  }

  // The estimates depend on the scores and the numbers of people, and so on no list of students.
  claim identical(
    result.fitted,
    estimate.fit(evidence.sightings_in(rounds), audition.dancers.size, audition.teachers.size),
  )

  // Only a list of students can rule a partner out.
  claim every _, standing in result.entries { audition.lists_all(standing.ruled_out) }

  claim every role: Role { result.misfits.has(role) != placement.fits(audition, role) }

  sightings = evidence.sightings_in(rounds)
  seen_by_entry = evidence.seen_by_entry(sightings)
  fitted = estimate.fit(sightings, audition.dancers.size, audition.teachers.size)
  divisions = Role.all.map(role => Division.of(audition, fitted, role, published))
  dancers_by_role = Role.all.map(role => audition.dancers_in(role))

  registered = audition.entries()
  var entries = Map<Entry, Standing>()
  for at, entry in registered {
    invariant every each: Entry { entries.has(each) == registered[..at].has(each) }

    seen = seen_by_entry.get(entry) else Seen {}
    proof evidence.enough_is_seen_enough(seen, entry, sightings, rounds, audition.setup)
    outlook = Outlook.of(entry, seen, dancers_by_role[Int(entry.role.other())], audition)
    entries[entry] = outlook.standing(divisions[Int(entry.role)], fitted, audition)
  }

  Standings { fitted, entries, misfits: Role.all.filter(role => divisions[Int(role)] is none) }
}

// Only the ratings in an entry's own role decide whether it has been seen enough. Until it has, it
// isn't settled or decided, and has no level.
pub spec fn is_earned(standing: Standing, entry: Entry, rounds: [Round], setup: Setup) -> Bool {
  is_seen = evidence.was_seen_enough(entry, rounds, setup)
  is_seen == (standing.status is :near_boundary | :settled | :decided)
    and (is_seen or standing.level is none)
    and evidence.has_rated_partners(standing.seen, entry, rounds)
}

// It's 0 for a role that the dancer doesn't audition in.
pub fn Standings.urgency(self, entry: Entry) -> Int {
  claim result >= 0
  claim (result > 0) == (@entries.get(entry)?.status is some(:needs_seeing | :near_boundary))

  @entries.get(entry)?.status.urgency else 0
}

// Whether the dancer is still being assessed in either role.
pub fn Standings.is_assessing(self, dancer: DancerNumber) -> Bool {
  claim result
    == (@urgency(Entry { dancer, role: :leader }) > 0
      or @urgency(Entry { dancer, role: :follower }) > 0)

  Role.all.any(role => @urgency(Entry { dancer, role }) > 0)
}

// Whether the entry has no use for anyone who is being assessed in the other role.
// With no students listed, that's when it lacks partners and has met them all.
pub spec fn Standings.needs_helper(self, entry: Entry, setup: Setup) -> Bool {
  opaque

  @entries.get(entry) is some(standing)
    and (standing.seen.partners.size < setup.required_partners
      or (standing.status.urgency > 0 and not standing.ruled_out.is_empty()))
    and every partner: DancerNumber {
      partner == entry.dancer
        or @urgency(Entry { dancer: partner, role: entry.role.other() }) == 0
        or (standing.seen.partners.size < setup.required_partners
          and standing.seen.partners.has(partner))
        or standing.ruled_out.has(partner)
    }
}

// ## One entry's standing

// What has been seen of an entry, with whom it could still dance, and who could still watch it.
data Outlook {
  entry: Entry,
  seen: Seen,
  partners: List<DancerNumber>,
  teachers: List<TeacherNumber>,
}

// `opposite` has everyone who is registered in the other role.
fn Outlook.of(
  entry: Entry,
  take seen: Seen,
  opposite: [DancerNumber],
  audition: Audition,
) -> Outlook {
  partners = opposite.filter(partner => partner != entry.dancer)
  teachers = audition.teachers_for(entry.dancer, partners)
  Outlook { entry, seen, partners, teachers }
}

// `division` is none if the entry's role doesn't fit the levels.
fn Outlook.standing(
  take self,
  division: Division?,
  fitted: Estimate,
  audition: Audition,
) -> Standing {
  level = division.map(found => found.placing_of(@entry.dancer).final)
  is_in_doubt = division is some(found) and found.is_near_boundary(@entry, fitted)
  Standing {
    level: if @seen.is_enough(audition.setup) { level } else { none },
    status: @status(is_in_doubt, audition),
    ruled_out: audition.shared_students(@teachers_needed(audition.setup)),
    seen: take @seen,
  }
}

fn Outlook.status(self, is_in_doubt: Bool, audition: Audition) -> Status {
  if not @seen.is_enough(audition.setup) {
    unmet = @partners.filter(partner => not @seen.partners.has(partner))
    if @has_too_few_partners(unmet, audition.setup) { return :too_few_partners }
    if @has_too_few_teachers(unmet, audition) { return :too_few_teachers }
    return :needs_seeing
  }

  if audition.decisions.has(@entry) { return :decided }
  if is_in_doubt and @may_be_called_back(audition) { return :near_boundary }
  :settled
}

// Whether the entry would still lack partners after dancing with all of those who are `unmet`.
fn Outlook.has_too_few_partners(self, unmet: [DancerNumber], setup: Setup) -> Bool {
  @partners.is_empty() or @seen.partners.size + unmet.size < setup.required_partners
}

// Whether too few teachers could watch the entry, or they could watch it with too few partners.
fn Outlook.has_too_few_teachers(self, unmet: [DancerNumber], audition: Audition) -> Bool {
  new_teachers = @teachers.count(teacher => not @seen.teachers.has(teacher))
  students_of_all = audition.shared_students(@teachers)
  new_partners = unmet.count(partner => not students_of_all.has(partner))
  @teachers.is_empty()
    or @seen.teachers.size + new_teachers < audition.setup.required_teachers
    or @seen.partners.size + new_partners < audition.setup.required_partners
}

// Someone for whom every teacher steps aside would be called back for ever. If none is watching,
// the entry waits for one.
fn Outlook.may_be_called_back(self, audition: Audition) -> Bool {
  @seen.songs.size < audition.setup.max_songs
    and not @partners.is_empty()
    and (not @teachers.is_empty() or audition.watching_teachers().is_empty())
}

// The teachers whose rating would help. If only teachers are lacking, it takes a new one.
fn Outlook.teachers_needed(self, setup: Setup) -> List<TeacherNumber> {
  needs_new_one = @seen.lacks_teachers(setup) and not @seen.lacks_partners(setup)
  @teachers.filter(teacher => not (needs_new_one and @seen.teachers.has(teacher)))
}
