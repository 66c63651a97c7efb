// What the teachers have seen of each entry. A dance counts only once it has been rated.
import ./audition { DancerNumber, Entry, Role, TeacherNumber }
import ./round { Round, Score, Watch }
import ./setup { Setup, max_dancers, max_teachers }

// One teacher's score for one entry in one song. `song` is the round's position.
pub data Sighting {
  entry: Entry,
  partner: DancerNumber,
  teacher: TeacherNumber,
  song: Size,
  score: Score,
}

// Whether that teacher rated the entry's dancer, in the entry's role and with that partner.
pub spec fn is_rating(watch: Watch, entry: Entry, partner: Int, teacher: Int) -> Bool {
  watch.scores is not none and watch.teacher == teacher and match entry.role {
    :leader => watch.couple.leader == entry.dancer and watch.couple.follower == partner
    :follower => watch.couple.follower == entry.dancer and watch.couple.leader == partner
  }
}

pub spec fn was_rated_with(entry: Entry, partner: Int, rounds: [Round]) -> Bool {
  any round in rounds {
    any watch in round.watches { is_rating(watch, entry, partner, watch.teacher) }
  }
}

pub spec fn was_rated_by(entry: Entry, teacher: Int, rounds: [Round]) -> Bool {
  any round in rounds {
    any watch in round.watches {
      is_rating(watch, entry, watch.couple.leader, teacher)
        or is_rating(watch, entry, watch.couple.follower, teacher)
    }
  }
}

spec fn partners_of(entry: Entry, rounds: [Round]) -> [Int] {
  range_list(1, max_dancers + 1).filter(dancer => was_rated_with(entry, dancer, rounds))
}

spec fn teachers_of(entry: Entry, rounds: [Round]) -> [Int] {
  range_list(1, max_teachers + 1).filter(teacher => was_rated_by(entry, teacher, rounds))
}

// The rule for being placed, in terms of the stored rounds alone.
pub spec fn was_seen_enough(entry: Entry, rounds: [Round], setup: Setup) -> Bool {
  opaque

  partners_of(entry, rounds).size >= setup.required_partners
    and teachers_of(entry, rounds).size >= setup.required_teachers
}

// Whether the sighting is of this watch, and has the score that was given for the entry's own role.
pub spec fn is_sighting_of(sighting: Sighting, watch: Watch) -> Bool {
  is_rating(watch, sighting.entry, sighting.partner, sighting.teacher)
    and watch.scores is some(scores)
    and sighting.score == match sighting.entry.role {
      :leader => scores.leader
      :follower => scores.follower
    }
}

pub spec fn took_place(sighting: Sighting, rounds: [Round]) -> Bool {
  sighting.song < rounds.size
    and any watch in rounds[sighting.song].watches { is_sighting_of(sighting, watch) }
}

// Whether both scores of a rated watch are among the sightings.
pub spec fn is_recorded(watch: Watch, sightings: [Sighting]) -> Bool {
  watch.scores is none
    or ((any sighting in sightings {
      sighting.entry.role is :leader and is_sighting_of(sighting, watch)
    })
      and any sighting in sightings {
        sighting.entry.role is :follower and is_sighting_of(sighting, watch)
      })
}

pub fn sightings_in(rounds: [Round]) -> List<Sighting> {
  claim every sighting in result { took_place(sighting, rounds) }
  claim every round in rounds {
    every watch in round.watches { is_recorded(watch, result) }
  }

  var sightings = List<Sighting>()
  for song, round in rounds {
    for watch in round.watches {
      scores = watch.scores else continue
      for role in Role.all {
        sightings.push(Sighting {
          entry: Entry { dancer: watch.couple.dancer(role), role },
          partner: watch.couple.dancer(role.other()),
          teacher: watch.teacher,
          song,
          score: scores.of(role),
        })
      }
    }
  }

  sightings
}

// The different partners, teachers and songs in one entry's sightings.
pub data Seen { partners: Set<Int> = Set(), teachers: Set<Int> = Set(), songs: Set<Int> = Set() }

pub fn Seen.lacks_partners(self, setup: Setup) -> Bool { @partners.size < setup.required_partners }
pub fn Seen.lacks_teachers(self, setup: Setup) -> Bool { @teachers.size < setup.required_teachers }

// Whether the entry still lacks partners, and has already been rated with this one.
pub fn Seen.has_used_up(self, partner: DancerNumber, setup: Setup) -> Bool {
  @lacks_partners(setup) and @partners.has(partner)
}

pub fn Seen.is_enough(self, setup: Setup) -> Bool {
  not @lacks_partners(setup) and not @lacks_teachers(setup)
}

// Whether each partner and teacher in `seen` is from one of the entry's own sightings.
pub spec fn is_backed(seen: Seen, entry: Entry, sightings: [Sighting]) -> Bool {
  (every partner in seen.partners {
    any sighting in sightings { sighting.entry == entry and sighting.partner == partner }
  })
    and every teacher in seen.teachers {
      any sighting in sightings { sighting.entry == entry and sighting.teacher == teacher }
    }
}

pub spec fn is_counted(sighting: Sighting, seen: Seen) -> Bool {
  seen.partners.has(sighting.partner) and seen.teachers.has(sighting.teacher)
}

// An entry that has never been rated is left out.
pub fn seen_by_entry(sightings: [Sighting]) -> Map<Entry, Seen> {
  claim every entry, seen in result { is_backed(seen, entry, sightings) }
  claim every sighting in sightings {
    result.get(sighting.entry) is some(seen) and is_counted(sighting, seen)
  }

  var by_entry = Map<Entry, Seen>()
  for sighting in sightings {
    edit seen = by_entry.get_or_insert(sighting.entry, Seen {})
    seen.partners.add(sighting.partner)
    seen.teachers.add(sighting.teacher)
    seen.songs.add(sighting.song)
  }

  by_entry
}

// Whether `seen` has just the partners that the entry has been rated with.
pub spec fn has_rated_partners(seen: Seen, entry: Entry, rounds: [Round]) -> Bool {
  opaque

  every partner: DancerNumber {
    seen.partners.has(partner) == was_rated_with(entry, partner, rounds)
  }
}

// Counting what's in `seen` is an exact way to apply the rule for being placed.
pub proof fn enough_is_seen_enough(
  seen: Seen,
  entry: Entry,
  sightings: [Sighting],
  rounds: [Round],
  setup: Setup,
) {
  require is_backed(seen, entry, sightings),
    every sighting in sightings { took_place(sighting, rounds) }
  require every sighting in sightings { sighting.entry != entry or is_counted(sighting, seen) }
  require every round in rounds {
    every watch in round.watches { is_recorded(watch, sightings) }
  }

  claim seen.is_enough(setup) == was_seen_enough(entry, rounds, setup)
  claim has_rated_partners(seen, entry, rounds)

  // Each one is among the numbers that `partners_of` and `teachers_of` look through.
  prove every partner in seen.partners { range_list(1, max_dancers + 1)[partner - 1] == partner }
  prove every teacher in seen.teachers { range_list(1, max_teachers + 1)[teacher - 1] == teacher }

  subset_is_no_larger(seen.partners, partners_of(entry, rounds))
  subset_is_no_larger(seen.teachers, teachers_of(entry, rounds))

  prove every partner in partners_of(entry, rounds) { seen.partners.has(partner) }
  prove every teacher in teachers_of(entry, rounds) { seen.teachers.has(teacher) }
  pigeonhole(partners_of(entry, rounds), number => number, seen.partners.keys())
  pigeonhole(teachers_of(entry, rounds), number => number, seen.teachers.keys())
}

proof fn subset_is_no_larger(subset: Set<Int>, whole: [Int]) {
  require every number in subset { whole.has(number) }
  claim subset.size <= whole.size

  pigeonhole(subset.keys(), number => number, whole)
}
