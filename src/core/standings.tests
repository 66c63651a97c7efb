import random
import ./audition { Decision }
import ./round { Score }
import ./samples {
  Songs, audition_of, follower, leader, one_look, random_lists, random_rounds, rated, rescored,
  rewritten, round_of, songs_of, two_levels, with_students,
}
import ./setup { Level, Setup }

fn statuses(audition: Audition, rounds: [Round]) -> List<Status> {
  Standings.of(audition, rounds).entries.map((_, standing) => standing.status)
}

// Leaders 1 to 4 go from very weak to very strong, and the middle two are alike. Followers 5 and 6
// are very weak, and 7 and 8 are very strong.
fn one_song() -> Round {
  round_of([
    rated(1, (1, 7), (1, 10)),
    rated(1, (2, 5), (5, 1)),
    rated(1, (3, 6), (6, 1)),
    rated(1, (4, 8), (10, 10)),
  ])
}

test "only those near a boundary are still assessed once everyone has been seen" {
  standings = Standings.of(audition_of(one_look(), "LLLLFFFF", 1), [one_song()])
  near = standings.entries.keys().filter(entry => standings.entries[entry].status is :near_boundary)
  expect near == [leader(2), leader(3)]
  expect standings.entries.values().count(standing => standing.status is :settled) == 6
  expect standings.entries.values().map(standing => standing.level else -1)
    == [0, 0, 1, 1, 0, 0, 1, 1]
}

test "nobody is called back after max_songs, or when one level leaves no boundary" {
  setup = each(
    Setup { ..one_look(), max_songs: 1 },
    Setup { ..one_look(), levels: [Level { name: "All" }] },
  )
  expect statuses(audition_of(setup, "LLLLFFFF", 1), [one_song()]).all(status => status is :settled)
}

test "an empty level doesn't hide the boundary around it" {
  closed = Level { name: "Closed", min_per_role: 0, max_per_role: 0 }
  setup = Setup { ..one_look(), levels: [Level { name: "Lower" }, closed, Level { name: "Upper" }] }
  expect statuses(audition_of(setup, "LLLLFFFF", 1), [one_song()])[1..3]
    == [:near_boundary, :near_boundary]
}

test "an entry has no level until it has been seen enough" {
  standings = Standings.of(audition_of(one_look(), "LLLLFFFFF", 1), [one_song()])
  expect standings.entries[follower(9)]
    == Standing { seen: Seen {}, level: none, status: :needs_seeing }
}

test "an entry that can't be seen enough says why" {
  expect statuses(audition_of(two_levels(), "LLFFF", 2), [])
    == [:needs_seeing, :needs_seeing, :too_few_partners, :too_few_partners, :too_few_partners]
  expect statuses(audition_of(two_levels(), "LLLFFF", 1), [])
    .all(status => status is :too_few_teachers)

  // Nobody is their own partner.
  expect statuses(audition_of(two_levels(), "BBB", 2), [])
    .all(status => status is :too_few_partners)
}

test "an entry that only lacks partners can't be seen once every teacher has left" {
  var audition = audition_of(Setup { ..one_look(), required_partners: 2 }, "LLFF", 1)
  rounds = [round_of([rated(1, (1, 3), (5, 5)), rated(1, (2, 4), (5, 5))])]
  expect statuses(audition, rounds).all(status => status is :needs_seeing)
  audition.teachers[0].is_watching = false
  expect statuses(audition, rounds).all(status => status is :too_few_teachers)
}

test "a partner or a teacher who has left still counts" {
  setup = Setup { ..two_levels(), required_partners: 2, required_teachers: 2 }
  var audition = audition_of(setup, "L-F", 2)
  audition.teachers[0].is_watching = false
  standings = Standings.of(audition, songs_of([(1, 2)]))
  expect standings.entries[leader(1)].status == :needs_seeing
  expect standings.misfits == [:leader, :follower]
}

// ## A teacher's own students

// The dancers who can't be seen enough, for want of teachers. Everyone else has to need seeing.
fn short_of_teachers(audition: Audition, rounds: [Round] = []) -> List<Int> {
  entries = Standings.of(audition, rounds).entries
  expect entries.all((_, standing) => standing.status is :needs_seeing | :too_few_teachers)
  entries.keys()
    .filter(entry => entries[entry].status is :too_few_teachers)
    .map(entry => Int(entry.dancer))
}

test "a teacher who would step aside, whoever the partner was, can't see a dancer" {
  audition = audition_of(Setup { ..two_levels(), required_partners: 1 }, "LLFF", 2)
  expect short_of_teachers(with_students(audition, [[1]])) == [1]
  expect short_of_teachers(with_students(audition, [[1], [3]])) == [1, 3]
  expect short_of_teachers(with_students(audition, [[3, 4]])) == [1, 2, 3, 4]

  // What they saw before still counts.
  rounds = songs_of([(1, 3)])
  expect short_of_teachers(with_students(audition, [[1, 2]]), rounds) == [2, 4]
}

test "a partner with whom nobody could watch a dancer doesn't count" {
  audition = audition_of(Setup { ..one_look(), required_partners: 2 }, "LLFF", 2)
  expect short_of_teachers(with_students(audition, [[1, 3]])) == []
  expect short_of_teachers(with_students(audition, [[1], [3]])) == [1, 3]
  expect short_of_teachers(with_students(audition, [[3], [3]])) == [1, 2, 3]

  rounds = songs_of([(1, 3)])
  expect short_of_teachers(with_students(audition, [[3], [3]]), rounds) == [2, 3]
}

fn middle_leaders(audition: Audition) -> List<Status> { statuses(audition, [one_song()])[1..3] }

test "nobody is called back whom every teacher would step aside for" {
  var audition = audition_of(one_look(), "LLLLFFFF", 2)
  expect middle_leaders(with_students(audition, [[2], [3]])) == [:near_boundary, :near_boundary]
  expect middle_leaders(with_students(audition, [[2, 3], [2]])) == [:settled, :near_boundary]
  expect middle_leaders(with_students(audition, [[2], [5, 6, 7, 8]])) == [:settled, :near_boundary]

  // With nobody watching, they wait for a teacher as anyone does.
  for edit teacher in audition.teachers { teacher.is_watching = false }
  expect middle_leaders(with_students(audition, [[2], [2]])) == [:near_boundary, :near_boundary]
}

test "the lists change no estimate, no level and nothing that has been seen" (
  songs: Songs,
  seed: u16,
) {
  plain = audition_of(two_levels(), "BBBBBB", 3)
  var rng = random.new(seed)
  audition = with_students(plain, random_lists(edit rng, plain))
  rounds = random_rounds(6, 3, songs, seed)
  (before, after) = (Standings.of(plain, rounds), Standings.of(audition, rounds))
  expect after.fitted == before.fitted
  for entry, standing in after.entries {
    expect standing.seen == before.entries[entry].seen
      and standing.level == before.entries[entry].level
  }
}

// ## Decisions

test "a decision that waits holds its place, and gives no level" {
  var audition = audition_of(one_look(), "LLLLFFFFL", 1)
  audition.setup.levels[1].max_per_role = 2
  audition.decisions[leader(9)] = Decision { level: "Upper" }
  standings = Standings.of(audition, [one_song()])
  expect standings.entries[leader(9)]
    == Standing { seen: Seen {}, level: none, status: :needs_seeing }
  expect [1, 2, 3, 4].map(dancer => standings.entries[leader(dancer)].level else -1) == [0, 0, 0, 1]
}

test "a role whose decisions can't be honored has no boundaries and no levels" {
  var audition = audition_of(one_look(), "LLLLFFFF", 1)
  for dancer in [1, 4] {
    audition.decisions[leader(dancer)] = Decision { level: "Upper" }
  }

  audition.setup.levels = [Level { name: "Lower" }, Level { name: "Upper", max_per_role: 1 }]
  standings = Standings.of(audition, [one_song()])
  expect standings.misfits == [:leader]
  expect statuses(audition, [one_song()])[..4] == [:decided, :settled, :settled, :decided]
  expect standings.entries.all((entry, standing) => {
    (standing.level is none) == (entry.role is :leader)
  })
}

test "decisions change only their own statuses and their role's levels, as publishing would" (
  songs: Songs,
  seed: u16,
  role: Role,
) {
  levels = List.filled_by(3, at => Level { name: "Level {at}", max_per_role: 3 })
  plain = audition_of(Setup { ..one_look(), levels }, "BBBBBBBB", 3)
  var audition = copy plain, rng = random.new(seed)
  for _ in 0..5 {
    audition.decisions[Entry { dancer: 1 + rng.below(8), role }] = Decision {
      level: levels[rng.below(3)].name,
    }
  }

  rounds = random_rounds(8, 3, songs, seed)
  (before, after) = (Standings.of(plain, rounds), Standings.of(audition, rounds))
  is_overfull =
    levels.any(level => audition.decisions.count((_, decision) => decision.level == level.name) > 3)
  expect after.misfits.has(role) == is_overfull and after.fitted == before.fitted
  for entry, standing in after.entries {
    was = before.entries[entry]
    if entry.role != role {
      expect standing == was
    } else if is_overfull {
      expect standing.level is none and standing.status is not :near_boundary
    } else if audition.decisions.get(entry) is some(decision) and was.level is not none {
      expect standing.status is :decided
      expect standing.level is some(at) and levels[at].name == decision.level
    } else {
      expect standing.status == was.status and (standing.level is none) == (was.level is none)
    }
  }

  placed = placement.place(audition, rounds) catch _ {
    expect after.entries.any((_, standing) => standing.level is none)
    return
  }

  for entry, standing in after.entries { expect placed.level_of(entry) == standing.level }
}

// ## Two independent results
// A teacher's strictness and a partner's ability are worked out from everyone's scores, so any
// score can move any estimate a little. What mustn't matter is that two entries are the same
// person.

test "someone in both roles gets just the results that two different people would" (
  songs: Songs,
  seed: u16,
  role: Role,
  score: Score,
) {
  drawn = random_rounds(6, 3, songs, seed)
  rounds = each(drawn, rescored(drawn, Entry { dancer: 1, role }, score))
  together = Standings.of(audition_of(two_levels(), "BBBBBB", 3), rounds)

  // Dancers 7 to 12 do the following for dancers 1 to 6.
  apart = Standings.of(
    audition_of(two_levels(), "LLLLLLFFFFFF", 3),
    rewritten(rounds, watch => watch.couple.follower += 6),
  )

  for dancer in 1..=6 {
    for (entry, same) in [
      (leader(dancer), leader(dancer)),
      (follower(dancer), follower(dancer + 6)),
    ] {
      expect together.fitted.ability(entry) == apart.fitted.ability(same)
      expect together.fitted.uncertainty(entry) == apart.fitted.uncertainty(same)
      expect together.entries[entry].level == apart.entries[same].level
      expect together.entries[entry].status == apart.entries[same].status
    }
  }
}

test "new scores in one role affect the other no more than a twin who doesn't dance the first" (
  songs: Songs,
  seed: u16,
  role: Role,
  score: Score,
) {
  // Dancer 7 repeats each dance of dancer 1's in the other role, and gets the same scores.
  (own, twin) = (Entry { dancer: 1, role: role.other() }, Entry { dancer: 7, role: role.other() })
  var rounds = random_rounds(6, 3, songs, seed)
  for round in copy rounds {
    var watches = round.watches.filter(watch => watch.couple.dancer(own.role) == 1)
    for edit watch in watches {
      if role is :leader { watch.couple.follower = 7 } else { watch.couple.leader = 7 }
    }

    rounds.push(round_of(watches))
  }

  audition = audition_of(two_levels(), if role is :leader { "BBBBBBF" } else { "BBBBBBL" }, 3)
  after = Standings.of(audition, rescored(rounds, Entry { dancer: 1, role }, score))
  expect after.fitted.ability(own) == after.fitted.ability(twin)
  expect after.fitted.uncertainty(own) == after.fitted.uncertainty(twin)
  expect after.entries[own].status == after.entries[twin].status
  expect after.entries[own].seen == Standings.of(audition, rounds).entries[own].seen
}
