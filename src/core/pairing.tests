import ./samples {
  audition_of, random_rounds, rated, round_of, songs_of, two_levels, unrated, with_students,
}
import ./standings { Standing }

// Dancers 1 to 4 lead, and 5 to 8 follow.
fn pair_up(leaders: Side, followers: Side, rounds: [Round]) -> List<(Int, Int)> {
  audition = audition_of(two_levels(), "LLLLFFFF", 2)
  couples =
    pair(Sides { leaders, followers }, Standings.of(audition, rounds), audition.setup, rounds)
  couples.map(couple => (Int(couple.leader), Int(couple.follower)))
}

test "no couple is repeated while there's another way" {
  var rounds = List<Round>(), all_couples = Set<(Int, Int)>()
  for _ in 0..4 {
    couples = pair_up(Side { assessed: [1, 2, 3, 4] }, Side { assessed: [5, 6, 7, 8] }, rounds)
    all_couples.extend(couples)
    rounds.push(round_of(couples.map(((lead, follow)) => unrated(1, (lead, follow)))))
  }

  expect all_couples.size == 16
}

test "a partner who would count comes before one who has been danced with less" {
  missed = round_of([unrated(1, (1, 6))])
  rounds = [round_of([rated(1, (1, 5), (5, 5))]), missed, missed, missed]
  expect pair_up(Side { assessed: [1] }, Side { helpers: [5, 6] }, rounds) == [(1, 6)]
}

// How many dancers in `couples` are being assessed in their role, lack partners, and get an old
// one.
fn held_back(couples: [Couple], so_far: Standings, setup: Setup) -> Int {
  couples.sum(couple => Role.all.count(role => {
    Standing { seen, status, .. } = so_far.entries[Entry { dancer: couple.dancer(role), role }]
    status is :needs_seeing
      and seen.partners.size < setup.required_partners
      and seen.partners.has(couple.dancer(role.other()))
  }))
}

test "a swap of partners never helps those who are being assessed" {
  for seed in 0..500 {
    setup = Setup { ..two_levels(), required_partners: 3 + seed % 2 }
    rounds = random_rounds(6, 2, 1 + seed % 7, seed)
    so_far = Standings.of(audition_of(setup, "BLBF--", 2), rounds)
    called = Sides { leaders: Side { assessed: [1, 2] }, followers: Side { assessed: [3, 4] } }
    couples = pair(called, so_far, setup, rounds)
    swapped = [0, 1].map(at => Couple { ..couples[at], follower: couples[1 - at].follower })
    expect held_back(couples, so_far, setup) <= held_back(swapped, so_far, setup)
  }
}

test "helpers dance only when they're needed" {
  expect pair_up(
    Side { assessed: [1], helpers: [2, 3] },
    Side { assessed: [5], helpers: [6, 7] },
    [],
  ) == [(1, 5)]
  expect pair_up(Side { helpers: [2] }, Side { helpers: [6] }, []).is_empty()
  expect pair_up(Side { assessed: [1] }, Side {}, []).is_empty()
}

test "two who have met get a helper each, but a helper takes nobody's place" {
  rounds = songs_of([(1, 5)])
  followers = Side { assessed: [5], helpers: [6] }
  expect pair_up(Side { assessed: [1], helpers: [2] }, followers, rounds) == [(1, 6), (2, 5)]
  expect pair_up(Side { assessed: [1] }, followers, rounds) == [(1, 5)]
}

test "the helper who has danced least is called" {
  rounds = List.filled(each(1..=12), round_of([unrated(1, (2, 5)), unrated(1, (3, 7))]))
  expect pair_up(Side { assessed: [1] }, Side { helpers: [5, 6, 7] }, rounds) == [(1, 6)]
}

test "a couple is repeated before one that the teachers who are needed would step aside for" {
  // Leader 1 only lacks a second teacher, whose students are followers 6 and 7.
  setup = Setup { ..two_levels(), required_partners: 1 }
  audition = with_students(audition_of(setup, "LLLLFFFF", 2), [[], [6, 7]])
  rounds = List.filled(each(1, 199), round_of([rated(1, (1, 5), (5, 5))]))
  called = Sides { leaders: Side { assessed: [1] }, followers: Side { helpers: [5, 6, 7] } }
  expect pair(called, Standings.of(audition, rounds), setup, rounds)
    == [Couple { leader: 1, follower: 5 }]
}
