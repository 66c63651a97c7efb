import ./samples { audition_of, rated, round_of, two_levels, unrated }

// Dancers 1 to 4 lead, and 5 to 8 follow.
fn pair_up(leaders: Side, followers: Side, rounds: [Round]) -> List<(Int, Int)> {
  audition = audition_of(two_levels(), "LLLLFFFF", 2)
  couples =
    pair(Sides { leaders, followers }, Standings.of(audition, rounds), audition.setup, rounds)
  couples.map(couple => (Int(couple.leader), Int(couple.follower)))
}

test "no couple is repeated while there's another way" {
  var rounds = List<Round>(), all_couples = Set<(Int, Int)>()
  for _ in 0..4 {
    couples = pair_up(Side { assessed: [1, 2, 3, 4] }, Side { assessed: [5, 6, 7, 8] }, rounds)
    all_couples.extend(couples)
    rounds.push(round_of(couples.map(((lead, follow)) => unrated(1, (lead, follow)))))
  }

  expect all_couples.size == 16
}

test "a partner who would count comes before one who has been danced with less" {
  missed = round_of([unrated(1, (1, 6))])
  rounds = [round_of([rated(1, (1, 5), (5, 5))]), missed, missed, missed]
  expect pair_up(Side { assessed: [1] }, Side { helpers: [5, 6] }, rounds) == [(1, 6)]
}

test "helpers dance only when they're needed" {
  expect pair_up(
    Side { assessed: [1], helpers: [2, 3] },
    Side { assessed: [5], helpers: [6, 7] },
    [],
  ) == [(1, 5)]
  expect pair_up(Side { helpers: [2] }, Side { helpers: [6] }, []).is_empty()
  expect pair_up(Side { assessed: [1] }, Side {}, []).is_empty()
}

test "two who have met get a helper each, but a helper takes nobody's place" {
  rounds = [round_of([rated(1, (1, 5), (5, 5))])]
  followers = Side { assessed: [5], helpers: [6] }
  expect pair_up(Side { assessed: [1], helpers: [2] }, followers, rounds) == [(1, 6), (2, 5)]
  expect pair_up(Side { assessed: [1] }, followers, rounds) == [(1, 5)]
}

test "the helper who has danced least is called" {
  rounds = List.filled(each(1..=12), round_of([unrated(1, (2, 5)), unrated(1, (3, 7))]))
  expect pair_up(Side { assessed: [1] }, Side { helpers: [5, 6, 7] }, rounds) == [(1, 6)]
}
