import ./samples { follower, leader, rated, round_of, two_levels, unrated }

fn seen_in(rounds: [Round], entry: Entry) -> Seen {
  seen_by_entry(sightings_in(rounds)).get(entry) else Seen {}
}

test "a partner or a teacher counts once, and only with a rating" {
  var rounds: List<Round> = [
    round_of([rated(1, (1, 2), (5, 5)), unrated(2, (1, 2))]),
    round_of([rated(1, (1, 2), (5, 5))]),
    round_of([unrated(2, (1, 3))]),
    round_of([rated(1, (1, 4), (5, 5))]),
  ]

  expect seen_in(rounds, leader(1))
    == Seen { partners: Set.of([2, 4]), teachers: Set.of([1]), songs: Set.of([0, 1, 3]) }
  expect seen_in(rounds, follower(3)) == Seen {}

  rounds.push(round_of([rated(1, (1, 5), (5, 5))]))
  expect not seen_in(rounds, leader(1)).is_enough(two_levels())
  rounds.push(round_of([rated(2, (1, 2), (5, 5))]))
  expect seen_in(rounds, leader(1)).is_enough(two_levels())
  expect not seen_in(rounds, follower(2)).is_enough(two_levels())
}

test "being seen as a leader doesn't count for the same dancer as a follower" {
  rounds = [round_of([rated(1, (1, 2), (9, 4))]), round_of([rated(2, (3, 1), (6, 2))])]
  expect seen_in(rounds, leader(1)).partners == Set.of([2])
  expect seen_in(rounds, follower(1)).teachers == Set.of([2])
  expect sightings_in(rounds).map(sighting => (sighting.entry, Int(sighting.score)))
    == [(leader(1), 9), (follower(2), 4), (leader(3), 6), (follower(1), 2)]
}
