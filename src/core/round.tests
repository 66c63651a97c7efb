fn couple(leader: DancerNumber, follower: DancerNumber) -> Couple { Couple { leader, follower } }

test "a round can't have a dancer twice" {
  expect Round.of([couple(1, 2), couple(3, 4)], [5], []) is not none
  expect Round.of([couple(1, 1)], [], []) is none

  second = each(couple(1, 3), couple(3, 1), couple(2, 3), couple(3, 2))
  expect Round.of([couple(1, 2), couple(5, 6), second], [], []) is none
}

test "a teacher rates only a couple that they were told to watch, and may correct it" {
  watches = [Watch { teacher: 1, couple: couple(1, 2) }, Watch { teacher: 2, couple: couple(1, 2) }]
  var round = Round.of([couple(1, 2), couple(3, 4)], [], watches) else panic("it's valid")
  (first, corrected) = (Scores { leader: 3, follower: 4 }, Scores { leader: 8, follower: 4 })
  expect not round.rate(2, 3, first) and not round.rate(3, 1, first)
  expect round.rate(2, 1, first) and round.rate(2, 1, corrected)
  expect round.watches.map(watch => watch.scores) == [none, some(corrected)]
}
