import random
import ./evidence
import ./round { Round, Score }
import ./samples { follower, leader, rated, round_of }

fn fit_rounds(rounds: [Round], dancer_count: Size, teacher_count: Size) -> Estimate {
  fit(evidence.sightings_in(rounds), dancer_count, teacher_count)
}

test "with no scores, everyone is in the middle and uncertain" {
  estimate = fit([], 2, 1)
  expect estimate.ability(leader(2)) == 5.5 and estimate.uncertainty(leader(2)) == 2.0
  expect estimate.strictness(1) == 0.0
}

test "the same score is worth more with a weak partner than with a strong one" {
  // Leaders 1 and 2 both get 6s. Follower 3 is strong, and follower 4 is weak.
  song = round_of([rated(1, (1, 3), (6, 9)), rated(1, (2, 4), (6, 2))])
  estimate = fit_rounds([song, song], 4, 1)
  expect estimate.ability(leader(2)) > estimate.ability(leader(1)) + 0.5
}

test "the same score is worth more from a strict teacher than from a generous one" {
  // Both teachers watch 5 with 6, and the second marks 4 points lower.
  song = round_of([
    rated(1, (5, 6), (8, 8)),
    rated(2, (5, 6), (4, 4)),
    rated(1, (1, 2), (6, 6)),
    rated(2, (3, 4), (6, 6)),
  ])

  estimate = fit_rounds([song, song], 6, 2)
  expect estimate.strictness(2) > estimate.strictness(1) + 2.0
  expect estimate.ability(leader(3)) > estimate.ability(leader(1)) + 1.5
}

test "one dancer's two roles are estimated apart" {
  leading = round_of([rated(1, (1, 2), (9, 5)), rated(1, (3, 4), (5, 5))])
  following = round_of([rated(1, (3, 1), (5, 2)), rated(1, (5, 4), (5, 5))])
  estimate = fit_rounds([leading, following, leading, following], 5, 1)
  expect estimate.ability(leader(1)) > 8.0 and estimate.ability(follower(1)) < 3.0
}

test "three teachers in one song say less than they do in three songs" {
  watches = [rated(1, (1, 2), (5, 5)), rated(2, (1, 2), (5, 5)), rated(3, (1, 2), (5, 5))]
  together = fit_rounds([round_of(watches)], 2, 3)
  apart = fit_rounds(watches.map(watch => round_of([watch])), 2, 3)
  expect apart.uncertainty(leader(1)) < together.uncertainty(leader(1))
}

fn standard_deviation(errors: [F64]) -> F64 {
  mean = errors.sum() / F64(errors.size)
  (errors.sum(error => (error - mean).powi(2)) / F64(errors.size)).sqrt()
}

// Dancers 1 to 50 lead, and 51 to 100 follow, in five songs.
test "known abilities, strictness and influence are recovered from noisy scores" {
  influence = each(0.0, 0.25, 0.5)
  var rng = random.new(each(1, 2, 3))
  abilities = List.filled_by(100, _ => 1.5 * rng.normal())
  strictnesses = [-1.5, -0.5, 0.0, 0.5, 1.5]

  var rounds = List<Round>(), followers = List.filled_by(50, at => 51 + at)
  for _ in 0..5 {
    rng.shuffle(edit followers)
    rounds.push(round_of(List.filled_by(50, at => {
      teacher = rng.below(5)
      (lead, follow) = (abilities[at], abilities[followers[at] - 1])
      scores = [lead + influence * follow, follow + influence * lead].map(dancing => {
        (5.5 + dancing - strictnesses[teacher] + 0.8 * rng.normal()).round().to_int_clamped(1, 10)
      })

      rated(teacher + 1, (at + 1, followers[at]), (scores[0], scores[1]))
    })))
  }

  sightings = evidence.sightings_in(rounds)
  estimate = fit(sightings, 100, 5)
  errors = List.filled_by(50, at => estimate.ability(leader(at + 1)) - abilities[at])
  plain_errors = List.filled_by(50, at => {
    own = sightings.filter(sighting => sighting.entry == leader(at + 1))
    own.sum(sighting => F64(sighting.score)) / 5.0 - abilities[at]
  })

  error = standard_deviation(errors)
  expect error < 0.5 and error < 0.8 * standard_deviation(plain_errors)
  expect 0.7 * error < estimate.uncertainty(leader(1)) < 1.4 * error
  expect (estimate.influence - influence).abs() < 0.1
  for at, strictness in strictnesses {
    expect (estimate.strictness(at + 1) - strictness).abs() < 0.4
  }
}
