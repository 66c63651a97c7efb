import random
import ./audition { Decision, TeacherNumber }
import ./decisions
import ./round { Score }
import ./samples {
  Songs, audition_of, follower, leader, one_look, random_rounds, rated, round_of, two_levels,
}
import ./setup { Level, Setup }
import ./standings { Standings }

// Classes as an earlier version might have published them.
pub fn published_as(leaders: [List<DancerNumber>], followers: [List<DancerNumber>]) -> Placement {
  Placement { leaders, followers }
}

fn needing(required_partners: Int, required_teachers: Int) -> Setup {
  Setup { ..two_levels(), required_partners, required_teachers }
}

// Leaders 1 and 2 each dance with followers 3 and 4. The strong ones are 1 and 4.
fn two_songs() -> List<Round> {
  [
    round_of([rated(1, (1, 3), (8, 3)), rated(1, (2, 4), (3, 8))]),
    round_of([rated(2, (1, 4), (9, 9)), rated(2, (2, 3), (2, 2))]),
  ]
}

test "the stronger dancers of each role go to the higher level" {
  expect place(audition_of(needing(2, 2), "LLFF", 2), two_songs())
    == Placement { leaders: [[2], [1]], followers: [[3], [4]] }
}

test "nobody is placed while anyone lacks partners or teachers" {
  expect place(
    audition_of(each(needing(3, 2), needing(2, 3)), "LLFF", 3),
    two_songs(),
  ) fails :not_seen_enough(_)
  expect place(audition_of(needing(2, 2), "LLFFF", 2), two_songs()) fails :not_seen_enough(Entry {
    dancer: 5,
    role: :follower,
  })

  expect place(audition_of(needing(2, 2), "LBFF", 2), two_songs()) fails :not_seen_enough(Entry {
    dancer: 2,
    role: :follower,
  })
}

test "someone who withdraws isn't placed, but still counts as a partner" {
  one_level = Setup { ..needing(2, 2), levels: two_levels().levels[..1] }
  placement = place(audition_of(one_level, "LL-F-", 2), two_songs())
  expect placement == Placement { leaders: [[2, 1]], followers: [[4]] }
  expect placement.level_of(follower(3)) is none

  expect place(audition_of(needing(2, 2), "LL-F", 2), two_songs()) fails :does_not_fit(
    :follower, :headcount,
  )
}

test "someone in both roles can be in a different level for each" {
  rounds = [round_of([rated(1, (1, 2), (9, 8))]), round_of([rated(1, (2, 1), (3, 2))])]
  placement = place(audition_of(one_look(), "BB", 1), rounds)
  expect placement.level_of(leader(1)) == 1 and placement.level_of(follower(1)) == 0
}

test "in an exact tie, whoever registered first goes higher" {
  rounds = [round_of([rated(1, (1, 3), (5, 5)), rated(1, (2, 4), (5, 5))])]
  expect place(audition_of(one_look(), "LLFF", 1), rounds)
    == Placement { leaders: [[2], [1]], followers: [[4], [3]] }
}

// The claim on the order of the classes would also hold if an ability were NaN.
test "whatever the scores, the published classes are the ones that the standings showed" (
  songs: Songs,
  seed: u16,
) {
  levels = List.filled_by(3, at => Level { name: "Level {at}", share: at + 1 })
  audition = audition_of(Setup { ..one_look(), levels }, "BBBBBB", 3)
  rounds = random_rounds(6, 3, songs, seed)
  so_far = Standings.of(audition, rounds)
  placed = place(audition, rounds) catch refusal {
    expect refusal is :not_seen_enough(entry) and so_far.entries[entry].level is none
    return
  }

  for entry, standing in so_far.entries {
    expect placed.level_of(entry) == standing.level
    expect -10.0 < so_far.fitted.ability(entry) < 20.0
    expect 0.0 < so_far.fitted.uncertainty(entry) < 10.0
  }
}

test "of two who dance alike with the same partners, the one with better scores is placed higher" (
  scores: (Score, Score, Score),
  follower_score: Score,
) {
  (first, second, shared_score) = scores
  rounds = [
    round_of([rated(1, (1, 3), (first, follower_score)), rated(1, (2, 4), (shared_score, 5))]),
    round_of([rated(1, (2, 3), (second, follower_score)), rated(1, (1, 4), (shared_score, 5))]),
  ]

  placed = place(audition_of(needing(2, 1), "LLFF", 1), rounds)
  if first != second { expect placed.level_of(leader(1)) == Int(first > second) }
}

// Songs in which `dancer` takes `role`, one for each partner, teacher and pair of scores.
fn songs_for(
  dancer: DancerNumber,
  role: Role,
  partners: [DancerNumber],
  teachers: [TeacherNumber],
  scores: [(Score, Score)],
) -> List<Round> {
  List.filled_by(partners.size, at => {
    couple = if role is :leader { (dancer, partners[at]) } else { (partners[at], dancer) }
    round_of([rated(teachers[at], couple, scores[at])])
  })
}

test "those with the same partners, teachers and scores are placed in the order they registered" (
  songs: Songs,
  seed: u16,
  role: Role,
) {
  // Dancers 1 to 6 have left, after dancing with each other and with 7 to 10.
  var rng = random.new(seed), rounds = random_rounds(6, 3, songs, seed)
  var partners: List<DancerNumber> = List.filled_by(3 + songs, _ => 1 + rng.below(6))
  var teachers: List<TeacherNumber> = partners.map(_ => 1 + rng.below(3))
  var scores: List<(Score, Score)> = partners.map(_ => (1 + rng.below(10), 1 + rng.below(10)))
  for dancer in 7..=10 {
    rng.shuffle(edit partners)
    rng.shuffle(edit teachers)
    rng.shuffle(edit scores)
    rounds += songs_for(dancer, role, partners, teachers, scores)
  }

  rng.shuffle(edit rounds)
  levels = List.filled_by(4, at => Level { name: "Level {at}", min_per_role: 0 })
  roles = if role is :leader { "------LLLL" } else { "------FFFF" }
  audition = audition_of(Setup { ..one_look(), levels }, roles, 3)
  expect place(audition, rounds).classes(role) == [[10], [9], [8], [7]]

  fitted = Standings.of(audition, rounds).fitted
  abilities = audition.dancers_in(role).map(dancer => fitted.ability(Entry { dancer, role }))
  expect abilities.all(ability => ability == abilities[0])
}

test "one more point in two hundred songs isn't a tie" {
  song = round_of([rated(1, (1, 3), (5, 5)), rated(1, (2, 4), (5, 5))])
  last = round_of([rated(1, (1, 3), (5, 5)), rated(1, (2, 4), (6, 5))])
  expect place(audition_of(one_look(), "LLFF", 1), List.filled(199, song) + [last]).leaders
    == [[1], [2]]
}

test "a tie that was published the other way round isn't a move" {
  rounds = [round_of([rated(1, (1, 3), (5, 5)), rated(1, (2, 4), (5, 5))])]
  published = Placement { leaders: [[1], [2]], followers: [[4], [3]] }
  expect decisions.moves(audition_of(one_look(), "LLFF", 1), rounds, published).is_empty()
}

// ## Decisions

test "a decided dancer takes that level in that role alone, and another makes room" {
  var audition = audition_of(one_look(), "BB", 1)
  audition.decisions[leader(1)] = Decision { level: "Lower" }
  rounds = [round_of([rated(1, (1, 2), (9, 8))]), round_of([rated(1, (2, 1), (3, 2))])]
  expect place(audition, rounds) == Placement { leaders: [[1], [2]], followers: [[1], [2]] }

  audition.decisions[leader(2)] = Decision { level: "Lower" }
  expect place(audition, rounds) fails :does_not_fit(:leader, :decisions)
}

test "a decision doesn't place someone who hasn't been seen enough" {
  var audition = audition_of(needing(2, 2), "LLFFF", 2)
  audition.decisions[follower(5)] = Decision { level: "Upper" }
  expect place(audition, two_songs()) fails :not_seen_enough(Entry { dancer: 5, role: :follower })
}
