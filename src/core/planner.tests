// Most of these tests play whole evenings with simulator.tests, which checks each round's rules.
import random
import ./audition { DancerNumber, Decision, Entry }
import ./placement
import ./round { Couple }
import ./samples {
  audition_of, one_look, random_rounds, rated, rescored, songs_of, two_levels, with_students,
}
import ./setup { Level, Setup, SongCount }
import ./sides { Side }
import ./simulator { Evening, evening_of }

// ## Full camps

// Plays an evening, and returns how many of its 106 entries get their true level.
fn sort_a_hundred(seed: Int) -> Int {
  levels = List.filled_by(4, at => Level { name: "Level {at}", min_per_role: 8, max_per_role: 18 })
  roles = "L".repeat(40) + "F".repeat(54) + "B".repeat(6)
  var evening = evening_of(audition_of(Setup { name: "Camp", levels }, roles, 8), seed)
  expect evening.play_to_the_end() == :all_settled
  expect evening.rounds.size <= 20

  // The last rounds are for the few who are near a boundary.
  expect evening.rounds[0].couples.size == 46
    and evening.rounds[evening.rounds.size - 1].couples.size <= 10

  placed = placement.place(evening.audition, evening.rounds)
  var misses = List<Int>()
  for role in Role.all {
    var by_truth = evening.audition.dancers_in(role)
      .sorted_by(dancer => -evening.abilities[dancer - 1][Int(role)])
    for level, class in placed.classes(role) {
      for _ in class {
        dancer = by_truth.pop() else panic("everyone is in one class")
        misses.push(
          ((placed.level_of(Entry { dancer, role }) else panic("it's placed")) - level).abs()
        )
      }
    }
  }

  expect misses.size == 106 and misses.all(miss => miss <= 1)
  misses.count(miss => miss == 0)
}

// One evening gets 90 right, give or take 4 by luck, so the accuracy is judged over ten. Each
// also has a floor, so that nine good evenings can't hide a bad one.
test "a hundred dancers are sorted in one evening" {
  set_time_limit(120s)
  right = List.filled_by(10, at => sort_a_hundred(at + 1))
  expect right.sum() >= 10 * 87
  expect right.all(count => count >= 74)
}

test "in a full camp, going from the worst scores to the best in one role hardly moves the other" {
  set_time_limit(120s)
  roles = "B".repeat(6) + "L".repeat(40) + "F".repeat(54)
  var evening = evening_of(audition_of(two_levels(), roles, 8), each(1, 2))
  expect evening.play_to_the_end() == :all_settled
  for dancer in 1..=6 {
    for role in Role.all {
      (own, other) = (Entry { dancer, role }, Entry { dancer, role: role.other() })
      worst = Standings.of(evening.audition, rescored(evening.rounds, own, 1)).fitted
      best = Standings.of(evening.audition, rescored(evening.rounds, own, 10)).fitted
      expect best.ability(own) - worst.ability(own) > 7.0
      expect (best.ability(other) - worst.ability(other)).abs() < 0.2
    }
  }
}

test "a camp that's short of one role makes good use of those who have both" {
  set_time_limit(120s)
  (scarce, crowded) = each(("L", "F"), ("F", "L"))
  levels = List.filled_by(5, at => Level { name: "Level {at}" })
  roles = scarce.repeat(35) + crowded.repeat(55) + "B".repeat(10)
  var evening = evening_of(audition_of(Setup { name: "Camp", levels }, roles, 6), each(1, 2))
  expect evening.play_to_the_end() == :all_settled
  expect placement.place(evening.audition, evening.rounds) succeeds
}

test "a camp is seen in good time when everyone in the scarce role also has the other" {
  set_time_limit(120s)
  (both, songs) = each((30, 25), (4, 120))
  levels = List.filled_by(4, at => Level { name: "Level {at}" })
  roles = "B".repeat(both) + each("F", "L").repeat(100 - both)
  var evening = evening_of(audition_of(Setup { name: "Camp", levels }, roles, 8), 1)
  while evening.steps_left() > 0 { evening.play_song() }
  expect evening.rounds.size <= songs
  expect evening.play_to_the_end() == :all_settled
}

// ## Single rounds

test "someone crosses over to partner a dancer who would sit out, but not to unseat one" {
  // Both leaders are near the boundary, and dancer 1 has yet to be seen as a follower.
  rounds = songs_of([(1, 3), (2, 3)])

  partnered = next_round(audition_of(one_look(), "BL-FF", 1), rounds)
  expect partnered.couples.map(couple => couple.leader) == [1, 2]
  expect partnered.turns_off == [1] and partnered.sitting_out().is_empty()

  alone = next_round(audition_of(one_look(), "BL-F", 1), rounds)
  expect alone.couples == [Couple { leader: 2, follower: 4 }] and alone.sitting_out() == [1]
}

test "no place is kept for a helper while a new partner is being assessed in that role" {
  // Leader 1 has met followers 3 and 4, but not 2, who leads this time. Follower 5 is settled.
  setup = Setup { name: "Camp", levels: [Level { name: "All" }], required_teachers: 1 }
  rounds = songs_of([(1, 3), (1, 4), (6, 3), (6, 4), (6, 2), (7, 2), (6, 5), (7, 5), (8, 5)])
  round = next_round(audition_of(setup, "LBFFF---", 1), rounds)
  expect round.couples.map(couple => couple.leader) == [1, 2]
  expect round.couples.map(couple => couple.follower).sorted() == [3, 4]

  // If 2 only leads, the helper is the one new partner that 1 can have.
  kept = next_round(audition_of(setup, "LLFFF---", 1), rounds)
  expect kept.couples.has(Couple { leader: 1, follower: 5 }) and kept.sitting_out() == [3]
}

test "someone who crosses to a role that they aren't assessed in doesn't take the kept helper" {
  // Leader 2 has met followers 1 and 3, and needs helper 4. As a leader, dancer 1 has met only 3,
  // and can never have enough partners. Followers 1 and 3 still lack a teacher.
  setup = Setup { name: "Camp", levels: [Level { name: "All" }] }
  rounds = songs_of([(2, 1), (5, 1), (6, 1), (2, 3), (5, 3), (1, 3), (1, 3), (5, 4), (6, 4)])
    + songs_of([(7, 4)], teacher: 2)

  round = next_round(audition_of(setup, "BLFF---", 2), rounds)
  expect round.turns_off == [1]
  expect round.couples == [Couple { leader: 1, follower: 3 }, Couple { leader: 2, follower: 4 }]
}

test "someone who has yet to follow isn't kept leading for those who are near a boundary" {
  // Dancers 1 and 2 are settled as leaders. Followers 2 and 3 are alike, and 1 has never followed.
  audition = audition_of(one_look(), "BBF", 1)
  var rounds = songs_of([(1, 2), (1, 3)], scores: (10, 5)) + songs_of([(2, 3)], scores: (1, 5))

  // Nothing more is rated, so 2 should lead, and 1 and 3 should take turns to follow.
  for _ in 0..12 { rounds.push(next_round(audition, rounds)) }
  couples = rounds[3..].flat_map(round => round.couples)
  expect couples.count(couple => couple.leader == 1) == 0
  expect couples.count(couple => couple.follower == 1) == 6
}

test "a matching that leaves out someone who is being assessed is caught" {
  called = Sides {
    leaders: Side { assessed: [1], helpers: [2] },
    followers: Side { assessed: [3], helpers: [4] },
  }

  expect is_everyone_paired(called, [Couple { leader: 1, follower: 3 }])
  for (leader, follower) in [(2, 3), (1, 4), (3, 1)] {
    expect not is_everyone_paired(called, [Couple { leader, follower }])
  }
}

test "there's no round without dancers, partners or teachers" {
  expect next_round(audition_of(two_levels(), "", 2), []) fails :does_not_fit(:leader, :headcount)
  expect next_round(audition_of(two_levels(), "LLFF", 2), []) fails :too_few_partners
  expect next_round(audition_of(two_levels(), "LLLFFF", 1), []) fails :too_few_teachers
}

// ## Small, awkward camps

table Kind  | letter: Str {
  leads     | "L"
  follows   | "F"
  both      | "B"
  withdrawn | "-"
}

type Kinds = List<Kind> where it.size <= 7
type Few = Int where 1 <= it <= 4

// Something that happens during the evening.
type Event =
  | song
  | careless_song
  | change_roles(Few, Kind)
  | toggle_teacher(Few)
  | latecomer(Kind)
  | change_limits(Few, Few, Few)
  | decide_some
  | list_students

type Events = List<Event> where it.size <= 8

fn small_setup(required_partners: Few, required_teachers: Few, couples_per_teacher: Few) -> Setup {
  levels = List.filled_by(2, at => Level { name: "Level {at}", min_per_role: 0 })
  Setup {
    name: "Camp",
    levels,
    required_partners,
    required_teachers,
    couples_per_teacher,
    max_songs: 5,
  }
}

test "an evening in which nothing is rated ends at the limit" {
  var evening = evening_of(audition_of(two_levels(), "LLLFFF", 2), 1)
  for _ in 0..200 { evening.play_song(forgetting: 1.0) }
  expect evening.play_song() fails :too_many_rounds
}

test "every mix of roles is placed, if it has enough partners for everyone" {
  set_time_limit(120s)
  (leaders, followers, both, partners) = (each(0..4), each(0..4), each(0..5), each(1..5))
  roles = "L".repeat(leaders) + "B".repeat(both) + "F".repeat(followers)
  var evening = evening_of(audition_of(small_setup(partners, 2, 1), roles, 2), 1)

  // Someone in both roles has one partner fewer to choose from.
  fewest = if both > 0 { min(leaders, followers) + both - 1 } else { min(leaders, followers) }
  if fewest >= partners or roles.is_empty() {
    expect evening.play_to_the_end() == :all_settled
    expect placement.place(evening.audition, evening.rounds) succeeds
  } else {
    expect evening.play_to_the_end() == :too_few_partners
    expect placement.place(evening.audition, evening.rounds) fails :not_seen_enough(_)
  }
}

// A place is seldom kept for a helper unless partners are nearly used up, so this takes many camps.
test "camps in which someone has to meet nearly every partner are placed" {
  set_time_limit(120s)
  for seed in 0..1_000 {
    var rng = random.new(seed)
    (leaders, followers, both) = (rng.below(5), rng.below(5), 3 + rng.below(3))
    partners = min(leaders, followers) + both - 1 - rng.below(2)
    roles = "L".repeat(leaders) + "B".repeat(both) + "F".repeat(followers)
    setup = Setup { ..small_setup(1, 1, 1 + rng.below(4)), required_partners: partners }
    var evening = evening_of(audition_of(setup, roles, 1), seed)
    expect evening.play_to_the_end() == :all_settled
    expect placement.place(evening.audition, evening.rounds) succeeds
  }
}

test "no whole rotation goes by without a step toward everyone being seen enough" {
  set_time_limit(120s)
  for seed in 0..300 {
    var rng = random.new(seed)
    (scarce, crowded) = if rng.chance(0.5) { ("L", "F") } else { ("F", "L") }
    roles =
      scarce.repeat(rng.below(2)) + "B".repeat(2 + rng.below(4)) + crowded.repeat(rng.below(10))
    setup = small_setup(1 + rng.below(3), 1 + rng.below(2), 1 + rng.below(4))
    var evening = evening_of(audition_of(Setup { ..setup, max_songs: 200 }, roles, 2), seed)
    evening.play_until_seen()
  }
}

test "an evening ends whoever comes and goes" (
  kinds: Kinds,
  limits: (Few, Few, Few),
  events: Events,
  seed: u8,
) {
  setup = small_setup(limits.0, limits.1, limits.2)
  roles = "LFB" + kinds.map(kind => kind.letter).join("")
  var evening = evening_of(audition_of(setup, roles + "B", 4), seed)
  for event in events {
    match event {
      :song => evening.play_song() catch _ {}
      :careless_song => evening.play_song(forgetting: 0.5) catch _ {}
      :change_roles(number, kind) =>
        evening.audition.change_dancer(number, audition_of(setup, kind.letter, 0).dancers[0])
      :toggle_teacher(number) => {
        edit teacher = evening.audition.teachers[number - 1]
        teacher.is_watching = not teacher.is_watching
      }
      :latecomer(kind) => {
        evening.audition.dancers += audition_of(setup, kind.letter, 0).dancers
        evening.abilities.push([evening.rng.normal(), evening.rng.normal()])
      }
      :change_limits(partners, teachers, couples) =>
        evening.audition.setup = small_setup(partners, teachers, couples)
      :decide_some => evening.decide_some()
      :list_students => evening.list_students()
    }
  }

  reason = evening.check_ends_with_everyone_seen()
  if reason is :all_settled {
    expect placement.place(evening.audition, evening.rounds) succeeds
  }
}

// ## A teacher's own students

test "a place is kept for the only partner with whom a dancer can be watched" {
  // Followers 2 and 3 are near the boundary, and 4 is settled. Leader 1 has yet to be seen.
  var audition = audition_of(one_look(), "LFFFL", 2)
  audition.decisions[Entry { dancer: 4, role: :follower }] = Decision { level: "Upper" }
  audition.decisions[Entry { dancer: 5, role: :leader }] = Decision { level: "Upper" }
  rounds = songs_of([(5, 2), (5, 3), (5, 4)])
  expect next_round(audition, rounds).couples.map(couple => couple.follower).sorted() == [2, 3]

  round = next_round(with_students(audition, [[1], [2, 3]]), rounds)
  expect round.couples == [Couple { leader: 1, follower: 4 }, Couple { leader: 5, follower: 3 }]
  expect round.sitting_out() == [2]
}

// Dancer `helper` has both roles, and is decided in them. The last two dancers have withdrawn.
fn evening_with_helper(roles: Str, helper: DancerNumber, lists: [List<DancerNumber>]) -> Evening {
  var evening = evening_of(with_students(audition_of(one_look(), roles, 2), lists), 1)
  evening.rounds = songs_of([(helper, roles.size), (roles.size - 1, helper)])
  for role in Role.all {
    evening.audition.decisions[Entry { dancer: helper, role }] = Decision { level: "Upper" }
  }

  evening
}

test "two who are near a boundary, and can't be watched together, take turns with the helper" {
  var evening = evening_with_helper("LFB--", 3, [[1], [2]])
  evening.rounds += songs_of([(1, 5), (4, 2)])
  expect next_round(evening.audition, evening.rounds).sitting_out().size == 1
  expect evening.play_to_the_end() == :all_settled
}

test "someone is switched if the helper would wait for couples that can't be watched" {
  // Dancers 1 and 2 have yet to lead. As followers, they're near the boundary, like 3 and 4.
  var evening = evening_with_helper("BBFFB--", 5, [[1, 2], [3, 4]])
  evening.rounds += songs_of([(6, 1), (6, 2), (6, 3), (6, 4)])
  expect evening.play_to_the_end() == :all_settled
}

test "nobody loses their turn just so that a song can be watched" {
  // Dancers 1 and 3 can only be watched with 2, whose turn it is to sit out as a follower.
  audition = with_students(audition_of(one_look(), "LBF", 2), [[1], [3]])
  var evening = evening_of(audition, 1)
  evening.rounds = [
    Round.of([Couple { leader: 2, follower: 3 }], [1], [rated(1, (2, 3), (5, 5))])
      else panic("nobody dances twice"),
  ]
  evening.play_song()
  expect evening.rounds[1].watches.is_empty() and evening.rounds[1].sitting_out() == [2]
  expect evening.play_to_the_end() == :all_settled
}

// In half of these camps, the lists come after some songs in which anyone danced with anyone.
fn camp_with_students(seed: Int, max_songs: SongCount) -> Evening {
  var rng = random.new(seed)
  roles = "L".repeat(rng.below(6)) + "B".repeat(rng.below(5)) + "F".repeat(rng.below(6))
  setup = small_setup(1 + rng.below(3), 1 + rng.below(3), 1 + rng.below(4))
  var evening = evening_of(audition_of(Setup { ..setup, max_songs }, roles, 1 + rng.below(5)), seed)
  if rng.chance(0.5) {
    evening.rounds = random_rounds(roles.size, evening.audition.teachers.size, rng.below(6), seed)
  }

  evening.list_students()
  evening
}

test "whatever the lists, an evening ends with everyone seen who can be" {
  set_time_limit(120s)
  for seed in 0..1_000 {
    var evening = camp_with_students(seed, max_songs: 5)
    _ = evening.check_ends_with_everyone_seen()
  }
}

test "whatever the lists, no whole rotation goes by without a step toward being seen enough" {
  set_time_limit(120s)
  for seed in 0..1_000 {
    var evening = camp_with_students(seed, max_songs: 200)
    evening.play_until_seen()
  }
}

test "the dancer who is named is the lowest of either role whom clearing the lists would help" {
  var audition = audition_of(Setup { ..one_look(), max_songs: 1 }, "FLLF", 2)
  audition.teachers[0].students = Set.of([1, 2])
  audition.teachers[1].is_watching = false
  rounds = songs_of([(3, 4)]) + songs_of([(3, 4)], teacher: 2)
  expect next_round(audition, rounds) fails :held_up_by_lists(Entry { dancer: 1, role: :follower })

  // Teacher 2 saw dancer 2 before going home, but nothing would give dancer 1 a second teacher.
  audition.setup.required_teachers = 2
  later = rounds + songs_of([(2, 4)], teacher: 2)
  expect next_round(audition, later) fails :held_up_by_lists(Entry { dancer: 2, role: :leader })
}

test "the lists are blamed exactly when clearing them gets someone seen enough" {
  set_time_limit(120s)
  for seed in 0..1_000 {
    var evening = camp_with_students(seed, max_songs: 5)
    evening.audition.teachers[0].is_watching = evening.rng.chance(0.7)
    reason = evening.play_to_the_end()
    if reason is :too_few_partners { continue }

    before = Standings.of(evening.audition, evening.rounds).entries
    for edit teacher in evening.audition.teachers { teacher.students.clear() }
    _ = evening.play_to_the_end()
    after = Standings.of(evening.audition, evening.rounds).entries
    freed =
      before.keys().filter(entry => before[entry].level is none and after[entry].level is not none)
    if reason is :held_up_by_lists(named) {
      expect freed.has(named) and freed.all(entry => entry.dancer >= named.dancer)
    } else {
      expect freed.is_empty()
    }
  }
}

// ## Partners who are nearly used up

test "a camp with one listed student ends, however it's numbered and whichever role is short" {
  set_time_limit(120s)
  (single, at, student) = (each("F", "L"), each(0..6), each(1..=6))
  setup = Setup { ..small_setup(4, 2, 1), levels: [Level { name: "All" }] }
  audition = audition_of(setup, "B".repeat(at) + single + "B".repeat(5 - at), 2)
  var evening = evening_of(with_students(audition, [[], [student]]), 1)
  _ = evening.check_ends_with_everyone_seen()
  expect evening.rounds.size < 40
}

// A camp late in its evening. A few dancers have each led all of a few others, and need one partner
// more. Many have both roles, and some were seen enough with the last four dancers, who have left.
fn camp_near_its_end(seed: Int) -> Evening {
  var rng = random.new(seed)
  (leading, following, idle) = (1 + rng.below(3), 1 + rng.below(3), 1 + rng.below(2))
  count = leading + following + idle
  var order: List<DancerNumber> = List.filled_by(count, at => at + 1)
  rng.shuffle(edit order)
  (leaders, followers) = (order[..leading], order[leading..leading + following])
  roles = List.filled_by(count, at => {
    if rng.chance(0.6) { return "B" }
    is_leader = leaders.has(at + 1) or (not followers.has(at + 1) and rng.chance(0.5))
    if is_leader { "L" } else { "F" }
  })

  var met = List<(DancerNumber, DancerNumber)>()
  for leader in leaders {
    for follower in followers { met.push((leader, follower)) }
  }

  for dancer in order {
    for gone in count + 1..=count + 4 {
      if not leaders.has(dancer) and rng.chance(0.9) { met.push((dancer, gone)) }
      if not followers.has(dancer) and rng.chance(0.9) { met.push((gone, dancer)) }
    }
  }

  setup = Setup { ..small_setup(max(leading, following) + 1, 1, 1 + rng.below(2)), max_songs: 8 }
  var evening = evening_of(audition_of(setup, roles.join("") + "----", 2), seed)
  evening.rounds = songs_of(met)
  evening.decide_some()
  if rng.chance(0.25) { evening.list_students() }
  evening
}

test "whoever has met whom, an evening ends with everyone seen who can be" {
  set_time_limit(120s)
  for seed in 0..1_000 {
    var evening = camp_near_its_end(seed)
    _ = evening.check_ends_with_everyone_seen()
  }
}
