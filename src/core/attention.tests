import ./audition { DancerNumber }
import ./round { Round }
import ./samples { audition_of, rated, round_of, two_levels, with_students }
import ./setup { CoupleCount, Level }

// Leaders 1 to 3 dance with followers 4 to 6, in order. Returns each watch's teacher and leader.
fn watches_for(
  setup: Setup,
  teachers: [TeacherNumber],
  rounds: [Round],
  students: List<List<DancerNumber>> = [],
) -> List<(Int, Int)> {
  audition = with_students(audition_of(setup, "LLLFFF", 4), students)
  couples = List.filled_by(3, at => Couple { leader: at + 1, follower: at + 4 })
  assign(couples, teachers, Standings.of(audition, rounds), audition)
    .map(watch => (Int(watch.teacher), Int(watch.couple.leader)))
}

fn watching(couples_per_teacher: CoupleCount) -> Setup {
  Setup { ..two_levels(), couples_per_teacher }
}

test "teachers spread out before they double up, and none has too much to watch" {
  expect watches_for(watching(1), [1, 2, 4], []) == [(1, 1), (2, 2), (4, 3)]
  expect watches_for(watching(2), [3], []) == [(3, 1), (3, 2)]
  expect watches_for(watching(10), [1, 2], []).sorted()
    == [(1, 1), (1, 2), (1, 3), (2, 1), (2, 2), (2, 3)]
}

test "whoever has been seen least is watched first" {
  rounds = [round_of([rated(2, (1, 5), (5, 5)), rated(2, (2, 4), (5, 5))])]
  expect watches_for(watching(1), [1], rounds) == [(1, 3)]
}

test "a couple gets a teacher who hasn't seen them" {
  rounds = [
    round_of([
      rated(1, (1, 4), (5, 5)),
      rated(2, (2, 5), (5, 5)),
      rated(1, (3, 6), (5, 5)),
      rated(2, (3, 6), (5, 5)),
    ]),
  ]
  expect watches_for(watching(1), [1, 2], rounds) == [(2, 1), (1, 2)]
}

test "nobody watches a couple who are both settled" {
  setup = Setup {
    name: "Camp",
    levels: [Level { name: "All" }],
    required_partners: 1,
    required_teachers: 1,
  }

  rounds = [round_of([rated(1, (1, 4), (5, 5)), rated(1, (2, 5), (5, 5))])]
  expect watches_for(setup, [1], rounds) == [(1, 3)]
}

test "a teacher steps aside for a student in either role, and watches another couple instead" {
  expect watches_for(watching(1), [1], [], students: [[1]]) == [(1, 2)]
  expect watches_for(watching(1), [1], [], students: [[4, 2]]) == [(1, 3)]
  expect watches_for(watching(10), [1, 2], [], students: [[1, 5, 3], [6]]) == [(2, 1), (2, 2)]
}

test "a teacher steps aside for a student who is only helping" {
  setup = Setup { name: "Camp", levels: [Level { name: "All" }], required_partners: 1 }
  rounds = [round_of([rated(3, (1, 5), (5, 5)), rated(4, (1, 5), (5, 5))])]
  expect watches_for(setup, [1], rounds) == [(1, 1), (1, 2), (1, 3)]
  expect watches_for(setup, [1], rounds, students: [[1, 5]]) == [(1, 3)]
}
