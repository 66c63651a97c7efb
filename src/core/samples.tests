// Short ways to write auditions and rounds in tests.
import ./audition { Audition, Dancer, DancerNumber, Entry, Teacher, TeacherNumber }
import ./round { Couple, Round, Score, Scores, Watch }
import ./setup { Level, Setup }

pub fn leader(dancer: DancerNumber) -> Entry { Entry { dancer, role: :leader } }
pub fn follower(dancer: DancerNumber) -> Entry { Entry { dancer, role: :follower } }

pub fn two_levels() -> Setup {
  Setup { name: "Camp", levels: [Level { name: "Lower" }, Level { name: "Upper" }] }
}

// Each letter of `roles` is a dancer: L leads, F follows, B does both and - has withdrawn.
pub fn audition_of(setup: Setup, roles: Str, teacher_count: Size) -> Audition {
  dancers = roles.bytes.map(letter => Dancer {
    name: "Dancer",
    roles: match letter {
      'L' => [:leader]
      'F' => [:follower]
      'B' => [:leader, :follower]
      else => []
    },
  })

  teachers = List.filled(teacher_count, Teacher { name: "Teacher", is_watching: true })
  Audition { setup, dancers, teachers }
}

pub fn unrated(teacher: TeacherNumber, couple: (DancerNumber, DancerNumber)) -> Watch {
  Watch { teacher, couple: Couple { leader: couple.0, follower: couple.1 } }
}

// `couple` and `scores` each have the leader's first.
pub fn rated(
  teacher: TeacherNumber,
  couple: (DancerNumber, DancerNumber),
  scores: (Score, Score),
) -> Watch {
  Watch { ..unrated(teacher, couple), scores: Scores { leader: scores.0, follower: scores.1 } }
}

// A round in which just the watched couples dance.
pub fn round_of(watches: [Watch]) -> Round {
  var couples = List<Couple>()
  for watch in watches { couples.push_unique(watch.couple) }
  Round.of(couples, [], watches) else panic("someone dances twice")
}
