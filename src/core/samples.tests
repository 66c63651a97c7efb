// Short ways to write auditions and rounds in tests.
import random
import ./audition { Audition, Dancer, DancerNumber, Entry, Teacher, TeacherNumber }
import ./round { Couple, Round, Score, Scores, Watch }
import ./setup { Level, Setup }

pub fn leader(dancer: DancerNumber) -> Entry { Entry { dancer, role: :leader } }
pub fn follower(dancer: DancerNumber) -> Entry { Entry { dancer, role: :follower } }

pub fn two_levels() -> Setup {
  Setup { name: "Camp", levels: [Level { name: "Lower" }, Level { name: "Upper" }] }
}

// A setup in which one rating is enough for a dancer to be placed.
pub fn one_look() -> Setup {
  Setup { ..two_levels(), required_partners: 1, required_teachers: 1 }
}

// Each letter of `roles` is a dancer: L leads, F follows, B does both and - has withdrawn.
pub fn audition_of(setup: Setup, roles: Str, teacher_count: Size) -> Audition {
  dancers = roles.bytes.map(letter => Dancer {
    name: "Dancer",
    roles: match letter {
      'L' => [:leader]
      'F' => [:follower]
      'B' => [:leader, :follower]
      else => []
    },
  })

  teachers = List.filled(teacher_count, Teacher { name: "Teacher", is_watching: true })
  Audition { setup, dancers, teachers }
}

// `lists` has the students of teacher 1, then of teacher 2, and so on.
pub fn with_students(take audition: Audition, lists: [List<DancerNumber>]) -> Audition {
  for at, students in lists { audition.teachers[at].students = Set.of(students) }
  audition
}

// A list for each teacher. In some camps they're nearly empty, and in some they have most dancers.
pub fn random_lists(edit rng: random.Rng, audition: Audition) -> List<List<DancerNumber>> {
  chance = 0.7 * rng.float()
  everyone: List<DancerNumber> = List.filled_by(audition.dancers.size, at => at + 1)
  audition.teachers.map(_ => everyone.filter(_ => rng.chance(chance)))
}

pub fn unrated(teacher: TeacherNumber, couple: (DancerNumber, DancerNumber)) -> Watch {
  Watch { teacher, couple: Couple { leader: couple.0, follower: couple.1 } }
}

// `couple` and `scores` each have the leader's first.
pub fn rated(
  teacher: TeacherNumber,
  couple: (DancerNumber, DancerNumber),
  scores: (Score, Score),
) -> Watch {
  Watch { ..unrated(teacher, couple), scores: Scores { leader: scores.0, follower: scores.1 } }
}

// A round in which just the watched couples dance.
pub fn round_of(watches: [Watch]) -> Round {
  var couples = List<Couple>()
  for watch in watches { couples.push_unique(watch.couple) }
  Round.of(couples, [], watches) else panic("someone dances twice")
}

// One song for each couple, in which `teacher` gives them `scores`.
pub fn songs_of(
  couples: [(DancerNumber, DancerNumber)],
  teacher: TeacherNumber = 1,
  scores: (Score, Score) = (5, 5),
) -> List<Round> {
  couples.map(couple => round_of([rated(teacher, couple, scores)]))
}

pub type Songs = Int where 0 <= it <= 20

// Songs in which dancers take either role, and get any score at all. Some couples are watched by
// several teachers and some by none, and one rating in five is forgotten.
pub fn random_rounds(
  dancer_count: Size,
  teacher_count: Size,
  songs: Songs,
  seed: Int,
) -> List<Round> {
  var rng = random.new(seed), order = List.filled_by(dancer_count, at => at + 1)
  var rounds = List<Round>()
  for _ in 0..songs {
    rng.shuffle(edit order)
    var watches = List<Watch>()
    for at in 0..dancer_count / 2 {
      couple = (order[2 * at], order[2 * at + 1])
      for teacher in 1..=teacher_count {
        if rng.chance(0.5) { continue }
        scores = (1 + rng.below(10), 1 + rng.below(10))
        watches.push(
          if rng.chance(0.2) { unrated(teacher, couple) } else { rated(teacher, couple, scores) }
        )
      }
    }

    rounds.push(round_of(watches))
  }

  rounds
}

// The same songs, with each watch changed.
pub fn rewritten(rounds: [Round], change: fn(edit Watch)) -> List<Round> {
  rounds.map(round => {
    var watches = copy round.watches
    for edit watch in watches { change(edit watch) }
    round_of(watches)
  })
}

// The same songs, in which every score that the entry got is `score`.
pub fn rescored(rounds: [Round], entry: Entry, score: Score) -> List<Round> {
  rewritten(rounds, watch => {
    if watch.couple.dancer(entry.role) != entry.dancer { return }
    edit scores = watch.scores else return
    if entry.role is :leader { scores.leader = score } else { scores.follower = score }
  })
}
