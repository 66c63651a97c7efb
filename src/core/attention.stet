// Tells each teacher which couples to watch. Watches are handed out one at a time, each time to the
// teacher and couple from which there's most to learn. A teacher steps aside for a couple that has
// one of their students in it.
import ./audition { Audition, Entry, Role, TeacherNumber }
import ./round { Couple, Watch }
import ./setup { Setup }
import ./standings { Standings }

// A step toward being seen enough is worth more than any second opinion. It's multiplied by the
// number of steps that are left, so that whoever has been seen least is watched first.
const step_value = 10_000
const opinion_value = 1_000

// The watches are in the order of `couples`.
pub fn assign(
  couples: [Couple],
  teachers: [TeacherNumber],
  so_far: Standings,
  audition: Audition,
) -> List<Watch> {
  claim every watch in result {
    couples.has(watch.couple) and teachers.has(watch.teacher) and watch.scores is none
  }

  claim every watch in result { not has_student(watch.couple, watch.teacher, audition) }

  var watchers = List.filled(couples.size, List<TeacherNumber>())
  var loads: List<Size> = List.filled(teachers.size, 0)

  // What the next watch would be worth, by couple and then by teacher.
  var values =
    couples.map(couple => teachers.map(teacher => value_of(couple, teacher, [], so_far, audition)))
  while best_watch(values, loads, audition.setup) is some((at, who)) {
    invariant every chosen in watchers {
      every teacher in chosen { teachers.has(teacher) }
    }

    invariant watchers.size == couples.size and values.size == couples.size
    invariant every i, chosen in watchers {
      every teacher in chosen { not has_student(couples[i], teacher, audition) }
    }

    invariant every i, by_teacher in values {
      by_teacher.size == teachers.size and every j, value in by_teacher {
        value == 0 or not has_student(couples[i], teachers[j], audition)
      }
    }

    watchers[at].push(teachers[who])
    loads[who] += 1
    values[at] =
      teachers.map(teacher => value_of(couples[at], teacher, watchers[at], so_far, audition))
  }

  var watches = List<Watch>()
  for at, couple in couples {
    invariant every watch in watches {
      couples.has(watch.couple) and teachers.has(watch.teacher) and watch.scores is none
    }

    invariant every watch in watches { not has_student(watch.couple, watch.teacher, audition) }

    for teacher in watchers[at] { watches.push(Watch { teacher, couple }) }
  }

  watches
}

spec fn has_student(couple: Couple, teacher: TeacherNumber, audition: Audition) -> Bool {
  audition.teachers.get(teacher - 1) is some(listed)
    and (listed.students.has(couple.leader) or listed.students.has(couple.follower))
}

// Returns the positions of a couple and a teacher, or none if no teacher who has room would learn
// anything. A tie goes to the teacher who has less to watch.
fn best_watch(values: [List<Int>], loads: [Size], setup: Setup) -> (Int, Int)? {
  claim if result is some((at, who)) { values[at][who] > 0 }

  var best: (Int, Int)? = none, best_rank = (0, 0)
  for at, by_teacher in values {
    // A watch that's worth nothing never beats the first rank, as no load is negative.
    invariant best_rank.0 > 0 or best_rank == (0, 0)

    for who, value in by_teacher {
      rank = (value, -loads[who])
      if loads[who] < setup.couples_per_teacher and rank > best_rank {
        best = (at, who)
        best_rank = rank
      }
    }
  }

  best
}

// What it's worth for `teacher` to watch a couple that `watchers` are already watching.
fn value_of(
  couple: Couple,
  teacher: TeacherNumber,
  watchers: [TeacherNumber],
  so_far: Standings,
  audition: Audition,
) -> Int {
  claim if has_student(couple, teacher, audition) { result == 0 }

  if watchers.has(teacher) { return 0 }
  if Role.all.any(role => audition.is_student_of(teacher, couple.dancer(role))) { return 0 }

  setup = audition.setup
  var value = 0
  for role in Role.all {
    entry = Entry { dancer: couple.dancer(role), role }
    if so_far.urgency(entry) == 0 { continue }

    seen = so_far.entries[entry].seen
    if watchers.is_empty() and not seen.partners.has(couple.dancer(role.other())) {
      value += step_value * max(setup.required_partners - seen.partners.size, 0)
    }

    is_new_teacher = not seen.teachers.has(teacher)
    if is_new_teacher {
      teacher_count = seen.teachers.size + watchers.count(other => not seen.teachers.has(other))
      value += step_value * max(setup.required_teachers - teacher_count, 0)
    }

    // A new teacher's opinion also shows how their strictness compares with the others'.
    opinion = if is_new_teacher { 2 * opinion_value } else { opinion_value }
    value += opinion.ceil_div((1 + seen.songs.size) * (1 + watchers.size).pow(2))
  }

  value
}
