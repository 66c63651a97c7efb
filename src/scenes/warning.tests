// The warning of teachers whom nothing links.
import json
import random
import server/scenarios { as_user }
import ./camp {
  Camp, Level, Setup, dancing_as, in_either_role, is_conflict, numbers_in, one_level, one_look,
  open_camp, role_names, two_levels, with_server,
}

fn Camp.separate_teachers(self) -> Text { @standings().json_at("separate_teachers") }

// The warning that the rounds call for, as JSON. It's worked out from the scores that they show.
fn Camp.expected_warning(self) -> Text {
  var scored = Set<(Int, Text, Int)>()  // A teacher, a role and a dancer.
  for number in 1..=@round_count() {
    round = @organizer.get("{@path}/rounds/{number}")
    for at in 0..round.int_at("couples.size") {
      for nth, teacher in numbers_in(round, "couples.{at}.watches", "teacher.number") {
        if round.json_at("couples.{at}.watches.{nth}.scores") == "null" { continue }
        for role in role_names('B') {
          scored.add((teacher, role, round.int_at("couples.{at}.{role}.number")))
        }
      }
    }
  }

  var groups = List<List<Int>>()
  for first in scored.map(rating => rating.0).sorted() {
    var group = Set.of([first])
    for _ in @teachers {
      for (teacher, role, dancer) in scored {
        if group.any(member => scored.has((member, role, dancer))) { group.add(teacher) }
      }
    }

    groups.push_unique(group.keys().sorted())
  }

  json.encode(if groups.size < 2 { List<List<Int>>() } else { groups })
}

test "lists that split a camp bring a warning, until a teacher has seen both schools"
    with scenarios {
  with_server(() => {
    setup = Setup { levels: two_levels, required_partners: 2 }
    var camp = open_camp("ann", setup, "LFLFLFLF", 4)
    for teacher in 1..=4 {
      students = if teacher <= 2 { "[1,2,3,4]" } else { "[5,6,7,8]" }
      expect camp.give_students(students, teacher).status() == 200
    }

    expect camp.separate_teachers() == "[]"
    scores = in_either_role([7, 7, 7, 7, 3, 3, 3, 3])
    expect is_conflict(camp.play_to_the_end(scores), "all_settled")
    expect camp.separate_teachers() == "[[1,2],[3,4]]"
    expect camp.draft().json_at("separate_teachers") == "[[1,2],[3,4]]"

    fifth = camp.organizer.post("{camp.path}/teachers", `{"name":"Val"}`)
    camp.teachers.push(as_user("val").with_login(fifth))
    expect camp.separate_teachers() == "[[1,2],[3,4]]"
    expect camp.draft().json_at("separate_teachers") == "[[1,2],[3,4]]"

    expect camp.change_setup(Setup { ..setup, required_teachers: 3 }).status() == 200
    expect is_conflict(camp.play_to_the_end(scores), "all_settled")
    expect camp.separate_teachers() == "[]" and camp.draft().json_at("separate_teachers") == "[]"
  })
}

test "a dancer's two roles don't link teachers, and the warning doesn't stop publishing"
    with scenarios {
  is_scored_late = each(false, true)
  with_server(() => {
    camp = open_camp("ann", one_look(one_level), "BB", 2)
    first = camp.start_round(1)
    camp.score(1, only_teacher: 1)
    expect camp.separate_teachers() == "[]"
    expect dancing_as("leader", camp.start_round(2)) == dancing_as("follower", first)
    camp.score(2, only_teacher: 2)
    expect camp.separate_teachers() == "[[1],[2]]"

    if is_scored_late {
      camp.score(1, only_teacher: 2)
      expect camp.separate_teachers() == "[]"
    } else {
      published = camp.publish()
      expect published.status() == 201
      expect camp.draft().json_at("separate_teachers") == "[[1],[2]]"
      for reply in [
        published,
        camp.organizer.get("{camp.path}/classes"),
        camp.teachers[0].get("/teacher"),
        camp.dancers[0].get("/dancer"),
      ] {
        expect reply.status() < 300 and not reply.contains("separate")
      }
    }
  })
}

test "whoever scores whom, the standings and the draft show the groups that nothing links" (
  seed: u16,
) with scenarios {
  set_time_limit(120s)
  with_server(() => {
    var rng = random.new(seed)
    setup = Setup { levels: [Level { name: "Open", min_per_role: 0 }], couples_per_teacher: 1 }
    camp = open_camp("ann", setup, "BBBBBLF", 5)
    for teacher in 1..=5 {
      students = [1, 2, 3, 4, 5, 6, 7].filter(_ => rng.chance(0.1))
      expect camp.give_students(json.encode(students), teacher).status() == 200
    }

    // Some scores come late, and some never do.
    for number in 1..=3 {
      if camp.start_round(number).status() != 201 { break }
      for _ in 0..3 {
        (teacher, round) = (1 + rng.below(5), 1 + rng.below(number))
        camp.score(round, only_teacher: teacher)
      }

      expect camp.separate_teachers() == camp.expected_warning()
    }

    // Those who go home still count, and once every dancer has, there's always a draft.
    for dancer in 1..=7 { camp.set_roles(dancer, []) }
    gone = `{"name":"Tom","is_watching":false}`
    expect camp.organizer.put("{camp.path}/teachers/1", gone).status() == 200
    expected = camp.expected_warning()
    expect camp.separate_teachers() == expected
    expect camp.draft().json_at("separate_teachers") == expected
  })
}
