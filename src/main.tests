// These tests run the real server on a simulated network, disk and clock.
import json { Json }
import random
import tasks
import server/access_test { Customer }
import server/request_search
import server/scenarios { Reply, TestClient, anonymous, as_user, day, kill, start, wait }
import server/two_worlds
import ./scenes/camp {
  Camp, Level, Scores, Setup, add_camp, by_number, dancing_as, floor_of, in_either_role,
  is_conflict, levels_named, numbers_in, one_level, one_look, open_camp, rising_leaders, role_names,
  sign_up, teacher_with, three_levels, two_levels, with_server,
}

// Making up each id, number and role for the decisions' routes takes more requests than a test can
// hold. `try_organizers_writes` sends them for every dancer and role instead.
fn in_two_worlds(scene: concurrent fn(edit two_worlds.Worlds)) {
  path = "/auditions/:id/dancers/:number/decisions/:role"
  two_worlds.run(with_server, scene, except: ["PUT {path}", "DELETE {path}"])
}

fn log_in(name: Str) -> TestClient {
  as_user(name)
    .with_login(anonymous().post("/login", "name={name}&password={name}+password", :form))
}

// ## Ratings

test "nobody but the organizer can tell what score a teacher gave" with scenarios {
  in_two_worlds(worlds => {
    camp = open_camp("ann", one_look(two_levels), "LF", 2)
    expect camp.start_round(1).status() == 201
    outsiders = camp.dancers + [camp.teachers[1], sign_up("bo"), anonymous()]
    _ = worlds.secretly_either(
      owner: camp.teachers[0],
      outsiders,
      () => camp.rate(1, 1, (9, 2)),
      () => camp.rate(1, 1, (3, 8)),
    )

    camp.try_organizers_writes(outsiders)
  })
}

// ## A teacher's own students

const one_partner_two_teachers = Setup {
  levels: one_level,
  required_partners: 1,
  required_teachers: 2,
  couples_per_teacher: 10,
}

test "a list of students is sorted, and kept until another replaces it" with scenarios {
  with_server(() => {
    camp = open_camp("ann", one_partner_two_teachers, "LLLFFF", 0)
    replies = [teacher_with("[5,1,5]"), `{"name":"Uma"}`, `{"name":"Val"}`].map(
      body => camp.organizer.post("{camp.path}/teachers", copy body)
    )
    expect replies.map(reply => reply.json_at("students")) == ["[1,5]", "[]", "[]"]
    expect camp.lists() == ["[1,5]", "[]", "[]"]

    kill()
    start([])
    expect camp.lists() == ["[1,5]", "[]", "[]"]
    expect camp.organizer.put("{camp.path}/teachers/1", `{"name":"Tim"}`).body
      == `{"number":1,"name":"Tim","is_watching":true,"students":[1,5]}`
    camp.set_roles(5, [])
    expect camp.lists() == ["[1,5]", "[]", "[]"]

    expect camp.give_students("[2]").json_at("students") == "[2]"
    expect as_user("tom").with_login(replies[0]).get("/teacher").body
      == `{"me":{"number":1,"name":"ann teacher 1"},"round":0,"couples":[]}`
    expect camp.dancers[1].get("/dancer").body
      == `{"me":{"number":2,"name":"ann dancer 2"},"round":0,"next":null,"placement":null}`

    // Another teacher may list the same dancer, the last one, and one who has withdrawn.
    expect camp.give_students("[6,5,2]", teacher: 3).status() == 200
    expect camp.lists() == ["[2]", "[]", "[2,5,6]"]
    expect camp.give_students("[]").json_at("students") == "[]"
    expect camp.lists() == ["[]", "[]", "[2,5,6]"]
  })
}

test "a list of students that's refused changes nothing" with scenarios {
  with_server(() => {
    camp = open_camp("ann", one_partner_two_teachers, "LLLFFF", 3)
    expect camp.give_students("[2]", teacher: 2).status() == 200
    before = camp.roster()
    for bad in ["[1,7]", "[7]", "[0]", "[501]", `"1"`, "null"] {
      for teacher in 1..=2 { expect camp.give_students(bad, teacher).status() == 400 }
      expect camp.organizer.post("{camp.path}/teachers", teacher_with(bad)).status() == 400
    }

    expect camp.give_students("[1]", teacher: 4).status() == 404
    _ = camp.play(1, by_number)
    expect camp.publish().status() == 201
    expect is_conflict(camp.give_students("[1]"), "published")
    expect camp.roster().body == before.body
  })
}

test "a list that's given as its teacher is renamed isn't lost" with scenarios {
  with_server(() => {
    camp = open_camp("ann", one_partner_two_teachers, "LF", 1)
    statuses = simulate(only: [], () => tasks.map_index(2, at => {
      if at == 0 { return camp.give_students("[2]").status() }
      camp.organizer.put("{camp.path}/teachers/1", `{"name":"Tim"}`).status()
    }))

    expect statuses == [200, 200] and camp.lists() == ["[2]"]
  })
}

test "a teacher doesn't watch their student's couple, and can't score it" with scenarios {
  with_server(() => {
    camp = open_camp("ann", one_partner_two_teachers, "LLLFFF", 3)
    expect camp.give_students("[1]").status() == 200
    round = camp.play(1)
    expect round.int_at("couples.size") == 3
    expect camp.watched("leader") == [[2, 3], [1, 2, 3], [1, 2, 3]]

    refused = camp.rate(1, 1, (5, 5))
    expect refused.status() == 404 and refused.text_at("error") == "not_watching"
    partner = round.int_at("couples.0.follower.number")
    for dancer in 1..=6 {
      row = camp.standing(dancer, if dancer <= 3 { "leader" } else { "follower" })
      expect row.int_at("teachers") == if dancer == 1 or dancer == partner { 2 } else { 3 }
    }

    expect is_conflict(camp.start_round(2), "all_settled")
  })
}

test "a teacher steps aside for a student in both of their roles" with scenarios {
  with_server(() => {
    camp = open_camp("ann", one_partner_two_teachers, "BLLFFF", 3)
    expect camp.give_students("[1]").status() == 200
    for (number, role) in [(1, "leader"), (2, "follower")] {
      expect dancing_as(role, camp.play(number)).has(1)
      expect camp.watched(role).map(dancers => dancers.has(1)) == [false, true, true]
    }

    expect is_conflict(camp.start_round(3), "all_settled")
  })
}

test "a teacher who steps aside is given another couple" with scenarios {
  with_server(() => {
    setup = Setup { ..one_partner_two_teachers, couples_per_teacher: 1 }
    camp = open_camp("ann", setup, "LLLFFF", 3)
    expect camp.give_students("[1,2]").status() == 200
    _ = camp.play(1)
    expect camp.watched("leader") == [[3], [1], [2]]
  })
}

test "a change to a list applies from the next round" with scenarios {
  with_server(() => {
    setup = Setup { ..one_partner_two_teachers, required_partners: 3 }
    camp = open_camp("ann", setup, "LLLFFF", 3)
    first = camp.start_round(1)
    expect camp.give_students("[4]").status() == 200
    expect camp.organizer.get("{camp.path}/rounds/1").body == first.body
    expect camp.start_round(1).body == first.body
    camp.score(1)
    expect camp.watched("follower")[0] == [4, 5, 6]
    expect camp.standing(4, "follower").int_at("teachers") == 3

    _ = camp.play(2)
    expect camp.watched("follower") == [[5, 6], [4, 5, 6], [4, 5, 6]]

    // The teacher may still correct what they gave their student in the first round.
    at = numbers_in(first, "couples", "follower.number").find(4) else panic("they dance")
    expect camp.rate(1, first.int_at("couples.{at}.leader.number"), (9, 5)).status() == 204

    before = camp.standings()
    expect camp.give_students("[]").status() == 200 and camp.standings().body == before.body
    _ = camp.play(3)
    expect camp.watched("follower")[0] == [4, 5, 6]
  })
}

test "a student whom too few may watch holds up the classes, and not the evening" with scenarios {
  with_server(() => {
    camp = open_camp("ann", one_partner_two_teachers, "LLLFFF", 2)
    expect camp.give_students("[1]").status() == 200
    expect camp.status_of(1) == "too_few_teachers"
    for number in 1..=2 { _ = camp.play(number) }
    expect is_conflict(camp.start_round(3), "too_few_teachers")
    expect camp.publish().text_at("message") == "Dancer 1 hasn't been seen enough as a leader."

    expect camp.give_students("[]").status() == 200
    expect dancing_as("leader", camp.play(3)) == [1]
    expect camp.publish().status() == 201
  })
}

// ## Teachers whom nothing links

fn Camp.separate_teachers(self) -> Text { @standings().json_at("separate_teachers") }

test "lists that split a camp bring a warning, until a teacher has seen both schools"
    with scenarios {
  with_server(() => {
    setup = Setup { levels: two_levels, required_partners: 2 }
    var camp = open_camp("ann", setup, "LFLFLFLF", 4)
    for teacher in 1..=4 {
      students = if teacher <= 2 { "[1,2,3,4]" } else { "[5,6,7,8]" }
      expect camp.give_students(students, teacher).status() == 200
    }

    expect camp.separate_teachers() == "[]"
    scores = in_either_role([7, 7, 7, 7, 3, 3, 3, 3])
    expect is_conflict(camp.play_to_the_end(scores), "all_settled")
    expect camp.separate_teachers() == "[[1,2],[3,4]]"
    expect camp.draft().json_at("separate_teachers") == "[[1,2],[3,4]]"

    fifth = camp.organizer.post("{camp.path}/teachers", `{"name":"Val"}`)
    camp.teachers.push(as_user("val").with_login(fifth))
    expect camp.separate_teachers() == "[[1,2],[3,4]]"
    expect camp.draft().json_at("separate_teachers") == "[[1,2],[3,4]]"

    expect camp.change_setup(Setup { ..setup, required_teachers: 3 }).status() == 200
    expect is_conflict(camp.play_to_the_end(scores), "all_settled")
    expect camp.separate_teachers() == "[]" and camp.draft().json_at("separate_teachers") == "[]"
  })
}

test "a dancer's two roles don't link teachers, and the warning doesn't stop publishing"
    with scenarios {
  is_scored_late = each(false, true)
  with_server(() => {
    camp = open_camp("ann", one_look(one_level), "BB", 2)
    first = camp.start_round(1)
    camp.score(1, only_teacher: 1)
    expect camp.separate_teachers() == "[]"
    expect dancing_as("leader", camp.start_round(2)) == dancing_as("follower", first)
    camp.score(2, only_teacher: 2)
    expect camp.separate_teachers() == "[[1],[2]]"

    if is_scored_late {
      camp.score(1, only_teacher: 2)
      expect camp.separate_teachers() == "[]"
    } else {
      published = camp.publish()
      expect published.status() == 201
      expect camp.draft().json_at("separate_teachers") == "[[1],[2]]"
      for reply in [
        published,
        camp.organizer.get("{camp.path}/classes"),
        camp.teachers[0].get("/teacher"),
        camp.dancers[0].get("/dancer"),
      ] {
        expect reply.status() < 300 and not reply.contains("separate")
      }
    }
  })
}

// The warning that the rounds call for, as JSON. It's worked out from the scores that they show.
fn Camp.expected_warning(self) -> Text {
  var scored = Set<(Int, Text, Int)>()  // A teacher, a role and a dancer.
  for number in 1..=@round_count() {
    round = @organizer.get("{@path}/rounds/{number}")
    for at in 0..round.int_at("couples.size") {
      for nth, teacher in numbers_in(round, "couples.{at}.watches", "teacher.number") {
        if round.json_at("couples.{at}.watches.{nth}.scores") == "null" { continue }
        for role in role_names('B') {
          scored.add((teacher, role, round.int_at("couples.{at}.{role}.number")))
        }
      }
    }
  }

  var groups = List<List<Int>>()
  for first in scored.map(rating => rating.0).sorted() {
    var group = Set.of([first])
    for _ in @teachers {
      for (teacher, role, dancer) in scored {
        if group.any(member => scored.has((member, role, dancer))) { group.add(teacher) }
      }
    }

    groups.push_unique(group.keys().sorted())
  }

  json.encode(if groups.size < 2 { List<List<Int>>() } else { groups })
}

test "whoever scores whom, the standings and the draft show the groups that nothing links" (
  seed: u16,
) with scenarios {
  set_time_limit(120s)
  with_server(() => {
    var rng = random.new(seed)
    setup = Setup { levels: [Level { name: "Open", min_per_role: 0 }], couples_per_teacher: 1 }
    camp = open_camp("ann", setup, "BBBBBLF", 5)
    for teacher in 1..=5 {
      students = [1, 2, 3, 4, 5, 6, 7].filter(_ => rng.chance(0.1))
      expect camp.give_students(json.encode(students), teacher).status() == 200
    }

    // Some scores come late, and some never do.
    for number in 1..=3 {
      if camp.start_round(number).status() != 201 { break }
      for _ in 0..3 {
        (teacher, round) = (1 + rng.below(5), 1 + rng.below(number))
        camp.score(round, only_teacher: teacher)
      }

      expect camp.separate_teachers() == camp.expected_warning()
    }

    // Those who go home still count, and once every dancer has, there's always a draft.
    for dancer in 1..=7 { camp.set_roles(dancer, []) }
    gone = `{"name":"Tom","is_watching":false}`
    expect camp.organizer.put("{camp.path}/teachers/1", gone).status() == 200
    expected = camp.expected_warning()
    expect camp.separate_teachers() == expected
    expect camp.draft().json_at("separate_teachers") == expected
  })
}

// ## What a refusal blames

test "a round that the lists hold up names the dancer, unless clearing them wouldn't help"
    with scenarios {
  with_server(() => {
    camp = open_camp("ann", Setup { levels: one_level }, "LLLFFF", 2)
    expect camp.give_students("[2]").status() == 200
    refused = camp.play_to_the_end()
    expect is_conflict(refused, "too_few_teachers") and camp.round_count() == 3
    expect refused.text_at("message")
      == "Dancer 2 can't be seen enough as a leader, because of the teachers' lists of students."

    alone = add_camp(camp.organizer, "ann alone", Setup { levels: one_level }, "LLLFFF", 1)
    expect alone.give_students("[2]").status() == 200
    expect is_conflict(alone.start_round(1), "too_few_teachers")
    expect alone.start_round(1).text_at("message") == "Too few teachers are watching."
  })
}

// ## What a dancer can't tell

// `two_worlds` can't make these requests up by itself.
fn Camp.try_organizers_writes(self, outsiders: [TestClient]) {
  for outsider in outsiders {
    _ = outsider.put("{@path}/dancers/1", `{"name":"Dee","roles":["leader"]}`)
    _ = outsider.put("{@path}/teachers/1", `{"name":"Tom"}`)
    _ = outsider.put("{@path}/setup", json.encode(one_look(two_levels)))
    _ = outsider.put("{@path}/classes", "")
    for dancer in 1..=@dancers.size {
      for role in role_names('B') {
        _ = outsider.put(@decision_path(dancer, role), `{"level":"Lower"}`)
        _ = outsider.delete(@decision_path(dancer, role))
      }
    }
  }
}

test "no dancer or other teacher can tell a provisional level or a status" with scenarios {
  set_time_limit(5m)
  in_two_worlds(worlds => {
    camp = open_camp("ann", one_look(two_levels), "LLLLFFFF", 2)
    expect camp.start_round(1).status() == 201
    outsiders = camp.dancers[..2] + [camp.dancers[4], camp.teachers[1]]
    _ = worlds.secretly_either(
      owner: camp.organizer,
      outsiders,
      () => {
        camp.score(1, Scores { leading: [1, 5, 5, 10] }, only_teacher: 1)
        expect camp.standing(1).text_at("level") == "Lower" and camp.status_of(1) == "settled"
        camp.standings()
      },
      () => {
        camp.score(1, Scores { leading: [6, 10, 1, 5] }, only_teacher: 1)
        expect camp.standing(1).text_at("level") == "Upper" and camp.status_of(1) == "near_boundary"
        camp.standings()
      },
    )

    camp.try_organizers_writes(outsiders)
  })
}

test "a dancer with no partner can't tell whether they're settled or sitting out" with scenarios {
  set_time_limit(5m)
  in_two_worlds(worlds => {
    camp = open_camp("ann", one_look(two_levels), "LLLLFF", 1)
    expect dancing_as("leader", camp.start_round(1)) == [3, 4]
    outsiders = camp.dancers[2..4]
    _ = worlds.secretly_either(
      owner: camp.organizer,
      outsiders,
      () => {
        camp.score(1)
        round = camp.start_round(2)
        expect numbers_in(round, "sitting_out") == [3, 4]
        round
      },
      () => {
        camp.score(1, Scores { leading: [5, 5, 1, 10] })
        round = camp.start_round(2)
        expect numbers_in(round, "sitting_out").is_empty()
        round
      },
    )

    camp.try_organizers_writes(outsiders)
  })
}

test "a dancer can't tell another's placement, or their own rank in their class" with scenarios {
  set_time_limit(5m)
  in_two_worlds(worlds => {
    camp = open_camp("ann", one_look(two_levels), "LLLLFFFF", 2)
    expect camp.start_round(1).status() == 201
    outsiders = [camp.dancers[0], camp.dancers[3], camp.dancers[4], camp.teachers[1]]
    _ = worlds.secretly_either(
      owner: camp.organizer,
      outsiders,
      () => {
        camp.score(1, in_either_role([1, 3, 8, 10, 1, 1, 10, 10]), only_teacher: 1)
        classes = camp.publish()
        expect numbers_in(classes, "classes.0.leaders") == [1, 2]
        classes
      },
      () => {
        camp.score(1, in_either_role([3, 10, 1, 8, 1, 1, 10, 10]), only_teacher: 1)
        classes = camp.publish()
        expect numbers_in(classes, "classes.0.leaders") == [1, 3]
        classes
      },
    )

    expect camp.dancers[0].get("/dancer").text_at("placement.0.level") == "Lower"
    camp.try_organizers_writes(outsiders)
  })
}

test "no dancer or teacher can tell who was decided, or why" with scenarios {
  set_time_limit(5m)
  is_published = each(false, true)
  in_two_worlds(worlds => {
    levels = ["Lower", "Upper"].map(name => Level { name, max_per_role: 2 })
    camp = open_camp("ann", one_look(levels), "LLLLFF", 1)
    for number in 1..=2 { _ = camp.play(number, rising_leaders) }
    outsiders = [camp.dancers[1], camp.teachers[0]]

    // Whichever of dancers 2 and 3 is decided, the other makes room, so the classes are the same.
    _ = worlds.secretly_either(
      owner: camp.organizer,
      outsiders,
      () => camp.decide(2, "Upper", reason: "Nervous"),
      () => camp.decide(3, "Lower", reason: "Rushes"),
    )

    expect camp.drafted() == [[1, 3], [2, 4]]
    if is_published { expect camp.publish().status() == 201 }
    camp.try_organizers_writes(outsiders)
  })
}

test "no dancer or teacher is shown a list of students" with scenarios {
  set_time_limit(5m)
  in_two_worlds(worlds => {
    camp = open_camp("ann", one_look(two_levels), "LF", 2)
    expect camp.start_round(1).status() == 201
    outsiders = camp.dancers + camp.teachers + [sign_up("bo")]
    _ = worlds.secretly_either(
      owner: camp.organizer,
      outsiders,
      () => camp.give_students("[1]"),
      () => camp.give_students("[]"),
    )

    camp.try_organizers_writes(outsiders)
  })
}

// ## Every route
// The next tests find each route by themselves. The set-up sends the requests that they can't
// guess.

fn set_up_customer(name: Str) -> Customer {
  setup = Setup { ..one_look(two_levels), name }
  camp = open_camp(name, setup, "LFBF", 2)
  (organizer, dancer, teacher) = (camp.organizer, camp.dancers[0], camp.teachers[0])
  both = json.object().put("name", "{name} both").put("roles", role_names('B')).finish()
  expect organizer.put("{camp.path}/dancers/3", both).status() == 200
  _ = camp.play(1, by_number)

  // A decision that stayed would get every made-up setup refused, so that one is in `finished`.
  expect camp.decide(1, "Upper", reason: "{name} agreed").status() == 204
  expect camp.take_back(1).status() == 204

  finished = add_camp(organizer, "{name} finished", setup, "LLFF", 1)
  _ = finished.play(1, by_number)
  expect finished.decide(1, "Upper", reason: "{name} agreed").status() == 204
  expect finished.publish().status() == 201
  expect organizer.get("{finished.path}/classes").status() == 200

  // The search can't repeat all of those steps, but it can publish an audition that has nobody in
  // it.
  for_nobody = Setup { levels: [Level { name: "All", min_per_role: 0 }] }
  empty = add_camp(organizer, name, for_nobody, "", 0)
  expect empty.publish().status() == 201

  spare = log_in(name)
  Customer {
    people: [organizer, teacher, dancer],
    refused: [(teacher, "/auditions/*"), (dancer, "/auditions/*"), (dancer, "/teacher/*")],
    leavers: [(spare, spare.new_request("POST", "/logout", ""))],
  }
}

test "each route keeps organizers apart" with scenarios {
  set_time_limit(5m)
  access_test.run(with_server, set_up_customer)
}

test "no sequence of requests breaks a rule" (seed: request_search.Seed) with scenarios {
  request_search.run(with_server, seed, set_up_customer)
}
