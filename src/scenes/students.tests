// A teacher's own students, whom they step aside for.
import tasks
import server/scenarios { as_user, kill, start }
import ./camp {
  Setup, add_camp, by_number, dancing_as, is_conflict, numbers_in, one_level, open_camp,
  teacher_with, with_server,
}

const one_partner_two_teachers = Setup {
  levels: one_level,
  required_partners: 1,
  required_teachers: 2,
  couples_per_teacher: 10,
}

// ## Keeping the lists

test "a list of students is sorted, and kept until another replaces it" with scenarios {
  with_server(() => {
    camp = open_camp("ann", one_partner_two_teachers, "LLLFFF", 0)
    replies = [teacher_with("[5,1,5]"), `{"name":"Uma"}`, `{"name":"Val"}`].map(
      body => camp.organizer.post("{camp.path}/teachers", copy body)
    )
    expect replies.map(reply => reply.json_at("students")) == ["[1,5]", "[]", "[]"]
    expect camp.lists() == ["[1,5]", "[]", "[]"]

    kill()
    start([])
    expect camp.lists() == ["[1,5]", "[]", "[]"]
    expect camp.organizer.put("{camp.path}/teachers/1", `{"name":"Tim"}`).body
      == `{"number":1,"name":"Tim","is_watching":true,"students":[1,5]}`
    camp.set_roles(5, [])
    expect camp.lists() == ["[1,5]", "[]", "[]"]

    expect camp.give_students("[2]").json_at("students") == "[2]"
    expect as_user("tom").with_login(replies[0]).get("/teacher").body
      == `{"me":{"number":1,"name":"ann teacher 1"},"round":0,"couples":[]}`
    expect camp.dancers[1].get("/dancer").body
      == `{"me":{"number":2,"name":"ann dancer 2"},"round":0,"next":null,"placement":null}`

    // Another teacher may list the same dancer, the last one, and one who has withdrawn.
    expect camp.give_students("[6,5,2]", teacher: 3).status() == 200
    expect camp.lists() == ["[2]", "[]", "[2,5,6]"]
    expect camp.give_students("[]").json_at("students") == "[]"
    expect camp.lists() == ["[]", "[]", "[2,5,6]"]
  })
}

test "a list of students that's refused changes nothing" with scenarios {
  with_server(() => {
    camp = open_camp("ann", one_partner_two_teachers, "LLLFFF", 3)
    expect camp.give_students("[2]", teacher: 2).status() == 200
    before = camp.roster()
    for bad in ["[1,7]", "[7]", "[0]", "[501]", `"1"`, "null"] {
      for teacher in 1..=2 { expect camp.give_students(bad, teacher).status() == 400 }
      expect camp.organizer.post("{camp.path}/teachers", teacher_with(bad)).status() == 400
    }

    expect camp.give_students("[1]", teacher: 4).status() == 404
    _ = camp.play(1, by_number)
    expect camp.publish().status() == 201
    expect is_conflict(camp.give_students("[1]"), "published")
    expect camp.roster().body == before.body
  })
}

test "a list that's given as its teacher is renamed isn't lost" with scenarios {
  with_server(() => {
    camp = open_camp("ann", one_partner_two_teachers, "LF", 1)
    statuses = simulate(only: [], () => tasks.map_index(2, at => {
      if at == 0 { return camp.give_students("[2]").status() }
      camp.organizer.put("{camp.path}/teachers/1", `{"name":"Tim"}`).status()
    }))

    expect statuses == [200, 200] and camp.lists() == ["[2]"]
  })
}

// ## Stepping aside

test "a teacher doesn't watch their student's couple, and can't score it" with scenarios {
  with_server(() => {
    camp = open_camp("ann", one_partner_two_teachers, "LLLFFF", 3)
    expect camp.give_students("[1]").status() == 200
    round = camp.play(1)
    expect round.int_at("couples.size") == 3
    expect camp.watched("leader") == [[2, 3], [1, 2, 3], [1, 2, 3]]

    refused = camp.rate(1, 1, (5, 5))
    expect refused.status() == 404 and refused.text_at("error") == "not_watching"
    partner = round.int_at("couples.0.follower.number")
    for dancer in 1..=6 {
      row = camp.standing(dancer, if dancer <= 3 { "leader" } else { "follower" })
      expect row.int_at("teachers") == if dancer == 1 or dancer == partner { 2 } else { 3 }
    }

    expect is_conflict(camp.start_round(2), "all_settled")
  })
}

test "a teacher steps aside for a student in both of their roles" with scenarios {
  with_server(() => {
    camp = open_camp("ann", one_partner_two_teachers, "BLLFFF", 3)
    expect camp.give_students("[1]").status() == 200
    for (number, role) in [(1, "leader"), (2, "follower")] {
      expect dancing_as(role, camp.play(number)).has(1)
      expect camp.watched(role).map(dancers => dancers.has(1)) == [false, true, true]
    }

    expect is_conflict(camp.start_round(3), "all_settled")
  })
}

test "a teacher who steps aside is given another couple" with scenarios {
  with_server(() => {
    setup = Setup { ..one_partner_two_teachers, couples_per_teacher: 1 }
    camp = open_camp("ann", setup, "LLLFFF", 3)
    expect camp.give_students("[1,2]").status() == 200
    _ = camp.play(1)
    expect camp.watched("leader") == [[3], [1], [2]]
  })
}

test "a change to a list applies from the next round" with scenarios {
  with_server(() => {
    setup = Setup { ..one_partner_two_teachers, required_partners: 3 }
    camp = open_camp("ann", setup, "LLLFFF", 3)
    first = camp.start_round(1)
    expect camp.give_students("[4]").status() == 200
    expect camp.organizer.get("{camp.path}/rounds/1").body == first.body
    expect camp.start_round(1).body == first.body
    camp.score(1)
    expect camp.watched("follower")[0] == [4, 5, 6]
    expect camp.standing(4, "follower").int_at("teachers") == 3

    _ = camp.play(2)
    expect camp.watched("follower") == [[5, 6], [4, 5, 6], [4, 5, 6]]

    // The teacher may still correct what they gave their student in the first round.
    at = numbers_in(first, "couples", "follower.number").find(4) else panic("they dance")
    expect camp.rate(1, first.int_at("couples.{at}.leader.number"), (9, 5)).status() == 204

    before = camp.standings()
    expect camp.give_students("[]").status() == 200 and camp.standings().body == before.body
    _ = camp.play(3)
    expect camp.watched("follower")[0] == [4, 5, 6]
  })
}

test "a student whom too few may watch holds up the classes, and not the evening" with scenarios {
  with_server(() => {
    camp = open_camp("ann", one_partner_two_teachers, "LLLFFF", 2)
    expect camp.give_students("[1]").status() == 200
    expect camp.status_of(1) == "too_few_teachers"
    for number in 1..=2 { _ = camp.play(number) }
    expect is_conflict(camp.start_round(3), "too_few_teachers")
    expect camp.publish().text_at("message") == "Dancer 1 hasn't been seen enough as a leader."

    expect camp.give_students("[]").status() == 200
    expect dancing_as("leader", camp.play(3)) == [1]
    expect camp.publish().status() == 201
  })
}

test "a round that the lists hold up names the dancer, unless clearing them wouldn't help"
    with scenarios {
  with_server(() => {
    camp = open_camp("ann", Setup { levels: one_level }, "LLLFFF", 2)
    expect camp.give_students("[2]").status() == 200
    refused = camp.play_to_the_end()
    expect is_conflict(refused, "too_few_teachers") and camp.round_count() == 3
    expect refused.text_at("message")
      == "Dancer 2 can't be seen enough as a leader, because of the teachers' lists of students."

    alone = add_camp(camp.organizer, "ann alone", Setup { levels: one_level }, "LLLFFF", 1)
    expect alone.give_students("[2]").status() == 200
    expect is_conflict(alone.start_round(1), "too_few_teachers")
    expect alone.start_round(1).text_at("message") == "Too few teachers are watching."
  })
}
