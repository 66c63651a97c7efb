// Starting each song, and playing on until there are no more.
import tasks
import server/scenarios
import ./camp {
  Setup, is_conflict, levels_named, one_level, one_look, open_camp, role_names, two_levels,
  with_server,
}

test "each dancer sees the partner that the round gave them, and sitting out rotates"
    with scenarios {
  with_server(() => {
    camp = open_camp("ann", Setup { levels: two_levels }, "LLLFFFF", 2)
    expect camp.dancers[0].get("/dancer").body
      == `{"me":{"number":1,"name":"ann dancer 1"},"round":0,"next":null,"placement":null}`

    for number in 1..=4 {
      round = camp.start_round(number)
      expect round.status() == 201 and round.int_at("couples.size") == 3
      for at in 0..3 {
        for (role, other) in [("leader", "follower"), ("follower", "leader")] {
          view = camp.dancers[round.int_at("couples.{at}.{role}.number") - 1].get("/dancer")
          expect view.int_at("round") == number and view.text_at("next.role") == role
          expect view.json_at("next.partner") == round.json_at("couples.{at}.{other}")
        }
      }

      expect round.int_at("sitting_out.0.number") == 3 + number
      expect camp.dancers[2 + number].get("/dancer").json_at("next") == "null"
      expect camp.organizer.get("{camp.path}/rounds/{number}").body == round.body
    }

    expect camp.organizer.get(camp.path).int_at("rounds") == 4
  })
}

test "a round that can't start says why" with scenarios {
  with_server(() => {
    camp = open_camp("ann", Setup { levels: two_levels }, "LLFF", 1)
    expect camp.start_round(2).text_at("error") == "not_next"
    expect camp.start_round(1).text_at("error") == "too_few_partners"
    expect camp.change_setup(Setup { levels: two_levels, required_partners: 2 }).status() == 200
    expect camp.start_round(1).text_at("error") == "too_few_teachers"
    expect camp.organizer.get("{camp.path}/rounds/1").status() == 404
    expect camp.start_round(0).status() == 404
  })
}

test "too few partners are blamed first, then too few teachers, and then the levels' limits"
    with scenarios {
  with_server(() => {
    levels = levels_named(["Low", "High"])
    setup = Setup { levels, required_partners: 2, required_teachers: 2 }
    camp = open_camp("ann", setup, "LF", 1)
    expect is_conflict(camp.start_round(1), "too_few_partners")
    expect camp.change_setup(Setup { ..setup, required_partners: 1 }).status() == 200
    expect is_conflict(camp.start_round(1), "too_few_teachers")
    expect camp.change_setup(one_look(levels)).status() == 200
    _ = camp.play(1)

    expect camp.standings().json_at("roles_that_do_not_fit") == `["leader","follower"]`
    for refused in [camp.start_round(2), camp.draft()] {
      expect is_conflict(refused, "does_not_fit")
      expect refused.text_at("message") == "The number of leaders doesn't fit the levels' limits."
    }

    decision = camp.decide(2, "Low", "follower")
    expect is_conflict(decision, "does_not_fit")
    expect decision.text_at("message")
      == "With this decision, no classes of followers could meet the levels' limits."
  })
}

test "once the rounds have run out, a late score can still finish the evening" with scenarios {
  set_time_limit(120s)
  with_server(() => {
    camp = open_camp("ann", one_look(one_level), "LF", 1)
    for number in 1..=200 { expect camp.start_round(number).status() == 201 }
    refused = camp.start_round(201)
    expect is_conflict(refused, "too_many_rounds")
    expect refused.text_at("message") == "An audition has at most 200 rounds."

    camp.score(1)
    expect is_conflict(camp.start_round(201), "all_settled") and camp.publish().status() == 201
  })
}

test "when three requests start the same round, it starts once" with scenarios {
  with_server(() => {
    camp = open_camp("ann", Setup { levels: two_levels }, "LLLFFF", 2)
    replies = simulate(only: [], () => tasks.map_index(3, _ => camp.start_round(1)))
    expect replies.map(reply => reply.status()).sorted() == [200, 200, 201]
    expect replies.all(reply => reply.body == replies[0].body)
    expect camp.organizer.get(camp.path).int_at("rounds") == 1
  })
}

// ## Evenings that have to end

test "one listed student doesn't keep the others from being seen enough" with scenarios {
  set_time_limit(120s)
  with_server(() => {
    setup = Setup { levels: one_level, required_partners: 4, couples_per_teacher: 1 }
    camp = open_camp("ann", setup, "BBBBFB", 2)
    expect camp.give_students("[4]", teacher: 2).status() == 200
    expect is_conflict(camp.play_to_the_end(), "too_few_teachers") and camp.round_count() < 40
    for dancer in 1..=6 {
      for role in role_names(if dancer == 5 { 'F' } else { 'B' }) {
        expected = if dancer == 4 { "too_few_teachers" } else { "settled" }
        expect camp.status_of(dancer, role) == expected
      }
    }

    expect camp.give_students("[]", teacher: 2).status() == 200
    expect is_conflict(camp.play_to_the_end(), "all_settled") and camp.publish().status() == 201
  })
}

test "four who have used each other up go on to the partners that they haven't met" with scenarios {
  set_time_limit(120s)
  with_server(() => {
    camp = open_camp("ann", Setup { levels: two_levels, max_songs: 12 }, "FFBBBB", 2)
    for number in 1..=11 { _ = camp.play(number) }
    for role in role_names('B') { expect camp.decide(3, "Upper", role).status() == 204 }
    for dancer in 4..=6 { camp.set_roles(dancer, []) }
    for dancer in 1..=2 { camp.set_roles(dancer, role_names('B')) }
    latecomer = `{"name":"Dee","roles":["follower"]}`
    for _ in 0..2 {
      expect camp.organizer.post("{camp.path}/dancers", latecomer).status() == 201
    }

    expect is_conflict(camp.play_to_the_end(), "all_settled") and camp.round_count() < 60
    expect camp.publish().status() == 201
  })
}
