// Which role someone dances, if they audition in both.
import json
import server/scenarios { kill, start }
import ./camp {
  Scores, dancing_as, floor_of, numbers_in, one_level, one_look, open_camp, two_levels, with_server,
}

test "someone whose turn it is to sit out dances their other role before a helper does"
    with scenarios {
  // Dancer 1 has both roles, 2 to 4 take the scarce one, and 5 to 10 take the crowded one.
  (roles, scarce, crowded, scores) = each(
    ("BLLLFFFFFF", "leader", "follower", Scores { leading: [5, 5, 1, 10] }),
    ("BFFFLLLLLL", "follower", "leader", Scores { following: [5, 5, 1, 10] }),
  )
  is_restarted = each(false, true)
  with_server(() => {
    camp = open_camp("ann", one_look(two_levels), roles, 1)
    first = camp.play(1, scores)
    expect dancing_as(scarce, first) == [1, 2, 3, 4] and numbers_in(first, "sitting_out") == [5, 6]
    expect camp.status_of(1, scarce) == "near_boundary"
    expect camp.status_of(1, crowded) == "needs_seeing"
    expect camp.status_of(3, scarce) == "settled" and camp.status_of(4, scarce) == "settled"

    second = camp.play(2, scores)
    expect dancing_as(scarce, second) == [1, 2, 3, 4]
    expect numbers_in(second, "sitting_out") == [7, 8]
    at = numbers_in(second, "couples", "{scarce}.number").find(1) else panic("they dance")
    view = camp.dancers[0].get("/dancer")
    expect view.text_at("next.role") == scarce
    expect view.json_at("next.partner") == second.json_at("couples.{at}.{crowded}")

    if is_restarted {
      shown = camp.organizer.get("{camp.path}/rounds/2")
      kill()
      start([])
      expect camp.organizer.get("{camp.path}/rounds/2").body == shown.body
    }

    // That song was their turn off in the crowded role.
    expect dancing_as(crowded, camp.play(3, scores)).has(1)

    expect camp.play_to_the_end(scores).text_at("error") == "all_settled"
    expect camp.publish().status() == 201
  })
}

test "someone who is settled in their other role crosses over to partner a sitter" with scenarios {
  with_server(() => {
    camp = open_camp("ann", one_look(two_levels), "BLLLFFFFFF", 1)
    scores = Scores { leading: [1, 5, 5, 10] }
    _ = camp.play(1, scores)
    expect camp.status_of(1) == "settled"

    expect floor_of(camp.play(2, scores), "leader") is ([1, 2, 3, 4], _, [7, 8])
    expect dancing_as("follower", camp.play(3, scores)).has(1)
  })
}

test "the floor stays full when everyone in the scarce role also has the other" with scenarios {
  (roles, scarce) = each(("BBFFFF", "leader"), ("BBLLLL", "follower"))
  with_server(() => {
    camp = open_camp("ann", one_look(one_level), roles, 1)
    expect floor_of(camp.play(1), scarce) == ([1, 2], [5, 6], [3, 4])
    expect floor_of(camp.play(2), scarce) == ([1, 2], [3, 4], [])

    last_two = [3, 4].map(number => floor_of(camp.play(number), scarce))
    expect last_two.sorted() == [([1], [2], []), ([2], [1], [])]
    expect camp.start_round(5).text_at("error") == "all_settled"
  })
}

test "the last in line gets the place that a settled dancer makes by crossing" with scenarios {
  is_restarted = each(false, true)
  with_server(() => {
    camp = open_camp("ann", one_look(one_level), "BLFFFFF", 1)
    expect floor_of(camp.play(1), "leader") == ([1, 2], [6, 7], [3, 4, 5])
    expect floor_of(camp.play(2), "leader") == ([1, 2], [4, 5], [3])
    expect camp.dancers[0].get("/dancer").text_at("next.role") == "leader"

    if is_restarted {
      kill()
      start([])
    }

    // That song was their turn off as a follower, and their scores in it count as a leader's.
    expect floor_of(camp.play(3), "leader") == ([2], [3], [1])
    expect floor_of(camp.play(4), "leader") == ([2], [1], [])
    expect camp.start_round(5).text_at("error") == "all_settled"
    expect camp.standing(1).int_at("partners") == 2
  })
}

test "someone who is settled in their other role doesn't cross just to replace a helper"
    with scenarios {
  with_server(() => {
    camp = open_camp("ann", one_look(one_level), "BLFFF", 1)
    expect floor_of(camp.play(1), "leader") == ([1, 2], [4, 5], [3])
    expect floor_of(camp.play(2), "leader") == ([2], [3], [1])
    expect floor_of(camp.play(3), "leader") == ([2], [1], [])
  })
}

test "helpers in both roles take the one that's short of dancers" with scenarios {
  role = each("leader", "follower")
  with_server(() => {
    camp = open_camp("ann", one_look(one_level), "BB", 1)
    for number in 1..=2 { _ = camp.play(number) }
    expect camp.start_round(3).text_at("error") == "all_settled"

    latecomer = json.object().put("name", "Dee").put("roles", [role]).finish()
    for _ in 0..2 {
      expect camp.organizer.post("{camp.path}/dancers", latecomer).status() == 201
    }

    expect floor_of(camp.play(3), role) == ([3, 4], [1, 2], [])
  })
}
