// The standings, and publishing the classes.
import tasks
import server/scenarios { kill, start }
import ./camp {
  Setup, by_number, in_either_role, is_conflict, numbers_in, one_look, open_camp, three_levels,
  two_levels, with_server,
}

test "the standings give a level only to those who have been seen enough" with scenarios {
  with_server(() => {
    camp = open_camp("ann", one_look(two_levels), "FLFLF", 1)
    expect camp.standings().json_at("teachers.0.strictness") == "0"
    expect camp.start_round(1).int_at("sitting_out.0.number") == 1
    camp.score(1, by_number)

    standings = camp.standings()
    expect standings.int_at("leaders.0.dancer.number") == 4
    expect standings.text_at("leaders.0.level") == "Upper"
    expect standings.text_at("leaders.1.level") == "Lower"
    expect standings.int_at("leaders.1.partners") == 1

    // With no scores, the follower who sat out is taken to be average.
    expect standings.int_at("followers.1.dancer.number") == 1
    expect standings.text_at("followers.1.status") == "needs_seeing"
    expect standings.json_at("followers.1.level") == "null"
    expect standings.json_at("roles_that_do_not_fit") == "[]"
  })
}

test "a whole evening, from the first song to the classes" with scenarios {
  with_server(() => {
    // Dancer 5 is the strongest leader, and the weakest follower.
    camp = open_camp("ann", Setup { levels: two_levels }, "LLLLBFFFF", 2)
    expect camp.publish().text_at("error") == "not_seen_enough"
    expect camp.organizer.get("{camp.path}/classes").text_at("error") == "not_published"

    expect camp.play_to_the_end(by_number).text_at("error") == "all_settled"
    expect camp.dancers[4].get("/dancer").json_at("placement") == "null"
    expect camp.publish().status() == 201

    kill()
    start([])
    classes = camp.organizer.get("{camp.path}/classes")
    expect classes.text_at("classes.0.level") == "Lower"
    expect numbers_in(classes, "classes.0.leaders") == [1, 2, 3]
    expect numbers_in(classes, "classes.1.leaders") == [4, 5]
    expect numbers_in(classes, "classes.0.followers") == [5, 6, 7]
    expect numbers_in(classes, "classes.1.followers") == [8, 9]
    expect camp.dancers[4].get("/dancer").json_at("placement")
      == `[{"role":"leader","level":"Upper"},{"role":"follower","level":"Lower"}]`
    expect camp.dancers.all(dancer => dancer.get("/dancer").json_at("next") == "null")
  })
}

test "published classes are final" with scenarios {
  with_server(() => {
    camp = open_camp("ann", one_look(two_levels), "LLFFF", 1)
    _ = camp.play(1, by_number)

    // The follower who sat out goes home, and no longer holds up the others.
    (ann, path, withdrawn) = (camp.organizer, camp.path, `{"name":"Dee","roles":[]}`)
    expect camp.publish().text_at("message") == "Dancer 3 hasn't been seen enough as a follower."
    expect ann.put("{path}/dancers/3", withdrawn).status() == 200
    first = camp.publish()
    expect first.status() == 201 and camp.dancers[2].get("/dancer").json_at("placement") == "[]"

    for refused in [
      camp.start_round(2),
      camp.change_setup(Setup { levels: two_levels }),
      ann.put("{path}/dancers/1", withdrawn),
      ann.post("{path}/teachers", `{"name":"Uma"}`),
      camp.rate(1, 1, (5, 5)),
    ] {
      expect refused.text_at("error") == "published"
    }

    again = camp.publish()
    expect again.status() == 200 and again.body == first.body
    expect ann.get(path).json_at("is_published") == "true" and ann.delete(path).status() == 204
  })
}

test "classes that would be too small aren't published" with scenarios {
  with_server(() => {
    camp = open_camp("ann", one_look(two_levels), "LF", 1)
    _ = camp.play(1, by_number)
    expect camp.publish().text_at("message")
      == "The number of leaders doesn't fit the levels' limits."
    expect camp.start_round(2).text_at("error") == "does_not_fit"
  })
}

test "a latecomer who registers as the classes are published is either waited for or refused"
    with scenarios {
  with_server(() => {
    camp = open_camp("ann", one_look(two_levels), "LLFF", 1)
    _ = camp.play(1, by_number)
    statuses = simulate(only: [], () => tasks.map_index(2, at => {
      if at == 0 { return camp.publish().status() }
      camp.organizer.post("{camp.path}/dancers", `{"name":"Dee","roles":["leader"]}`).status()
    }))

    expect statuses.sorted() == [201, 409]
  })
}

test "of two leaders with the same record, the one who registered first goes higher"
    with scenarios {
  with_server(() => {
    setup = Setup { levels: three_levels, max_songs: 3 }
    camp = open_camp("ann", setup, "LLLFFF", 2)
    expect is_conflict(camp.play_to_the_end(in_either_role([5, 5, 3, 7, 5, 6])), "all_settled")
      and camp.round_count() == 3

    standings = camp.standings()
    expect numbers_in(standings, "leaders", "dancer.number") == [1, 2, 3]
    for at, level in ["High", "Mid"] {
      expect standings.json_at("leaders.{at}.ability") == "4.95"
      expect standings.text_at("leaders.{at}.level") == level
    }

    expect camp.drafted() == [[3], [2], [1]]
    expect camp.publish().json_at("classes") == camp.draft().json_at("classes")
    expect camp.drafted() == [[3], [2], [1]] and camp.standings().body == standings.body
  })
}
