// The scores that teachers give.
import tasks
import server/scenarios
import ./camp { Setup, by_number, one_look, open_camp, two_levels, with_server }

test "a teacher rates and corrects only the couples that they were told to watch" with scenarios {
  with_server(() => {
    setup = Setup { ..one_look(two_levels), couples_per_teacher: 1 }
    camp = open_camp("ann", setup, "LLFF", 2)
    (tom, uma) = (camp.teachers[0], camp.teachers[1])
    expect tom.get("/teacher").int_at("couples.size") == 0
    expect camp.start_round(1).text_at("couples.0.watches.0.teacher.name") == "ann teacher 1"
    expect tom.get("/teacher").int_at("couples.size") == 1
    expect tom.get("/teacher").json_at("couples.0.scores") == "null"

    (path, scores) = ("/teacher/rounds/1/couples/1", `{"leader":7,"follower":4}`)
    expect uma.put(path, scores).text_at("error") == "not_watching"
    expect camp.dancers[0].put(path, scores).status() == 403
    expect tom.put("/teacher/rounds/2/couples/1", scores).status() == 404
    for bad in ["0", "11", "null"] {
      expect tom.put(path, scores.replace("7", bad)).status() == 400
    }

    expect tom.put(path, scores.replace("7", "2")).status() == 204

    // The correction comes after the next song has started.
    expect camp.start_round(2).status() == 201
    expect tom.put(path, scores).status() == 204
    expect tom.get("/teacher").int_at("round") == 2 and tom.get("/teacher/rounds/3").status() == 404
    expect tom.get("/teacher/rounds/1").json_at("couples.0.scores") == scores
    expect camp.organizer.get("{camp.path}/rounds/1").json_at("couples.0.watches.0.scores")
      == scores
  })
}

// This runs with a crash, a power loss, a full disk or a failed sync at each write in turn.
test "teachers rate at the same time, and whatever fails an acknowledged score is kept"
    with scenarios {
  with_server(() => {
    camp = open_camp("ann", one_look(two_levels), "LF", 3)
    expect camp.start_round(1).int_at("couples.0.watches.size") == 3
    replies = simulate(() => tasks.map_index(3, at => camp.rate(1, 1, (1, 2), teacher: at + 1)))
    for at, reply in replies {
      if reply.end is :status(204) {
        expect camp.teachers[at].get("/teacher").int_at("couples.0.scores.follower") == 2
      }
    }

    camp.score(1, by_number)
    expect not camp.organizer.get("{camp.path}/rounds/1").contains("null")
  })
}
