// What dancers and teachers can't tell. Each scene runs twice, with a different secret, and fails
// if an outsider is sent anything different.
import json
import server/scenarios { TestClient, anonymous }
import server/two_worlds
import ./camp {
  Camp, Level, Scores, dancing_as, in_either_role, numbers_in, one_look, open_camp, rising_leaders,
  role_names, sign_up, two_levels, with_server,
}

// Making up each id, number and role for the decisions' routes takes more requests than a test can
// hold. `try_organizers_writes` sends them for every dancer and role instead.
fn in_two_worlds(scene: concurrent fn(edit two_worlds.Worlds)) {
  path = "/auditions/:id/dancers/:number/decisions/:role"
  two_worlds.run(with_server, scene, except: ["PUT {path}", "DELETE {path}"])
}

// `two_worlds` can't make these requests up by itself.
fn Camp.try_organizers_writes(self, outsiders: [TestClient]) {
  for outsider in outsiders {
    _ = outsider.put("{@path}/dancers/1", `{"name":"Dee","roles":["leader"]}`)
    _ = outsider.put("{@path}/teachers/1", `{"name":"Tom"}`)
    _ = outsider.put("{@path}/setup", json.encode(one_look(two_levels)))
    _ = outsider.put("{@path}/classes", "")
    for dancer in 1..=@dancers.size {
      for role in role_names('B') {
        _ = outsider.put(@decision_path(dancer, role), `{"level":"Lower"}`)
        _ = outsider.delete(@decision_path(dancer, role))
      }
    }
  }
}

test "nobody but the organizer can tell what score a teacher gave" with scenarios {
  in_two_worlds(worlds => {
    camp = open_camp("ann", one_look(two_levels), "LF", 2)
    expect camp.start_round(1).status() == 201
    outsiders = camp.dancers + [camp.teachers[1], sign_up("bo"), anonymous()]
    _ = worlds.secretly_either(
      owner: camp.teachers[0],
      outsiders,
      () => camp.rate(1, 1, (9, 2)),
      () => camp.rate(1, 1, (3, 8)),
    )

    camp.try_organizers_writes(outsiders)
  })
}

test "no dancer or other teacher can tell a provisional level or a status" with scenarios {
  set_time_limit(5m)
  in_two_worlds(worlds => {
    camp = open_camp("ann", one_look(two_levels), "LLLLFFFF", 2)
    expect camp.start_round(1).status() == 201
    outsiders = camp.dancers[..2] + [camp.dancers[4], camp.teachers[1]]
    _ = worlds.secretly_either(
      owner: camp.organizer,
      outsiders,
      () => {
        camp.score(1, Scores { leading: [1, 5, 5, 10] }, only_teacher: 1)
        expect camp.standing(1).text_at("level") == "Lower" and camp.status_of(1) == "settled"
        camp.standings()
      },
      () => {
        camp.score(1, Scores { leading: [6, 10, 1, 5] }, only_teacher: 1)
        expect camp.standing(1).text_at("level") == "Upper" and camp.status_of(1) == "near_boundary"
        camp.standings()
      },
    )

    camp.try_organizers_writes(outsiders)
  })
}

test "a dancer with no partner can't tell whether they're settled or sitting out" with scenarios {
  set_time_limit(5m)
  in_two_worlds(worlds => {
    camp = open_camp("ann", one_look(two_levels), "LLLLFF", 1)
    expect dancing_as("leader", camp.start_round(1)) == [3, 4]
    outsiders = camp.dancers[2..4]
    _ = worlds.secretly_either(
      owner: camp.organizer,
      outsiders,
      () => {
        camp.score(1)
        round = camp.start_round(2)
        expect numbers_in(round, "sitting_out") == [3, 4]
        round
      },
      () => {
        camp.score(1, Scores { leading: [5, 5, 1, 10] })
        round = camp.start_round(2)
        expect numbers_in(round, "sitting_out").is_empty()
        round
      },
    )

    camp.try_organizers_writes(outsiders)
  })
}

test "a dancer can't tell another's placement, or their own rank in their class" with scenarios {
  set_time_limit(5m)
  in_two_worlds(worlds => {
    camp = open_camp("ann", one_look(two_levels), "LLLLFFFF", 2)
    expect camp.start_round(1).status() == 201
    outsiders = [camp.dancers[0], camp.dancers[3], camp.dancers[4], camp.teachers[1]]
    _ = worlds.secretly_either(
      owner: camp.organizer,
      outsiders,
      () => {
        camp.score(1, in_either_role([1, 3, 8, 10, 1, 1, 10, 10]), only_teacher: 1)
        classes = camp.publish()
        expect numbers_in(classes, "classes.0.leaders") == [1, 2]
        classes
      },
      () => {
        camp.score(1, in_either_role([3, 10, 1, 8, 1, 1, 10, 10]), only_teacher: 1)
        classes = camp.publish()
        expect numbers_in(classes, "classes.0.leaders") == [1, 3]
        classes
      },
    )

    expect camp.dancers[0].get("/dancer").text_at("placement.0.level") == "Lower"
    camp.try_organizers_writes(outsiders)
  })
}

test "no dancer or teacher can tell who was decided, or why" with scenarios {
  set_time_limit(5m)
  is_published = each(false, true)
  in_two_worlds(worlds => {
    levels = ["Lower", "Upper"].map(name => Level { name, max_per_role: 2 })
    camp = open_camp("ann", one_look(levels), "LLLLFF", 1)
    for number in 1..=2 { _ = camp.play(number, rising_leaders) }
    outsiders = [camp.dancers[1], camp.teachers[0]]

    // Whichever of dancers 2 and 3 is decided, the other makes room, so the classes are the same.
    _ = worlds.secretly_either(
      owner: camp.organizer,
      outsiders,
      () => camp.decide(2, "Upper", reason: "Nervous"),
      () => camp.decide(3, "Lower", reason: "Rushes"),
    )

    expect camp.drafted() == [[1, 3], [2, 4]]
    if is_published { expect camp.publish().status() == 201 }
    camp.try_organizers_writes(outsiders)
  })
}

test "no dancer or teacher is shown a list of students" with scenarios {
  set_time_limit(5m)
  in_two_worlds(worlds => {
    camp = open_camp("ann", one_look(two_levels), "LF", 2)
    expect camp.start_round(1).status() == 201
    outsiders = camp.dancers + camp.teachers + [sign_up("bo")]
    _ = worlds.secretly_either(
      owner: camp.organizer,
      outsiders,
      () => camp.give_students("[1]"),
      () => camp.give_students("[]"),
    )

    camp.try_organizers_writes(outsiders)
  })
}
