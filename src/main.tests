// These tests run the real server on a simulated network, disk and clock.
import json { Json }
import random
import tasks
import server/access_test { Customer }
import server/request_search
import server/scenarios { Reply, TestClient, anonymous, as_user, day, kill, start, wait }
import server/two_worlds
import ./scenes/camp {
  Camp, Level, Scores, Setup, add_camp, by_number, dancing_as, floor_of, in_either_role,
  is_conflict, levels_named, numbers_in, one_level, one_look, open_camp, rising_leaders, role_names,
  sign_up, teacher_with, three_levels, two_levels, with_server,
}

// Making up each id, number and role for the decisions' routes takes more requests than a test can
// hold. `try_organizers_writes` sends them for every dancer and role instead.
fn in_two_worlds(scene: concurrent fn(edit two_worlds.Worlds)) {
  path = "/auditions/:id/dancers/:number/decisions/:role"
  two_worlds.run(with_server, scene, except: ["PUT {path}", "DELETE {path}"])
}

fn log_in(name: Str) -> TestClient {
  as_user(name)
    .with_login(anonymous().post("/login", "name={name}&password={name}+password", :form))
}

// The status, the level and the decision in a row of the standings, as JSON.
fn verdict_in(row: Reply) -> Text {
  ["status", "level", "decision"].map(field => row.json_at(field)).join(" ")
}

// ## Ratings

test "a teacher rates and corrects only the couples that they were told to watch" with scenarios {
  with_server(() => {
    setup = Setup { ..one_look(two_levels), couples_per_teacher: 1 }
    camp = open_camp("ann", setup, "LLFF", 2)
    (tom, uma) = (camp.teachers[0], camp.teachers[1])
    expect tom.get("/teacher").int_at("couples.size") == 0
    expect camp.start_round(1).text_at("couples.0.watches.0.teacher.name") == "ann teacher 1"
    expect tom.get("/teacher").int_at("couples.size") == 1
    expect tom.get("/teacher").json_at("couples.0.scores") == "null"

    (path, scores) = ("/teacher/rounds/1/couples/1", `{"leader":7,"follower":4}`)
    expect uma.put(path, scores).text_at("error") == "not_watching"
    expect camp.dancers[0].put(path, scores).status() == 403
    expect tom.put("/teacher/rounds/2/couples/1", scores).status() == 404
    for bad in ["0", "11", "null"] {
      expect tom.put(path, scores.replace("7", bad)).status() == 400
    }

    expect tom.put(path, scores.replace("7", "2")).status() == 204

    // The correction comes after the next song has started.
    expect camp.start_round(2).status() == 201
    expect tom.put(path, scores).status() == 204
    expect tom.get("/teacher").int_at("round") == 2 and tom.get("/teacher/rounds/3").status() == 404
    expect tom.get("/teacher/rounds/1").json_at("couples.0.scores") == scores
    expect camp.organizer.get("{camp.path}/rounds/1").json_at("couples.0.watches.0.scores")
      == scores
  })
}

// This runs with a crash, a power loss, a full disk or a failed sync at each write in turn.
test "teachers rate at the same time, and whatever fails an acknowledged score is kept"
    with scenarios {
  with_server(() => {
    camp = open_camp("ann", one_look(two_levels), "LF", 3)
    expect camp.start_round(1).int_at("couples.0.watches.size") == 3
    replies = simulate(() => tasks.map_index(3, at => camp.rate(1, 1, (1, 2), teacher: at + 1)))
    for at, reply in replies {
      if reply.end is :status(204) {
        expect camp.teachers[at].get("/teacher").int_at("couples.0.scores.follower") == 2
      }
    }

    camp.score(1, by_number)
    expect not camp.organizer.get("{camp.path}/rounds/1").contains("null")
  })
}

test "nobody but the organizer can tell what score a teacher gave" with scenarios {
  in_two_worlds(worlds => {
    camp = open_camp("ann", one_look(two_levels), "LF", 2)
    expect camp.start_round(1).status() == 201
    outsiders = camp.dancers + [camp.teachers[1], sign_up("bo"), anonymous()]
    _ = worlds.secretly_either(
      owner: camp.teachers[0],
      outsiders,
      () => camp.rate(1, 1, (9, 2)),
      () => camp.rate(1, 1, (3, 8)),
    )

    camp.try_organizers_writes(outsiders)
  })
}

// ## Results

test "the standings give a level only to those who have been seen enough" with scenarios {
  with_server(() => {
    camp = open_camp("ann", one_look(two_levels), "FLFLF", 1)
    expect camp.standings().json_at("teachers.0.strictness") == "0"
    expect camp.start_round(1).int_at("sitting_out.0.number") == 1
    camp.score(1, by_number)

    standings = camp.standings()
    expect standings.int_at("leaders.0.dancer.number") == 4
    expect standings.text_at("leaders.0.level") == "Upper"
    expect standings.text_at("leaders.1.level") == "Lower"
    expect standings.int_at("leaders.1.partners") == 1

    // With no scores, the follower who sat out is taken to be average.
    expect standings.int_at("followers.1.dancer.number") == 1
    expect standings.text_at("followers.1.status") == "needs_seeing"
    expect standings.json_at("followers.1.level") == "null"
    expect standings.json_at("roles_that_do_not_fit") == "[]"
  })
}

test "a whole evening, from the first song to the classes" with scenarios {
  with_server(() => {
    // Dancer 5 is the strongest leader, and the weakest follower.
    camp = open_camp("ann", Setup { levels: two_levels }, "LLLLBFFFF", 2)
    expect camp.publish().text_at("error") == "not_seen_enough"
    expect camp.organizer.get("{camp.path}/classes").text_at("error") == "not_published"

    expect camp.play_to_the_end(by_number).text_at("error") == "all_settled"
    expect camp.dancers[4].get("/dancer").json_at("placement") == "null"
    expect camp.publish().status() == 201

    kill()
    start([])
    classes = camp.organizer.get("{camp.path}/classes")
    expect classes.text_at("classes.0.level") == "Lower"
    expect numbers_in(classes, "classes.0.leaders") == [1, 2, 3]
    expect numbers_in(classes, "classes.1.leaders") == [4, 5]
    expect numbers_in(classes, "classes.0.followers") == [5, 6, 7]
    expect numbers_in(classes, "classes.1.followers") == [8, 9]
    expect camp.dancers[4].get("/dancer").json_at("placement")
      == `[{"role":"leader","level":"Upper"},{"role":"follower","level":"Lower"}]`
    expect camp.dancers.all(dancer => dancer.get("/dancer").json_at("next") == "null")
  })
}

test "published classes are final" with scenarios {
  with_server(() => {
    camp = open_camp("ann", one_look(two_levels), "LLFFF", 1)
    _ = camp.play(1, by_number)

    // The follower who sat out goes home, and no longer holds up the others.
    (ann, path, withdrawn) = (camp.organizer, camp.path, `{"name":"Dee","roles":[]}`)
    expect camp.publish().text_at("message") == "Dancer 3 hasn't been seen enough as a follower."
    expect ann.put("{path}/dancers/3", withdrawn).status() == 200
    first = camp.publish()
    expect first.status() == 201 and camp.dancers[2].get("/dancer").json_at("placement") == "[]"

    for refused in [
      camp.start_round(2),
      camp.change_setup(Setup { levels: two_levels }),
      ann.put("{path}/dancers/1", withdrawn),
      ann.post("{path}/teachers", `{"name":"Uma"}`),
      camp.rate(1, 1, (5, 5)),
    ] {
      expect refused.text_at("error") == "published"
    }

    again = camp.publish()
    expect again.status() == 200 and again.body == first.body
    expect ann.get(path).json_at("is_published") == "true" and ann.delete(path).status() == 204
  })
}

test "classes that would be too small aren't published" with scenarios {
  with_server(() => {
    camp = open_camp("ann", one_look(two_levels), "LF", 1)
    _ = camp.play(1, by_number)
    expect camp.publish().text_at("message")
      == "The number of leaders doesn't fit the levels' limits."
    expect camp.start_round(2).text_at("error") == "does_not_fit"
  })
}

test "a latecomer who registers as the classes are published is either waited for or refused"
    with scenarios {
  with_server(() => {
    camp = open_camp("ann", one_look(two_levels), "LLFF", 1)
    _ = camp.play(1, by_number)
    statuses = simulate(only: [], () => tasks.map_index(2, at => {
      if at == 0 { return camp.publish().status() }
      camp.organizer.post("{camp.path}/dancers", `{"name":"Dee","roles":["leader"]}`).status()
    }))

    expect statuses.sorted() == [201, 409]
  })
}

// ## Decisions

const two_places_in_mid: List<Level> = [
  Level { name: "Low" },
  Level { name: "Mid", max_per_role: 2 },
  Level { name: "High" },
]

const six_couples = "LLLLLLFFFFFF"

// A setup in which one teacher can see everyone enough in one song.
fn one_song(levels: [Level]) -> Setup { Setup { ..one_look(levels), couples_per_teacher: 10 } }

fn after_one_song(levels: [Level] = three_levels, roles: Str = six_couples) -> Camp {
  camp = open_camp("ann", one_song(levels), roles, 1)
  _ = camp.play(1, rising_leaders)
  camp
}

test "a decision replaces the last, and taking it back restores the standings" with scenarios {
  with_server(() => {
    camp = after_one_song()
    before = camp.standings()
    longest = "é".repeat(200)
    for _ in 0..2 {
      expect camp.decide(2, "High", reason: longest).status() == 204
    }

    expect camp.standing(2).text_at("decision.reason") == longest
    expect camp.decide(2, "Mid").status() == 204
    expect verdict_in(camp.standing(2)) == `"decided" "Mid" {"level":"Mid","reason":null}`

    for _ in 0..2 { expect camp.take_back(2).status() == 204 }
    expect camp.standings().body == before.body
  })
}

test "a decision that's refused changes nothing" with scenarios {
  with_server(() => {
    camp = open_camp("ann", one_song(three_levels), six_couples, 1)
    expect is_conflict(camp.decide(2, "Mid"), "not_seen_enough")
    expect verdict_in(camp.standing(2)) == `"needs_seeing" null null`

    _ = camp.play(1, rising_leaders)
    expect camp.decide(3, "Mid").status() == 204
    before = camp.standings()
    for (dancer, role) in [(13, "leader"), (501, "leader"), (2, "follower"), (2, "judge")] {
      expect camp.decide(dancer, "Mid", role).status() == 404
      expect camp.take_back(dancer, role).status() == 404
    }

    for level in ["Top", "mid", ""] { expect camp.decide(2, level).status() == 400 }
    expect camp.decide(2, "Mid", reason: "x".repeat(201)).status() == 400

    for (outsider, status) in [
      (camp.teachers[0], 401),
      (camp.dancers[1], 401),
      (sign_up("bo"), 404),
    ] {
      expect outsider.put(camp.decision_path(2), `{"level":"Mid"}`).status() == status
      expect outsider.delete(camp.decision_path(3)).status() == status
      expect outsider.get("{camp.path}/draft").status() == status
    }

    expect camp.standings().body == before.body
  })
}

test "of three who are decided into two places at the same time, one is refused" with scenarios {
  with_server(() => {
    camp = after_one_song(two_places_in_mid)
    replies = simulate(only: [], () => tasks.map_index(3, at => camp.decide(at + 1, "Mid")))
    expect replies.map(reply => reply.status()).sorted() == [204, 204, 409]
    for at, reply in replies {
      expect (camp.status_of(at + 1) == "decided") == (reply.status() == 204)
    }
  })
}

test "a decision that's made as its level is renamed either stops that or is refused"
    with scenarios {
  with_server(() => {
    camp = after_one_song()
    renamed = one_song(levels_named(["Low", "Middle", "High"]))
    statuses = simulate(only: [], () => tasks.map_index(2, at => {
      if at == 0 { return camp.decide(2, "Mid").status() }
      camp.change_setup(renamed).status()
    }))

    expect statuses == [204, 409] or statuses == [400, 200]
  })
}

// This runs with a crash, a power loss, a full disk or a failed sync at each write in turn.
test "whatever fails, a decision that's acknowledged is kept, and so is taking one back"
    with scenarios {
  with_server(() => {
    camp = after_one_song(roles: "LLLFFF")
    expect camp.decide(1, "Low").status() == 204
    replies = simulate(() => tasks.map_index(2, at => {
      if at == 0 { camp.take_back(1) } else { camp.decide(2, "Mid") }
    }))

    if replies[0].end is :status(204) { expect camp.standing(1).json_at("decision") == "null" }
    if replies[1].end is :status(204) { expect camp.status_of(2) == "decided" }
  })
}

// ## The draft

// Each move in the draft, as in "2 leader Low Mid decision".
fn Camp.moves(self) -> List<Text> {
  draft = @draft()
  List.filled_by(draft.int_at("moves.size"), at => {
    ["dancer.number", "role", "from", "to", "why"]
      .map(field => draft.json_at("moves.{at}.{field}").replace(`"`, ""))
      .join(" ")
  })
}

fn Camp.decide_all(self, dancers: [Int], level: Str) {
  for dancer in dancers { expect @decide(dancer, level).status() == 204 }
}

test "a decision is drafted, outlasts a restart and is published" with scenarios {
  with_server(() => {
    camp = after_one_song()
    before = camp.standings()
    expect camp.drafted() == [[1, 2], [3, 4], [5, 6]] and camp.moves().is_empty()
    expect camp.decide(2, "Mid", reason: "Nervous in the first song").status() == 204

    draft = camp.draft()
    expect camp.drafted() == [[1], [2, 3, 4], [5, 6]]
    expect draft.json_at("moves")
      == `[{"dancer":{"number":2,"name":"ann dancer 2"},"role":"leader",`
        + `"from":"Low","to":"Mid","why":"decision"}]`
    expect camp.organizer.get("{camp.path}/classes").text_at("error") == "not_published"

    // Leader 2 has the fifth row, and only its status, level and decision change.
    row = before.json_at("leaders.4")
    decided_row = row
      .replace(`"near_boundary","level":"Low"`, `"decided","level":"Mid"`)
      .replace("null", `{"level":"Mid","reason":"Nervous in the first song"}`)
    expect camp.standings().body == before.body.replace(row, decided_row)

    kill()
    start([])
    published = camp.publish()
    expect published.status() == 201
    expect published.body == "\{\"classes\":{draft.json_at("classes")}}"
    expect camp.dancers[1].get("/dancer").body
      == `{"me":{"number":2,"name":"ann dancer 2"},"round":1,"next":null,`
        + `"placement":[{"role":"leader","level":"Mid"}]}`
    for refused in [camp.decide(2, "Mid"), camp.take_back(2), camp.take_back(3)] {
      expect is_conflict(refused, "published")
    }

    expect camp.draft().body == draft.body
  })
}

test "a later score doesn't undo a decision" with scenarios {
  with_server(() => {
    camp = after_one_song()
    camp.decide_all([2], "Mid")
    expect camp.rate(1, 2, (10, 5)).status() == 204
    expect camp.drafted() == [[1, 3], [2, 4, 5], [6]]
    expect camp.moves() == ["2 leader High Mid decision"]

    for _ in 0..2 { expect camp.take_back(2).status() == 204 }
    expect camp.drafted() == [[1, 3], [4, 5], [2, 6]] and camp.moves().is_empty()
  })
}

test "others make room in a full class, whatever the order of the decisions" with scenarios {
  order = each([1, 6], [6, 1])
  with_server(() => {
    camp = after_one_song(two_places_in_mid)
    camp.decide_all(order[..1], "Mid")
    if order[0] == 1 {
      expect camp.drafted() == [[2, 3], [1, 4], [5, 6]]
      expect camp.moves() == ["1 leader Low Mid decision", "3 leader Mid Low room"]
    } else {
      expect camp.drafted() == [[1, 2], [3, 6], [4, 5]]
    }

    camp.decide_all(order[1..], "Mid")
    expect is_conflict(camp.decide(3, "Mid"), "does_not_fit")
    expect camp.drafted() == [[2, 3], [1, 6], [4, 5]]
  })
}

test "fewer steps come before keeping the sizes, and of equal ways the lower is taken"
    with scenarios {
  with_server(() => {
    var levels = levels_named(["A", "B", "C", "D"])
    levels[1].max_per_role = 2
    camp = after_one_song(levels, "LLLLLLLLFFFFFFFF")
    camp.decide_all([8], "B")
    expect camp.drafted() == [[1, 2, 3], [4, 8], [5, 6], [7]]
  })
}

test "others fill a class that's too small, until a withdrawal leaves too few" with scenarios {
  with_server(() => {
    camp = after_one_song()
    camp.decide_all([5, 6], "Low")
    expect camp.drafted() == [[1, 2, 5, 6], [3], [4]]
    camp.decide_all([3, 1], "Low")
    expect camp.drafted() == [[1, 3, 5, 6], [2], [4]]
    expect numbers_in(camp.draft(), "moves", "dancer.number") == [2, 3, 4, 5, 6]
    expect is_conflict(camp.decide(2, "Low"), "does_not_fit")

    camp.set_roles(4, [])
    expect camp.standings().json_at("roles_that_do_not_fit") == `["leader"]`
    expect is_conflict(camp.draft(), "does_not_fit") and camp.draft().body == camp.publish().body
    expect camp.publish().status() == 409

    // The other role can still be decided, and this one can be mended in either way.
    expect camp.decide(7, "High", "follower").status() == 204
    expect is_conflict(camp.decide(3, "Low"), "does_not_fit")
    camp.decide_all([3], "High")
    expect camp.take_back(3).status() == 204
    expect camp.drafted() == [[1, 5, 6], [2], [3]]
  })
}

test "a decided dancer is paired as a settled one is, until it's taken back" with scenarios {
  with_server(() => {
    camp = after_one_song()
    for dancer in 1..=12 {
      role = if dancer <= 6 { "leader" } else { "follower" }
      expect camp.decide(dancer, camp.standing(dancer, role).text_at("level"), role).status() == 204
    }

    expect camp.moves().is_empty() and is_conflict(camp.start_round(2), "all_settled")
    expect camp.take_back(3).status() == 204 and camp.status_of(3) == "near_boundary"
    expect floor_of(camp.start_round(2), "leader") is ([3], [_], [])
  })
}

test "a decision keeps its level's name, waits for new requirements and ends with its role"
    with scenarios {
  with_server(() => {
    camp = after_one_song()
    camp.decide_all([2], "Mid")
    renamed = one_song(levels_named(["Low", "Middle", "High"]))
    expect is_conflict(camp.change_setup(renamed), "level_in_use")
    stricter = Setup { ..one_song(three_levels), required_partners: 2 }
    expect camp.change_setup(stricter).status() == 200
    expect verdict_in(camp.standing(2)) == `"needs_seeing" null {"level":"Mid","reason":null}`
    expect is_conflict(camp.draft(), "not_seen_enough") and camp.draft().body == camp.publish().body

    _ = camp.play(2, rising_leaders)
    camp.set_roles(2, ["leader"])  // A new name changes nothing.
    expect camp.status_of(2) == "decided" and camp.drafted() == [[1], [2, 3, 4], [5, 6]]

    camp.set_roles(2, [])
    camp.set_roles(2, ["leader"])
    expect verdict_in(camp.standing(2)).ends_with(`"Low" null`)
  })
}

test "a decision doesn't reach the dancer's other role" with scenarios {
  with_server(() => {
    camp = open_camp("ann", Setup { ..one_song(three_levels), max_songs: 1 }, "BLLLLLFFFFFF", 1)
    expect dancing_as("leader", camp.play(1, rising_leaders)).has(1)
    camp.decide_all([1], "High")
    expect verdict_in(camp.standing(1, "follower")) == `"needs_seeing" null null`
    expect is_conflict(camp.decide(1, "High", "follower"), "not_seen_enough")

    expect dancing_as("follower", camp.play(2, rising_leaders)).has(1)
    expect camp.drafted() == [[2], [3, 4], [1, 5, 6]]
    expect camp.moves() == ["1 leader Low High decision"]

    // The leaders' moves come first.
    camp.decide_all([6], "Mid")
    other_level = if camp.standing(1, "follower").text_at("level") == "Mid" { "Low" } else { "Mid" }
    expect camp.decide(1, other_level, "follower").status() == 204
    expect numbers_in(camp.draft(), "moves", "dancer.number") == [1, 6, 1]
  })
}

// ## A teacher's own students

const one_partner_two_teachers = Setup {
  levels: one_level,
  required_partners: 1,
  required_teachers: 2,
  couples_per_teacher: 10,
}

test "a list of students is sorted, and kept until another replaces it" with scenarios {
  with_server(() => {
    camp = open_camp("ann", one_partner_two_teachers, "LLLFFF", 0)
    replies = [teacher_with("[5,1,5]"), `{"name":"Uma"}`, `{"name":"Val"}`].map(
      body => camp.organizer.post("{camp.path}/teachers", copy body)
    )
    expect replies.map(reply => reply.json_at("students")) == ["[1,5]", "[]", "[]"]
    expect camp.lists() == ["[1,5]", "[]", "[]"]

    kill()
    start([])
    expect camp.lists() == ["[1,5]", "[]", "[]"]
    expect camp.organizer.put("{camp.path}/teachers/1", `{"name":"Tim"}`).body
      == `{"number":1,"name":"Tim","is_watching":true,"students":[1,5]}`
    camp.set_roles(5, [])
    expect camp.lists() == ["[1,5]", "[]", "[]"]

    expect camp.give_students("[2]").json_at("students") == "[2]"
    expect as_user("tom").with_login(replies[0]).get("/teacher").body
      == `{"me":{"number":1,"name":"ann teacher 1"},"round":0,"couples":[]}`
    expect camp.dancers[1].get("/dancer").body
      == `{"me":{"number":2,"name":"ann dancer 2"},"round":0,"next":null,"placement":null}`

    // Another teacher may list the same dancer, the last one, and one who has withdrawn.
    expect camp.give_students("[6,5,2]", teacher: 3).status() == 200
    expect camp.lists() == ["[2]", "[]", "[2,5,6]"]
    expect camp.give_students("[]").json_at("students") == "[]"
    expect camp.lists() == ["[]", "[]", "[2,5,6]"]
  })
}

test "a list of students that's refused changes nothing" with scenarios {
  with_server(() => {
    camp = open_camp("ann", one_partner_two_teachers, "LLLFFF", 3)
    expect camp.give_students("[2]", teacher: 2).status() == 200
    before = camp.roster()
    for bad in ["[1,7]", "[7]", "[0]", "[501]", `"1"`, "null"] {
      for teacher in 1..=2 { expect camp.give_students(bad, teacher).status() == 400 }
      expect camp.organizer.post("{camp.path}/teachers", teacher_with(bad)).status() == 400
    }

    expect camp.give_students("[1]", teacher: 4).status() == 404
    _ = camp.play(1, by_number)
    expect camp.publish().status() == 201
    expect is_conflict(camp.give_students("[1]"), "published")
    expect camp.roster().body == before.body
  })
}

test "a list that's given as its teacher is renamed isn't lost" with scenarios {
  with_server(() => {
    camp = open_camp("ann", one_partner_two_teachers, "LF", 1)
    statuses = simulate(only: [], () => tasks.map_index(2, at => {
      if at == 0 { return camp.give_students("[2]").status() }
      camp.organizer.put("{camp.path}/teachers/1", `{"name":"Tim"}`).status()
    }))

    expect statuses == [200, 200] and camp.lists() == ["[2]"]
  })
}

test "a teacher doesn't watch their student's couple, and can't score it" with scenarios {
  with_server(() => {
    camp = open_camp("ann", one_partner_two_teachers, "LLLFFF", 3)
    expect camp.give_students("[1]").status() == 200
    round = camp.play(1)
    expect round.int_at("couples.size") == 3
    expect camp.watched("leader") == [[2, 3], [1, 2, 3], [1, 2, 3]]

    refused = camp.rate(1, 1, (5, 5))
    expect refused.status() == 404 and refused.text_at("error") == "not_watching"
    partner = round.int_at("couples.0.follower.number")
    for dancer in 1..=6 {
      row = camp.standing(dancer, if dancer <= 3 { "leader" } else { "follower" })
      expect row.int_at("teachers") == if dancer == 1 or dancer == partner { 2 } else { 3 }
    }

    expect is_conflict(camp.start_round(2), "all_settled")
  })
}

test "a teacher steps aside for a student in both of their roles" with scenarios {
  with_server(() => {
    camp = open_camp("ann", one_partner_two_teachers, "BLLFFF", 3)
    expect camp.give_students("[1]").status() == 200
    for (number, role) in [(1, "leader"), (2, "follower")] {
      expect dancing_as(role, camp.play(number)).has(1)
      expect camp.watched(role).map(dancers => dancers.has(1)) == [false, true, true]
    }

    expect is_conflict(camp.start_round(3), "all_settled")
  })
}

test "a teacher who steps aside is given another couple" with scenarios {
  with_server(() => {
    setup = Setup { ..one_partner_two_teachers, couples_per_teacher: 1 }
    camp = open_camp("ann", setup, "LLLFFF", 3)
    expect camp.give_students("[1,2]").status() == 200
    _ = camp.play(1)
    expect camp.watched("leader") == [[3], [1], [2]]
  })
}

test "a change to a list applies from the next round" with scenarios {
  with_server(() => {
    setup = Setup { ..one_partner_two_teachers, required_partners: 3 }
    camp = open_camp("ann", setup, "LLLFFF", 3)
    first = camp.start_round(1)
    expect camp.give_students("[4]").status() == 200
    expect camp.organizer.get("{camp.path}/rounds/1").body == first.body
    expect camp.start_round(1).body == first.body
    camp.score(1)
    expect camp.watched("follower")[0] == [4, 5, 6]
    expect camp.standing(4, "follower").int_at("teachers") == 3

    _ = camp.play(2)
    expect camp.watched("follower") == [[5, 6], [4, 5, 6], [4, 5, 6]]

    // The teacher may still correct what they gave their student in the first round.
    at = numbers_in(first, "couples", "follower.number").find(4) else panic("they dance")
    expect camp.rate(1, first.int_at("couples.{at}.leader.number"), (9, 5)).status() == 204

    before = camp.standings()
    expect camp.give_students("[]").status() == 200 and camp.standings().body == before.body
    _ = camp.play(3)
    expect camp.watched("follower")[0] == [4, 5, 6]
  })
}

test "a student whom too few may watch holds up the classes, and not the evening" with scenarios {
  with_server(() => {
    camp = open_camp("ann", one_partner_two_teachers, "LLLFFF", 2)
    expect camp.give_students("[1]").status() == 200
    expect camp.status_of(1) == "too_few_teachers"
    for number in 1..=2 { _ = camp.play(number) }
    expect is_conflict(camp.start_round(3), "too_few_teachers")
    expect camp.publish().text_at("message") == "Dancer 1 hasn't been seen enough as a leader."

    expect camp.give_students("[]").status() == 200
    expect dancing_as("leader", camp.play(3)) == [1]
    expect camp.publish().status() == 201
  })
}

// ## Teachers whom nothing links

fn Camp.separate_teachers(self) -> Text { @standings().json_at("separate_teachers") }

test "lists that split a camp bring a warning, until a teacher has seen both schools"
    with scenarios {
  with_server(() => {
    setup = Setup { levels: two_levels, required_partners: 2 }
    var camp = open_camp("ann", setup, "LFLFLFLF", 4)
    for teacher in 1..=4 {
      students = if teacher <= 2 { "[1,2,3,4]" } else { "[5,6,7,8]" }
      expect camp.give_students(students, teacher).status() == 200
    }

    expect camp.separate_teachers() == "[]"
    scores = in_either_role([7, 7, 7, 7, 3, 3, 3, 3])
    expect is_conflict(camp.play_to_the_end(scores), "all_settled")
    expect camp.separate_teachers() == "[[1,2],[3,4]]"
    expect camp.draft().json_at("separate_teachers") == "[[1,2],[3,4]]"

    fifth = camp.organizer.post("{camp.path}/teachers", `{"name":"Val"}`)
    camp.teachers.push(as_user("val").with_login(fifth))
    expect camp.separate_teachers() == "[[1,2],[3,4]]"
    expect camp.draft().json_at("separate_teachers") == "[[1,2],[3,4]]"

    expect camp.change_setup(Setup { ..setup, required_teachers: 3 }).status() == 200
    expect is_conflict(camp.play_to_the_end(scores), "all_settled")
    expect camp.separate_teachers() == "[]" and camp.draft().json_at("separate_teachers") == "[]"
  })
}

test "a dancer's two roles don't link teachers, and the warning doesn't stop publishing"
    with scenarios {
  is_scored_late = each(false, true)
  with_server(() => {
    camp = open_camp("ann", one_look(one_level), "BB", 2)
    first = camp.start_round(1)
    camp.score(1, only_teacher: 1)
    expect camp.separate_teachers() == "[]"
    expect dancing_as("leader", camp.start_round(2)) == dancing_as("follower", first)
    camp.score(2, only_teacher: 2)
    expect camp.separate_teachers() == "[[1],[2]]"

    if is_scored_late {
      camp.score(1, only_teacher: 2)
      expect camp.separate_teachers() == "[]"
    } else {
      published = camp.publish()
      expect published.status() == 201
      expect camp.draft().json_at("separate_teachers") == "[[1],[2]]"
      for reply in [
        published,
        camp.organizer.get("{camp.path}/classes"),
        camp.teachers[0].get("/teacher"),
        camp.dancers[0].get("/dancer"),
      ] {
        expect reply.status() < 300 and not reply.contains("separate")
      }
    }
  })
}

// The warning that the rounds call for, as JSON. It's worked out from the scores that they show.
fn Camp.expected_warning(self) -> Text {
  var scored = Set<(Int, Text, Int)>()  // A teacher, a role and a dancer.
  for number in 1..=@round_count() {
    round = @organizer.get("{@path}/rounds/{number}")
    for at in 0..round.int_at("couples.size") {
      for nth, teacher in numbers_in(round, "couples.{at}.watches", "teacher.number") {
        if round.json_at("couples.{at}.watches.{nth}.scores") == "null" { continue }
        for role in role_names('B') {
          scored.add((teacher, role, round.int_at("couples.{at}.{role}.number")))
        }
      }
    }
  }

  var groups = List<List<Int>>()
  for first in scored.map(rating => rating.0).sorted() {
    var group = Set.of([first])
    for _ in @teachers {
      for (teacher, role, dancer) in scored {
        if group.any(member => scored.has((member, role, dancer))) { group.add(teacher) }
      }
    }

    groups.push_unique(group.keys().sorted())
  }

  json.encode(if groups.size < 2 { List<List<Int>>() } else { groups })
}

test "whoever scores whom, the standings and the draft show the groups that nothing links" (
  seed: u16,
) with scenarios {
  set_time_limit(120s)
  with_server(() => {
    var rng = random.new(seed)
    setup = Setup { levels: [Level { name: "Open", min_per_role: 0 }], couples_per_teacher: 1 }
    camp = open_camp("ann", setup, "BBBBBLF", 5)
    for teacher in 1..=5 {
      students = [1, 2, 3, 4, 5, 6, 7].filter(_ => rng.chance(0.1))
      expect camp.give_students(json.encode(students), teacher).status() == 200
    }

    // Some scores come late, and some never do.
    for number in 1..=3 {
      if camp.start_round(number).status() != 201 { break }
      for _ in 0..3 {
        (teacher, round) = (1 + rng.below(5), 1 + rng.below(number))
        camp.score(round, only_teacher: teacher)
      }

      expect camp.separate_teachers() == camp.expected_warning()
    }

    // Those who go home still count, and once every dancer has, there's always a draft.
    for dancer in 1..=7 { camp.set_roles(dancer, []) }
    gone = `{"name":"Tom","is_watching":false}`
    expect camp.organizer.put("{camp.path}/teachers/1", gone).status() == 200
    expected = camp.expected_warning()
    expect camp.separate_teachers() == expected
    expect camp.draft().json_at("separate_teachers") == expected
  })
}

// ## Ties

test "of two leaders with the same record, the one who registered first goes higher"
    with scenarios {
  with_server(() => {
    setup = Setup { levels: three_levels, max_songs: 3 }
    camp = open_camp("ann", setup, "LLLFFF", 2)
    expect is_conflict(camp.play_to_the_end(in_either_role([5, 5, 3, 7, 5, 6])), "all_settled")
      and camp.round_count() == 3

    standings = camp.standings()
    expect numbers_in(standings, "leaders", "dancer.number") == [1, 2, 3]
    for at, level in ["High", "Mid"] {
      expect standings.json_at("leaders.{at}.ability") == "4.95"
      expect standings.text_at("leaders.{at}.level") == level
    }

    expect camp.drafted() == [[3], [2], [1]]
    expect camp.publish().json_at("classes") == camp.draft().json_at("classes")
    expect camp.drafted() == [[3], [2], [1]] and camp.standings().body == standings.body
  })
}

// ## What a refusal blames

test "a round that the lists hold up names the dancer, unless clearing them wouldn't help"
    with scenarios {
  with_server(() => {
    camp = open_camp("ann", Setup { levels: one_level }, "LLLFFF", 2)
    expect camp.give_students("[2]").status() == 200
    refused = camp.play_to_the_end()
    expect is_conflict(refused, "too_few_teachers") and camp.round_count() == 3
    expect refused.text_at("message")
      == "Dancer 2 can't be seen enough as a leader, because of the teachers' lists of students."

    alone = add_camp(camp.organizer, "ann alone", Setup { levels: one_level }, "LLLFFF", 1)
    expect alone.give_students("[2]").status() == 200
    expect is_conflict(alone.start_round(1), "too_few_teachers")
    expect alone.start_round(1).text_at("message") == "Too few teachers are watching."
  })
}

// The draft, publishing and the second round are all refused with this message.
fn Camp.expect_misfit(self, message: Str) {
  for refused in [@draft(), @publish(), @start_round(2)] {
    expect is_conflict(refused, "does_not_fit") and refused.text_at("message") == message
  }
}

test "a role that doesn't fit blames its decisions, unless its number is at fault" with scenarios {
  (role, first) = each(("leader", 1), ("follower", 4))
  with_server(() => {
    setup = Setup { levels: levels_named(["Low", "High"]), required_partners: 1, max_songs: 1 }
    camp = open_camp("ann", setup, "LLLFFF", 2)
    _ = camp.play(1)
    for dancer in [first, first + 1] { expect camp.decide(dancer, "Low", role).status() == 204 }
    camp.set_roles(first + 2, [])
    camp.expect_misfit("The {role}s' decisions can't be honored within the levels' limits.")

    camp.set_roles(first + 1, [])
    camp.expect_misfit("The number of {role}s doesn't fit the levels' limits.")
  })
}

// ## What a dancer can't tell

// `two_worlds` can't make these requests up by itself.
fn Camp.try_organizers_writes(self, outsiders: [TestClient]) {
  for outsider in outsiders {
    _ = outsider.put("{@path}/dancers/1", `{"name":"Dee","roles":["leader"]}`)
    _ = outsider.put("{@path}/teachers/1", `{"name":"Tom"}`)
    _ = outsider.put("{@path}/setup", json.encode(one_look(two_levels)))
    _ = outsider.put("{@path}/classes", "")
    for dancer in 1..=@dancers.size {
      for role in role_names('B') {
        _ = outsider.put(@decision_path(dancer, role), `{"level":"Lower"}`)
        _ = outsider.delete(@decision_path(dancer, role))
      }
    }
  }
}

test "no dancer or other teacher can tell a provisional level or a status" with scenarios {
  set_time_limit(5m)
  in_two_worlds(worlds => {
    camp = open_camp("ann", one_look(two_levels), "LLLLFFFF", 2)
    expect camp.start_round(1).status() == 201
    outsiders = camp.dancers[..2] + [camp.dancers[4], camp.teachers[1]]
    _ = worlds.secretly_either(
      owner: camp.organizer,
      outsiders,
      () => {
        camp.score(1, Scores { leading: [1, 5, 5, 10] }, only_teacher: 1)
        expect camp.standing(1).text_at("level") == "Lower" and camp.status_of(1) == "settled"
        camp.standings()
      },
      () => {
        camp.score(1, Scores { leading: [6, 10, 1, 5] }, only_teacher: 1)
        expect camp.standing(1).text_at("level") == "Upper" and camp.status_of(1) == "near_boundary"
        camp.standings()
      },
    )

    camp.try_organizers_writes(outsiders)
  })
}

test "a dancer with no partner can't tell whether they're settled or sitting out" with scenarios {
  set_time_limit(5m)
  in_two_worlds(worlds => {
    camp = open_camp("ann", one_look(two_levels), "LLLLFF", 1)
    expect dancing_as("leader", camp.start_round(1)) == [3, 4]
    outsiders = camp.dancers[2..4]
    _ = worlds.secretly_either(
      owner: camp.organizer,
      outsiders,
      () => {
        camp.score(1)
        round = camp.start_round(2)
        expect numbers_in(round, "sitting_out") == [3, 4]
        round
      },
      () => {
        camp.score(1, Scores { leading: [5, 5, 1, 10] })
        round = camp.start_round(2)
        expect numbers_in(round, "sitting_out").is_empty()
        round
      },
    )

    camp.try_organizers_writes(outsiders)
  })
}

test "a dancer can't tell another's placement, or their own rank in their class" with scenarios {
  set_time_limit(5m)
  in_two_worlds(worlds => {
    camp = open_camp("ann", one_look(two_levels), "LLLLFFFF", 2)
    expect camp.start_round(1).status() == 201
    outsiders = [camp.dancers[0], camp.dancers[3], camp.dancers[4], camp.teachers[1]]
    _ = worlds.secretly_either(
      owner: camp.organizer,
      outsiders,
      () => {
        camp.score(1, in_either_role([1, 3, 8, 10, 1, 1, 10, 10]), only_teacher: 1)
        classes = camp.publish()
        expect numbers_in(classes, "classes.0.leaders") == [1, 2]
        classes
      },
      () => {
        camp.score(1, in_either_role([3, 10, 1, 8, 1, 1, 10, 10]), only_teacher: 1)
        classes = camp.publish()
        expect numbers_in(classes, "classes.0.leaders") == [1, 3]
        classes
      },
    )

    expect camp.dancers[0].get("/dancer").text_at("placement.0.level") == "Lower"
    camp.try_organizers_writes(outsiders)
  })
}

test "no dancer or teacher can tell who was decided, or why" with scenarios {
  set_time_limit(5m)
  is_published = each(false, true)
  in_two_worlds(worlds => {
    levels = ["Lower", "Upper"].map(name => Level { name, max_per_role: 2 })
    camp = open_camp("ann", one_look(levels), "LLLLFF", 1)
    for number in 1..=2 { _ = camp.play(number, rising_leaders) }
    outsiders = [camp.dancers[1], camp.teachers[0]]

    // Whichever of dancers 2 and 3 is decided, the other makes room, so the classes are the same.
    _ = worlds.secretly_either(
      owner: camp.organizer,
      outsiders,
      () => camp.decide(2, "Upper", reason: "Nervous"),
      () => camp.decide(3, "Lower", reason: "Rushes"),
    )

    expect camp.drafted() == [[1, 3], [2, 4]]
    if is_published { expect camp.publish().status() == 201 }
    camp.try_organizers_writes(outsiders)
  })
}

test "no dancer or teacher is shown a list of students" with scenarios {
  set_time_limit(5m)
  in_two_worlds(worlds => {
    camp = open_camp("ann", one_look(two_levels), "LF", 2)
    expect camp.start_round(1).status() == 201
    outsiders = camp.dancers + camp.teachers + [sign_up("bo")]
    _ = worlds.secretly_either(
      owner: camp.organizer,
      outsiders,
      () => camp.give_students("[1]"),
      () => camp.give_students("[]"),
    )

    camp.try_organizers_writes(outsiders)
  })
}

// ## Every route
// The next tests find each route by themselves. The set-up sends the requests that they can't
// guess.

fn set_up_customer(name: Str) -> Customer {
  setup = Setup { ..one_look(two_levels), name }
  camp = open_camp(name, setup, "LFBF", 2)
  (organizer, dancer, teacher) = (camp.organizer, camp.dancers[0], camp.teachers[0])
  both = json.object().put("name", "{name} both").put("roles", role_names('B')).finish()
  expect organizer.put("{camp.path}/dancers/3", both).status() == 200
  _ = camp.play(1, by_number)

  // A decision that stayed would get every made-up setup refused, so that one is in `finished`.
  expect camp.decide(1, "Upper", reason: "{name} agreed").status() == 204
  expect camp.take_back(1).status() == 204

  finished = add_camp(organizer, "{name} finished", setup, "LLFF", 1)
  _ = finished.play(1, by_number)
  expect finished.decide(1, "Upper", reason: "{name} agreed").status() == 204
  expect finished.publish().status() == 201
  expect organizer.get("{finished.path}/classes").status() == 200

  // The search can't repeat all of those steps, but it can publish an audition that has nobody in
  // it.
  for_nobody = Setup { levels: [Level { name: "All", min_per_role: 0 }] }
  empty = add_camp(organizer, name, for_nobody, "", 0)
  expect empty.publish().status() == 201

  spare = log_in(name)
  Customer {
    people: [organizer, teacher, dancer],
    refused: [(teacher, "/auditions/*"), (dancer, "/auditions/*"), (dancer, "/teacher/*")],
    leavers: [(spare, spare.new_request("POST", "/logout", ""))],
  }
}

test "each route keeps organizers apart" with scenarios {
  set_time_limit(5m)
  access_test.run(with_server, set_up_customer)
}

test "no sequence of requests breaks a rule" (seed: request_search.Seed) with scenarios {
  request_search.run(with_server, seed, set_up_customer)
}
