// Registering dancers and teachers, and their passes.
import json { Json }
import tasks
import server/scenarios { Reply, as_user, wait }
import ./camp {
  Camp, Setup, is_conflict, one_level, one_look, open_camp, teacher_with, two_levels, with_server,
}

fn Camp.change_teacher(self, body: Str) -> Reply { @organizer.put("{@path}/teachers/1", body) }

type Student = Int where 1 <= it <= 3

// What the organizer says of a teacher. A field that's none is left out.
data TeacherEdit is Json { name: Text, is_watching: Bool?, students: List<Student>? }

type TeacherEdits = List<(Bool?, Student?)> where it.size <= 5

test "dancers and teachers register, withdraw and keep their numbers" with scenarios {
  with_server(() => {
    camp = open_camp("ann", Setup { levels: two_levels }, "", 0)
    (ann, path) = (camp.organizer, camp.path)
    for number, body in [
      `{"name":"Dee","roles":["leader"]}`,
      `{"name":"Eli","roles":["leader","follower"]}`,
    ] {
      expect ann.post("{path}/dancers", body).int_at("number") == number + 1
    }

    expect ann.post("{path}/teachers", `{"name":"Tom"}`).int_at("number") == 1
    expect ann.put("{path}/dancers/1", `{"name":"Dee","roles":[]}`).status() == 200
    expect ann.put("{path}/teachers/1", `{"name":"Tom","is_watching":false}`).status() == 200

    listed = ann.get("{path}/roster")
    expect listed.json_at("dancers.0") == `{"number":1,"name":"Dee","roles":[]}`
    expect listed.json_at("dancers.1") == `{"number":2,"name":"Eli","roles":["leader","follower"]}`
    expect listed.json_at("teachers")
      == `[{"number":1,"name":"Tom","is_watching":false,"students":[]}]`

    expect ann.put("{path}/dancers/3", `{"name":"Flo","roles":[]}`).status() == 404
    expect ann.put("{path}/teachers/2", `{"name":"Uma"}`).status() == 404
    expect ann.post("{path}/dancers", `{"name":"Flo","roles":[]}`).status() == 400
    expect ann.post("{path}/dancers", `{"name":"Flo","roles":["leader","leader"]}`).status() == 400
  })
}

test "dancers who register at the same time get different numbers" with scenarios {
  with_server(() => {
    camp = open_camp("ann", Setup { levels: two_levels }, "", 0)
    (ann, path) = (camp.organizer, camp.path)
    numbers = simulate(only: [], () => tasks.map_index(3, _ => {
      ann.post("{path}/dancers", `{"name":"Dee","roles":["leader"]}`).int_at("number")
    }))

    expect numbers.sorted() == [1, 2, 3]
  })
}

test "those who have left still count toward the limits on dancers and teachers" with scenarios {
  set_time_limit(120s)
  with_server(() => {
    camp = open_camp("ann", one_look(one_level), "LF".repeat(250), 40)
    camp.set_roles(500, [])
    expect camp.change_teacher(`{"name":"Tom","is_watching":false}`).status() == 200
    before = camp.roster()

    dancer = camp.organizer.post("{camp.path}/dancers", `{"name":"Dee","roles":["leader"]}`)
    expect is_conflict(dancer, "full")
    expect dancer.text_at("message") == "An audition has at most 500 dancers."

    teacher = camp.organizer.post("{camp.path}/teachers", `{"name":"Uma"}`)
    expect is_conflict(teacher, "full")
    expect teacher.text_at("message") == "An audition has at most 40 teachers."
    expect camp.roster().body == before.body
  })
}

// ## Passes

test "a pass works only on its holder's routes" with scenarios {
  with_server(() => {
    camp = open_camp("ann", Setup { levels: two_levels }, "LF", 1)
    (dancer, teacher) = (camp.dancers[1], camp.teachers[0])
    expect dancer.get("/dancer").text_at("me.name") == "ann dancer 2"
    expect teacher.get("/teacher").text_at("me.name") == "ann teacher 1"
    expect dancer.get("/teacher").status() == 403 and teacher.get("/dancer").status() == 403
    expect camp.organizer.get("/dancer").status() == 401
    for holder in [dancer, teacher] {
      expect holder.get("{camp.path}/roster").status() == 401
      expect holder.post("/auditions", json.encode(Setup { levels: two_levels })).status() == 401
    }
  })
}

test "a pass ends when it's replaced, or its audition is deleted" with scenarios {
  with_server(() => {
    camp = open_camp("ann", Setup { levels: two_levels }, "LF", 1)
    again = as_user("again").with_login(camp.organizer.post("{camp.path}/dancers/1/token", ""))
    expect camp.dancers[0].get("/dancer").status() == 401
    expect again.get("/dancer").int_at("me.number") == 1
    expect camp.teachers[0].get("/teacher").status() == 200
    expect camp.organizer.post("{camp.path}/dancers/3/token", "").status() == 404
    expect camp.organizer.post("{camp.path}/teachers/2/token", "").status() == 404

    expect camp.organizer.delete(camp.path).status() == 204
    expect again.get("/dancer").status() == 401 and camp.teachers[0].get("/teacher").status() == 401
  })
}

test "a pass can be replaced after the classes are published" with scenarios {
  with_server(() => {
    camp = open_camp("ann", one_look(one_level), "LF", 1)
    _ = camp.play(1)
    expect camp.publish().status() == 201

    replaced = camp.organizer.post("{camp.path}/dancers/1/token", "")
    expect replaced.status() == 201 and camp.dancers[0].get("/dancer").status() == 401
    expect as_user("again").with_login(replaced).get("/dancer").json_at("placement")
      == `[{"role":"leader","level":"Open"}]`
  })
}

test "the passes end soon after their organizer's account is deleted" with scenarios {
  with_server(() => {
    camp = open_camp("ann", one_look(one_level), "LF", 1)
    expect camp.organizer.delete("/me").status() == 204
    wait(1s)
    expect camp.dancers[0].get("/dancer").status() == 401
    expect camp.teachers[0].get("/teacher").status() == 401
  })
}

// ## A teacher who has gone home

test "a teacher who has gone home isn't put back to work by a new name or list" with scenarios {
  with_server(() => {
    camp = open_camp("ann", Setup { levels: one_level }, "LLLFFF", 3)
    for body in [`{"name":"Tom","is_watching":false}`, teacher_with("[2]"), `{"name":"Tim"}`] {
      expect camp.change_teacher(body).json_at("is_watching") == "false"
      expect camp.roster().json_at("teachers.0.is_watching") == "false"
    }

    unsure = `{"name":"Tim","is_watching":null}`
    expect camp.change_teacher(unsure).status() == 400
    expect camp.organizer.post("{camp.path}/teachers", unsure).status() == 400
    _ = camp.play(1)
    expect camp.watched("leader")[0] == []

    expect camp.change_teacher(`{"name":"Tim","is_watching":true}`).json_at("students") == "[2]"
    _ = camp.play(2)
    expect camp.watched("leader")[0] == [1, 3]
  })
}

test "a teacher who goes home as they're renamed stays there" with scenarios {
  with_server(() => {
    camp = open_camp("ann", Setup { levels: one_level }, "LF", 1)
    bodies = [`{"name":"Tom","is_watching":false}`, `{"name":"Tim"}`]
    statuses =
      simulate(only: [], () => tasks.map_index(2, at => camp.change_teacher(bodies[at]).status()))
    expect statuses == [200, 200] and camp.roster().json_at("teachers.0.is_watching") == "false"
  })
}

test "a teacher is as the organizer last said, and gets couples only while they're watching" (
  edits: TeacherEdits,
) with scenarios {
  set_time_limit(120s)
  with_server(() => {
    // Nothing is scored, so there's always another round.
    var camp = open_camp("ann", one_look(one_level), "LLLFFF", 1)
    var is_watching = true, students = List<Student>()
    for at, (watching, student) in edits {
      form = TeacherEdit { name: "Uma", is_watching: watching, students: student.map(one => [one]) }
      is_watching = form.is_watching else is_watching
      students = form.students else students
      reply = if at == 0 {
        camp.organizer.post("{camp.path}/teachers", json.encode(form))
      } else {
        camp.organizer.put("{camp.path}/teachers/2", json.encode(form))
      }

      if at == 0 { camp.teachers.push(as_user("uma").with_login(reply)) }
      expect reply.json_at("is_watching") == "{is_watching}"
      expect camp.roster().json_at("teachers.1.is_watching") == "{is_watching}"
      expect camp.lists()[1] == json.encode(students)
      expect camp.start_round(at + 1).status() == 201
      expect camp.watched("leader")[1]
        == [1, 2, 3].filter(leader => is_watching and not students.has(leader))
    }
  })
}
