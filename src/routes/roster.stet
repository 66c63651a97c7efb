// The routes by which an organizer registers dancers and teachers, and gives them their passes.
import error
import json { Json }
import server/auth
import server/http { Created, Reply, Request, Response, SignedIn }
import server/verbs { Verbs }
import /src/core/audition { Audition, Dancer, DancerNumber, Role, Roles, Teacher, TeacherNumber }
import /src/core/setup { Name, max_dancers, max_teachers }
import /src/state { Holder, database }

pub fn add_routes(edit router: http.Router<Text>) {
  router.read("GET /auditions/:id/roster", show)
  router.write("POST /auditions/:id/dancers", add_dancer)
  router.write("PUT /auditions/:id/dancers/:number", change_dancer)
  router.write("POST /auditions/:id/dancers/:number/token", replace_dancer_pass)
  router.write("POST /auditions/:id/teachers", add_teacher)
  router.write("PUT /auditions/:id/teachers/:number", change_teacher)
  router.write("POST /auditions/:id/teachers/:number/token", replace_teacher_pass)
}

data DancerReply is Json { number: Int, name: Text, roles: List<Role> }

data TeacherReply is Json {
  number: Int,
  name: Text,
  is_watching: Bool,
  students: List<DancerNumber>,
}

data RosterReply is Json { dancers: List<DancerReply>, teachers: List<TeacherReply> }

fn dancer_reply(number: Int, dancer: Dancer) -> DancerReply {
  DancerReply { number, name: dancer.name, roles: dancer.roles }
}

fn teacher_reply(number: Int, teacher: Teacher) -> TeacherReply {
  TeacherReply {
    number,
    name: teacher.name,
    is_watching: teacher.is_watching,
    students: teacher.students.keys().sorted(),
  }
}

fn show(caller: SignedIn<Text>, request: Request, id: Str) -> RosterReply {
  database.read(request, state => {
    audition = state.audition(caller, id)
    var reply = RosterReply { dancers: [], teachers: [] }
    for at, dancer in audition.dancers { reply.dancers.push(dancer_reply(at + 1, dancer)) }
    for at, teacher in audition.teachers { reply.teachers.push(teacher_reply(at + 1, teacher)) }
    reply
  })
}

// ## Dancers

data DancerForm is Json { name: Name, roles: Roles }

fn add_dancer(caller: SignedIn<Text>, request: Request, id: Str, form: DancerForm) -> Response {
  if form.roles.is_empty() {
    fail error.bad_request("A new dancer needs at least one role.")
  }

  database.write(request, caller, (state, tx) => {
    var audition = state.audition_to_change(tx, id)
    dancer = Dancer { name: form.name, roles: form.roles }
    number = audition.add_dancer(dancer)
      else fail error.conflict("An audition has at most {max_dancers} dancers.", code: "full")
    state.save_audition(tx, id, audition)

    token = auth.new_token()
    state.issue_pass(tx, id, :dancer(number), token.hash)
    Created(dancer_reply(number, dancer)).respond().with_token("token", token)
  })
}

fn change_dancer(
  caller: SignedIn<Text>,
  request: Request,
  id: Str,
  number: DancerNumber,
  form: DancerForm,
) -> Response {
  database.write(request, caller, (state, tx) => {
    var audition = state.audition_to_change(tx, id)
    if number > audition.dancers.size { fail error.not_found() }
    dancer = Dancer { name: form.name, roles: form.roles }
    audition.change_dancer(number, dancer)
    state.save_audition(tx, id, audition)
    http.json_of(200, dancer_reply(number, dancer))
  })
}

// ## Teachers

data TeacherForm { name: Name, is_watching: Bool? = none, students: List<DancerNumber>? = none }

// A null could mean either to keep a field or to clear it, so it's refused.
TeacherForm is Json { null_is_none = false }

// The teacher that the form describes. Whatever it leaves out stays as it is in `before`.
fn TeacherForm.applied_to(self, before: Teacher, audition: Audition) -> Teacher {
  students = if @students is some(given) { Set.of(given) } else { copy before.students }
  if students.any(student => student > audition.dancers.size) {
    fail error.bad_request("Each student has to be a dancer in this audition.")
  }

  Teacher { name: @name, is_watching: @is_watching else before.is_watching, students }
}

fn add_teacher(caller: SignedIn<Text>, request: Request, id: Str, form: TeacherForm) -> Response {
  database.write(request, caller, (state, tx) => {
    var audition = state.audition_to_change(tx, id)
    teacher = form.applied_to(Teacher { name: form.name, is_watching: true }, audition)
    number = audition.add_teacher(teacher)
      else fail error.conflict("An audition has at most {max_teachers} teachers.", code: "full")
    state.save_audition(tx, id, audition)

    token = auth.new_token()
    state.issue_pass(tx, id, :teacher(number), token.hash)
    Created(teacher_reply(number, teacher)).respond().with_token("token", token)
  })
}

fn change_teacher(
  caller: SignedIn<Text>,
  request: Request,
  id: Str,
  number: TeacherNumber,
  form: TeacherForm,
) -> Response {
  database.write(request, caller, (state, tx) => {
    var audition = state.audition_to_change(tx, id)
    if number > audition.teachers.size { fail error.not_found() }
    teacher = form.applied_to(audition.teachers[number - 1], audition)
    audition.teachers[number - 1] = teacher
    state.save_audition(tx, id, audition)
    http.json_of(200, teacher_reply(number, teacher))
  })
}

// ## Lost passes

fn replace_dancer_pass(
  caller: SignedIn<Text>,
  request: Request,
  id: Str,
  number: DancerNumber,
) -> Response {
  replace_pass(caller, request, id, :dancer(number))
}

fn replace_teacher_pass(
  caller: SignedIn<Text>,
  request: Request,
  id: Str,
  number: TeacherNumber,
) -> Response {
  replace_pass(caller, request, id, :teacher(number))
}

fn replace_pass(caller: SignedIn<Text>, request: Request, id: Str, holder: Holder) -> Response {
  database.write(request, caller, (state, tx) => {
    token = auth.new_token()
    state.issue_pass(tx, id, holder, token.hash)
    http.empty(201).with_token("token", token)
  })
}
