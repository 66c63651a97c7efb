// What the scenes share. A scene is a test that runs the real server on a simulated network, disk
// and clock. The other files here have the scenes by subject, each under any helpers that only it
// uses.
import json { Json }
import server/scenarios { Reply, TestClient, anonymous, as_user }
import /src/main

pub fn with_server(scene: fn()) { scenarios.run(main.main, scene) }

// ## Replies

pub fn numbers_in(reply: Reply, path: Str, field: Str = "number") -> List<Int> {
  List.filled_by(reply.int_at("{path}.size"), at => reply.int_at("{path}.{at}.{field}"))
}

pub fn is_conflict(reply: Reply, code: Str) -> Bool {
  reply.status() == 409 and reply.text_at("error") == code
}

// ## Setups

pub data Level is Json { name: Text, min_per_role: Int? = none, max_per_role: Int? = none }

// A setup as an organizer sends it. A field that's none is left out, so the server's default
// applies.
pub data Setup is Json {
  name: Text = "Camp",
  levels: List<Level>,
  required_partners: Int? = none,
  required_teachers: Int? = none,
  couples_per_teacher: Int? = none,
  max_songs: Int? = none,
}

pub fn levels_named(names: [Str]) -> List<Level> { names.map(name => Level { name }) }

// With one level there's no boundary, so whoever has been seen enough is settled.
pub const one_level = levels_named(["Open"])

pub const two_levels = levels_named(["Lower", "Upper"])

pub const three_levels = levels_named(["Low", "Mid", "High"])

// A setup in which one rating is enough for a dancer to be placed.
pub fn one_look(levels: [Level]) -> Setup {
  Setup { levels, required_partners: 1, required_teachers: 1 }
}

// ## Opening a camp

pub fn sign_up(name: Str) -> TestClient {
  as_user(name).with_login(anonymous().post("/join", "name={name}&password={name}+password", :form))
}

// An audition on the server, with a client for each person in it.
pub data Camp {
  organizer: TestClient,
  path: Text,
  dancers: List<TestClient>,
  teachers: List<TestClient>,
}

// Each letter of `roles` is a dancer: L leads, F follows and B does both. Everyone's name has the
// organizer's in it.
pub fn open_camp(name: Str, setup: Setup, roles: Str, teacher_count: Int) -> Camp {
  add_camp(sign_up(name), name, setup, roles, teacher_count)
}

pub fn add_camp(
  organizer: TestClient,
  name: Str,
  setup: Setup,
  roles: Str,
  teacher_count: Int,
) -> Camp {
  path = "/auditions/{organizer.post("/auditions", json.encode(setup)).text_at("id")}"
  var camp = Camp { organizer, path, dancers: [], teachers: [] }
  for at, letter in roles.bytes {
    dancer = "{name} dancer {at + 1}"
    body = json.object().put("name", dancer).put("roles", role_names(letter)).finish()
    camp.dancers.push(as_user(dancer).with_login(organizer.post("{path}/dancers", body)))
  }

  for number in 1..=teacher_count {
    teacher = "{name} teacher {number}"
    body = json.object().put("name", teacher).finish()
    camp.teachers.push(as_user(teacher).with_login(organizer.post("{path}/teachers", body)))
  }

  camp
}

pub fn role_names(letter: u8) -> List<Text> {
  match letter {
    'L' => ["leader"]
    'F' => ["follower"]
    else => ["leader", "follower"]
  }
}

// ## The setup and the roster

pub fn Camp.change_setup(self, setup: Setup) -> Reply {
  @organizer.put("{@path}/setup", json.encode(setup))
}

pub fn Camp.set_roles(self, dancer: Int, roles: List<Text>) {
  body = json.object().put("name", "Dee").put("roles", roles).finish()
  expect @organizer.put("{@path}/dancers/{dancer}", body).status() == 200
}

pub fn teacher_with(students: Str, name: Str = "Tom") -> Text {
  "\{\"name\":\"{name}\",\"students\":{students}}"
}

// The teacher keeps the name that `open_camp` gave them.
pub fn Camp.give_students(self, students: Str, teacher: Int = 1) -> Reply {
  @organizer.put("{@path}/teachers/{teacher}", teacher_with(students, "ann teacher {teacher}"))
}

pub fn Camp.roster(self) -> Reply { @organizer.get("{@path}/roster") }

// Each teacher's students in the roster, as JSON.
pub fn Camp.lists(self) -> List<Text> {
  listed = @roster()
  List.filled_by(listed.int_at("teachers.size"), at => listed.json_at("teachers.{at}.students"))
}

// ## Rounds

pub fn Camp.start_round(self, number: Int) -> Reply {
  @organizer.put("{@path}/rounds/{number}", "")
}

pub fn Camp.round_count(self) -> Int { @organizer.get(@path).int_at("rounds") }

pub fn dancing_as(role: Str, round: Reply) -> List<Int> {
  numbers_in(round, "couples", "{role}.number").sorted()
}

// Returns who dances `role`, who dances the other role, and who sits out.
pub fn floor_of(round: Reply, role: Str) -> (List<Int>, List<Int>, List<Int>) {
  other = if role == "leader" { "follower" } else { "leader" }
  (dancing_as(role, round), dancing_as(other, round), numbers_in(round, "sitting_out"))
}

// For each teacher, those who dance `role` in the couples that they watch in the latest round.
pub fn Camp.watched(self, role: Str) -> List<List<Int>> {
  @teachers.map(teacher => numbers_in(teacher.get("/teacher"), "couples", "{role}.number").sorted())
}

// ## Scoring

// What the teachers give each dancer as a leader and as a follower, from dancer 1 up. Anyone who is
// past the end of a list gets 5.
pub data Scores { leading: List<Int> = [], following: List<Int> = [] }

pub fn in_either_role(scores: [Int]) -> Scores { Scores { leading: scores, following: scores } }

// Each dancer's score is their own number.
pub const by_number = in_either_role([1, 2, 3, 4, 5, 6, 7, 8, 9, 10])

// Each leader scores their number plus 2, and each follower 5.
pub const rising_leaders = Scores { leading: [3, 4, 5, 6, 7, 8, 9, 10] }

// Sends one teacher's scores for the couple that `leader` leads. The leader's score is first.
pub fn Camp.rate(self, round: Int, leader: Int, scores: (Int, Int), teacher: Int = 1) -> Reply {
  body = json.object().put("leader", scores.0).put("follower", scores.1).finish()
  @teachers[teacher - 1].put("/teacher/rounds/{round}/couples/{leader}", body)
}

// Has every teacher, or just the one who is named, rate all of their couples in a round.
pub fn Camp.score(self, round: Int, scores: Scores = Scores {}, only_teacher: Int? = none) {
  for teacher in 1..=@teachers.size {
    if only_teacher is some(named) and named != teacher { continue }
    view = @teachers[teacher - 1].get("/teacher/rounds/{round}")
    followers = numbers_in(view, "couples", "follower.number")
    for at, leader in numbers_in(view, "couples", "leader.number") {
      given =
        (scores.leading.get(leader - 1) else 5, scores.following.get(followers[at] - 1) else 5)
      expect @rate(round, leader, given, teacher).status() == 204
    }
  }
}

// Starts a round, scores it and returns it.
pub fn Camp.play(self, number: Int, scores: Scores = Scores {}) -> Reply {
  round = @start_round(number)
  expect round.status() == 201
  @score(number, scores)
  round
}

// Plays the rounds that are left, and returns the refusal that ends them.
pub fn Camp.play_to_the_end(self, scores: Scores = Scores {}) -> Reply {
  var number = @round_count()
  loop {
    number += 1
    round = @start_round(number)
    if round.status() != 201 { return round }
    @score(number, scores)
  }
}

// ## Standings, decisions and classes

pub fn Camp.standings(self) -> Reply { @organizer.get("{@path}/standings") }

// A dancer's row of the standings, which can be read like any reply.
pub fn Camp.standing(self, dancer: Int, role: Str = "leader") -> Reply {
  standings = @standings()
  at = numbers_in(standings, "{role}s", "dancer.number").find(dancer) else panic("they audition")
  Reply { end: standings.end, body: standings.json_at("{role}s.{at}") }
}

pub fn Camp.status_of(self, dancer: Int, role: Str = "leader") -> Text {
  @standing(dancer, role).text_at("status")
}

pub fn Camp.decision_path(self, dancer: Int, role: Str = "leader") -> Text {
  "{@path}/dancers/{dancer}/decisions/{role}"
}

pub fn Camp.decide(
  self,
  dancer: Int,
  level: Str,
  role: Str = "leader",
  reason: Str? = none,
) -> Reply {
  var body = json.object().put("level", level)
  if reason is some(given) { body = body.put("reason", given) }
  @organizer.put(@decision_path(dancer, role), body.finish())
}

pub fn Camp.take_back(self, dancer: Int, role: Str = "leader") -> Reply {
  @organizer.delete(@decision_path(dancer, role))
}

pub fn Camp.draft(self) -> Reply { @organizer.get("{@path}/draft") }

// The leaders' classes in the draft, from the lowest up.
pub fn Camp.drafted(self) -> List<List<Int>> {
  draft = @draft()
  List.filled_by(draft.int_at("classes.size"), at => numbers_in(draft, "classes.{at}.leaders"))
}

pub fn Camp.publish(self) -> Reply { @organizer.put("{@path}/classes", "") }
