// Plays an evening against the built server, on real sockets and files. It needs an empty folder,
// with the program's path in PROGRAM, a free port in PORT, and its address in URL.
import exec
import json { Json }
import random
import settings
import tasks
import unix
import web

data Made is Json { id: Text }
data Joined is Json { token: Text }
data Person is Json { number: Int }
data Couple is Json { leader: Person, follower: Person }
data Assignments is Json { couples: List<Couple> }
data Class is Json { leaders: List<Person>, followers: List<Person> }
data Classes is Json { classes: List<Class> }
data Place is Json { level: Text }
data DancerView is Json { placement: List<Place> }

// `roles` has each dancer's, and `options` has more members for the setup's JSON. At the end, the
// first `decided` dancers are decided into the top level, in each of their roles. `students` has
// the lists of the first teachers.
pub data Evening {
  roles: List<List<Text>>,
  teachers: Int,
  levels: Int,
  options: Text,
  decided: Int,
  students: List<List<Int>> = [],
}

// Starts the server, and waits until it says that it's ready.
fn start() -> exec.Child {
  program = settings.program("PROGRAM") else panic("PROGRAM isn't set")
  options = exec.Start { output: :pipe, error: :discard, overrides: exec.any_environment() }
  :started(server) = exec.start(program, options) else panic("the server didn't start")
  if Exec.stream(server, :output)?.next() is none { panic("the server didn't start") }
  server
}

// Sends a request that's answered with a token, and returns a client who signs in with it.
fn join(by: web.Client, path: Url, body: json.Whole) -> web.Client {
  url = settings.url("URL") else panic("URL isn't set")
  web.Client {
    site: web.site(url),
    auth: web.bearer_from_secret(by.post_json<Joined>(path, body).token, url),
  }
}

// Returns false once there are no more rounds.
fn start_round(organizer: web.Client, id: Str, number: Int) -> Bool {
  status = organizer.send("/auditions/{id}/rounds/{number}", web.Request { method: "PUT" }).status()
  match status {
    some(201) => true
    some(409) => false
    else => panic("round {number} got status {status else 0}")
  }
}

// Dancers with higher numbers tend to be better.
fn rate_couples(teacher: web.Client, students: [Int], round: Int, dancer_count: Int, seed: Int) {
  var rng = random.stream(seed, round)
  for Couple { leader, follower } in teacher.get_json<Assignments>("/teacher").couples {
    if students.has(leader.number) or students.has(follower.number) {
      panic("a teacher watches their student")
    }

    scores =
      [leader.number, follower.number].map(number => 2 + 6 * number / dancer_count + rng.below(3))
    body = json.object().put("leader", scores[0]).put("follower", scores[1]).finish()
    _ = teacher.request("/teacher/rounds/{round}/couples/{leader.number}", web.Request {
      method: "PUT",
      body: :json(body),
    })
  }
}

// Each decision has the longest reason. Returns how long the slowest took.
fn Evening.decide(self, organizer: web.Client, id: Str) -> Duration {
  body = json.object().put("level", "Level {@levels - 1}").put("reason", "💃".repeat(200)).finish()
  var slowest = 0s
  for at, roles in @roles[..@decided] {
    for role in roles {
      began = Clock.monotonic()
      _ = organizer.request("/auditions/{id}/dancers/{at + 1}/decisions/{role}", web.Request {
        method: "PUT",
        body: :json(body),
      })

      slowest = max(slowest, Clock.monotonic() - began)
    }
  }

  slowest
}

// Returns the number of rounds that it took.
pub fn Evening.play(self) -> Int {
  url = settings.url("URL") else panic("URL isn't set")
  var server = start()
  login = json.object()
    .put("name", "ann{@roles.size}x{@students.size}")
    .put("password", "a long password")
    .finish()
  organizer = join(web.Client { site: web.site(url) }, "/join", login)

  levels = List.filled_by(@levels, at => "\{\"name\":\"Level {at}\"}").join(",")
  setup = json.parse("\{\"name\":\"Camp\",\"levels\":[{levels}],{@options}}").root().json()
  id = organizer.post_json<Made>("/auditions", setup).id
  name = "é".repeat(80)
  dancers = @roles.map(roles => {
    join(
      organizer,
      "/auditions/{id}/dancers",
      json.object().put("name", name).put("roles", roles).finish(),
    )
  })

  var lists = copy @students
  lists.grow_to(@teachers, [])
  teachers = lists.map(students => {
    join(
      organizer,
      "/auditions/{id}/teachers",
      json.object().put("name", name).put("students", students).finish(),
    )
  })

  var rounds = 0, slowest = 0s
  loop {
    began = Clock.monotonic()
    if not start_round(organizer, id, rounds + 1) { break }
    slowest = max(slowest, Clock.monotonic() - began)
    rounds += 1
    _ = tasks.map_index(
      teachers.size,
      at => rate_couples(teachers[at], lists[at], rounds, dancers.size, at),
    )
  }

  slowest_decision = @decide(organizer, id)

  // Every score and decision is really on the disk.
  standings = organizer.get("/auditions/{id}/standings").body
  _ = exec.stop(server, :kill, 0s)
  server = start()
  if organizer.get("/auditions/{id}/standings").body != standings { panic("scores were lost") }

  draft = organizer.get_json<Classes>("/auditions/{id}/draft")
  classes = organizer.request("/auditions/{id}/classes", web.Request {
    method: "PUT",
  }).parse_json<Classes>().classes

  if classes != draft.classes { panic("the classes aren't the draft's") }
  placed = classes.sum(class => class.leaders.size + class.followers.size)
  if placed != @roles.sum(roles => roles.size) { panic("someone has no class") }
  for at, dancer in dancers {
    places = dancer.get_json<DancerView>("/dancer").placement
    if places.size != @roles[at].size { panic("a dancer can't see their placement") }
    if at < @decided and places.any(place => place.level != "Level {@levels - 1}") {
      panic("a decided dancer isn't in their level")
    }
  }

  _ = organizer.request("/auditions/{id}", web.Request { method: "DELETE" })
  Console.print(
    "{dancers.size} dancers took {rounds} rounds, and the slowest took {slowest} to plan"
  )

  Console.print("The slowest decision took {slowest_decision}")

  // On Windows, :term is a kill.
  stopped = exec.stop(server, :term, 10s)
  if stopped is not :exited(0) and Process.system() is not :windows {
    panic("the server didn't stop cleanly")
  }

  rounds
}
