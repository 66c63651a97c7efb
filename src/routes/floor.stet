// The routes for the people on the floor. They sign in with a pass that the organizer gave them,
// which says which audition they're in.
import server/http { Request, Response, SignedIn }
import server/verbs { Verbs }
import /src/core/audition { DancerNumber }
import /src/core/round { RoundNumber, Scores }
import /src/state { DancerView, TeacherView, database }

pub fn add_routes(edit router: http.Router<Text>) {
  router.with(http.Options { caller_kinds: ["pass"] }, group => {
    group.read("GET /dancer", show_dancer)
    group.read("GET /teacher", show_teacher)
    group.read("GET /teacher/rounds/:number", show_earlier_round)
    group.write("PUT /teacher/rounds/:number/couples/:leader", rate)
  })
}

fn show_dancer(caller: SignedIn<Text>, request: Request) -> DancerView {
  database.read(request, state => state.dancer_view(caller))
}

fn show_teacher(caller: SignedIn<Text>, request: Request) -> TeacherView {
  database.read(request, state => state.teacher_view(caller, round: none))
}

fn show_earlier_round(
  caller: SignedIn<Text>,
  request: Request,
  number: RoundNumber,
) -> TeacherView {
  database.read(request, state => state.teacher_view(caller, round: number))
}

// A rating names its round, since the next song often starts before a teacher has finished.
fn rate(
  caller: SignedIn<Text>,
  request: Request,
  number: RoundNumber,
  leader: DancerNumber,
  scores: Scores,
) -> Response {
  database.write(request, caller, (state, tx) => {
    state.rate(tx, number, leader, scores)
    http.empty(204)
  })
}
