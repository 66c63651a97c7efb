// The routes for the people on the floor. They sign in with a pass that the organizer gave them,
// which says which audition they're in.
import json { Json }
import server/http { Request, SignedIn }
import server/verbs { Verbs }
import /src/state { DancerView, database }

pub fn add_routes(edit router: http.Router<Text>) {
  router.with(http.Options { caller_kinds: ["pass"] }, group => {
    group.read("GET /dancer", show_dancer)
    group.read("GET /teacher", show_teacher)
  })
}

data PersonReply is Json { number: Int, name: Text }

fn show_dancer(caller: SignedIn<Text>, request: Request) -> DancerView {
  database.read(request, state => state.dancer_view(caller))
}

fn show_teacher(caller: SignedIn<Text>, request: Request) -> PersonReply {
  database.read(request, state => {
    view = state.teacher_view(caller)
    PersonReply { number: view.number, name: view.name }
  })
}
