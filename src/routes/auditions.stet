// The routes by which an organizer sets up auditions.
import json { Json }
import server/http { Created, Reply, Request, Response, SignedIn }
import server/verbs { Verbs }
import /src/core/audition { Audition }
import /src/core/setup { Setup }
import /src/state { database }

pub fn add_routes(edit router: http.Router<Text>) { router.write("POST /auditions", create) }

data AuditionReply is Json { id: Text, setup: Setup }

fn create(caller: SignedIn<Text>, request: Request, new: Setup) -> Response {
  database.write(request, caller, (state, tx) => {
    id = state.add_audition(edit tx, Audition { setup: new })
    Created(AuditionReply { id, setup: new }).respond()
  })
}
