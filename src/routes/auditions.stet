// The routes by which an organizer sets up auditions.
import error
import json { Json }
import server/http { Created, Reply, Request, Response, SignedIn }
import server/verbs { Verbs }
import /src/core/audition { Audition }
import /src/core/setup { Setup }
import /src/state { State, database }

pub fn add_routes(edit router: http.Router<Text>) {
  router.write("POST /auditions", create)
  router.read("GET /auditions", list)
  router.read("GET /auditions/:id", show)
  router.write("PUT /auditions/:id/setup", change_setup)
  router.write("DELETE /auditions/:id", delete)
}

data AuditionReply is Json { id: Text, setup: Setup, rounds: Int, is_published: Bool }

fn reply_for(state: State, caller: SignedIn<Text>, id: Str) -> AuditionReply {
  AuditionReply {
    id,
    setup: state.audition(caller, id).setup,
    rounds: state.round_count(caller, id),
    is_published: state.placement(caller, id) is not none,
  }
}

fn create(caller: SignedIn<Text>, request: Request, new: Setup) -> Response {
  database.write(request, caller, (state, tx) => {
    id = state.add_audition(edit tx, Audition { setup: new })
    Created(reply_for(state, caller, id)).respond()
  })
}

data AuditionList is Json { auditions: List<AuditionReply> }

fn list(caller: SignedIn<Text>, request: Request) -> AuditionList {
  database.read(request, state => {
    AuditionList { auditions: state.audition_ids(caller).map(id => reply_for(state, caller, id)) }
  })
}

fn show(caller: SignedIn<Text>, request: Request, id: Str) -> AuditionReply {
  database.read(request, state => reply_for(state, caller, id))
}

// Class sizes and requirements often have to change once it's clear who has come.
fn change_setup(caller: SignedIn<Text>, request: Request, id: Str, new: Setup) -> Response {
  database.write(request, caller, (state, tx) => {
    var audition = state.audition_to_change(tx, id)
    if not audition.change_setup(new) {
      fail error.conflict(
        "Someone has been decided into a level that this setup lacks.",
        code: "level_in_use",
      )
    }

    state.save_audition(tx, id, audition)
    http.json_of(200, reply_for(state, caller, id))
  })
}

fn delete(caller: SignedIn<Text>, request: Request, id: Str) -> Response {
  database.write(request, caller, (state, tx) => {
    state.remove_audition(tx, id)
    http.empty(204)
  })
}
