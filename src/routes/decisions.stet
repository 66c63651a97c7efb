// The routes by which an organizer records the level that the teachers agreed on, or takes it back.
import error
import server/http { Request, Response, SignedIn }
import server/verbs { Verbs }
import /src/core/audition { Audition, DancerNumber, Decision, Entry, Role }
import /src/core/decisions { NoDecision }
import /src/state { database }
import ./refusals

pub fn add_routes(edit router: http.Router<Text>) {
  router.with(
    http.Options { cpu: 1s },
    group => group.write("PUT /auditions/:id/dancers/:number/decisions/:role", decide),
  )
  router.write("DELETE /auditions/:id/dancers/:number/decisions/:role", take_back)
}

fn decide(
  caller: SignedIn<Text>,
  request: Request,
  id: Str,
  number: DancerNumber,
  role: Role,
  decision: Decision,
) -> Response {
  database.write(request, caller, (state, tx) => {
    current = state.audition(caller, id)
    entry = entry_in(current, number, role)
    if current.setup.level_named(decision.level) is none {
      fail error.bad_request("The setup has no level with that name.")
    }

    audition = state.audition_to_change(tx, id)
    decided = decisions.decide(
      audition,
      state.rounds_of(caller, id),
      entry,
      decision,
    ) catch NoDecision(reason) {
      fail refusals.for_decision(reason)
    }

    state.save_audition(tx, id, decided)
    http.empty(204)
  })
}

fn take_back(
  caller: SignedIn<Text>,
  request: Request,
  id: Str,
  number: DancerNumber,
  role: Role,
) -> Response {
  database.write(request, caller, (state, tx) => {
    entry = entry_in(state.audition(caller, id), number, role)
    var audition = state.audition_to_change(tx, id)
    _ = audition.decisions.swap_remove(entry)
    state.save_audition(tx, id, audition)
    http.empty(204)
  })
}

fn entry_in(audition: Audition, dancer: DancerNumber, role: Role) -> Entry {
  if not audition.dancers_in(role).has(dancer) { fail error.not_found() }
  Entry { dancer, role }
}
