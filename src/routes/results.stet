// The routes by which an organizer follows the estimates, and previews and publishes the classes.
import error
import json { Json }
import server/http { Request, Response, SignedIn }
import server/verbs { Verbs }
import /src/core/audition { Audition, Decision, Entry, Person, Role }
import /src/core/decisions { Why }
import /src/core/links
import /src/core/placement { Placement, Refusal }
import /src/core/round { Round }
import /src/core/standings { Standings, Status }
import /src/state { database }
import ./refusals

pub fn add_routes(edit router: http.Router<Text>) {
  router.with(http.Options { cpu: 1s }, group => {
    group.read("GET /auditions/:id/standings", show_standings)
    group.read("GET /auditions/:id/draft", show_draft)
    group.write("PUT /auditions/:id/classes", publish)
  })

  router.read("GET /auditions/:id/classes", show_classes)
}

// ## Standings

// `partners`, `teachers` and `songs` count the different ones that the entry has been rated with.
data StandingReply {
  dancer: Person,
  status: Status,
  level: Text?,
  ability: F64,
  uncertainty: F64,
  partners: Int,
  teachers: Int,
  songs: Int,
  decision: Decision?,
}

StandingReply is Json { writes_null = true }

data StrictnessReply is Json { teacher: Person, strictness: F64 }

data StandingsReply is Json {
  leaders: List<StandingReply>,
  followers: List<StandingReply>,
  teachers: List<StrictnessReply>,
  partner_influence: F64,
  roles_that_do_not_fit: List<Role>,
  separate_teachers: List<List<Int>>,
}

fn show_standings(caller: SignedIn<Text>, request: Request, id: Str) -> StandingsReply {
  database.read(request, state => {
    audition = state.audition(caller, id)
    standings_reply(audition, state.rounds_of(caller, id), state.placement(caller, id))
  })
}

fn standings_reply(audition: Audition, played: [Round], published: Placement?) -> StandingsReply {
  so_far = Standings.of(audition, played, published)
  StandingsReply {
    leaders: strongest_first(audition, so_far, :leader),
    followers: strongest_first(audition, so_far, :follower),
    teachers: List.filled_by(audition.teachers.size, at => StrictnessReply {
      teacher: audition.teacher(at + 1),
      strictness: rounded(so_far.fitted.strictness(at + 1)),
    }),
    partner_influence: rounded(so_far.fitted.influence),
    roles_that_do_not_fit: so_far.misfits,
    separate_teachers: links.separate_teachers(played),
  }
}

fn strongest_first(audition: Audition, so_far: Standings, role: Role) -> List<StandingReply> {
  entries = audition.dancers_in(role).map(dancer => Entry { dancer, role })
  entries.sorted_by(entry => -so_far.fitted.ability(entry)).map(entry => {
    standing = so_far.entries[entry]
    StandingReply {
      dancer: audition.dancer(entry.dancer),
      status: standing.status,
      level: standing.level.map(at => copy audition.setup.levels[at].name),
      ability: rounded(so_far.fitted.ability(entry)),
      uncertainty: rounded(so_far.fitted.uncertainty(entry)),
      partners: standing.seen.partners.size,
      teachers: standing.seen.teachers.size,
      songs: standing.seen.songs.size,
      decision: audition.decisions.get(entry),
    }
  })
}

// To two places. Adding 0 turns -0 into 0.
fn rounded(points: F64) -> F64 { (points * 100.0).round() / 100.0 + 0.0 }

// ## Classes

data ClassReply is Json { level: Text, leaders: List<Person>, followers: List<Person> }
data ClassesReply is Json { classes: List<ClassReply> }

// A class list may be pinned to a wall, so it's in the order of the dancers' numbers and not of
// ability.
fn classes_reply(audition: Audition, placed: Placement) -> ClassesReply {
  classes = List.filled_by(audition.setup.levels.size, at => ClassReply {
    level: audition.setup.levels[at].name,
    leaders: placed.classes(:leader)[at].sorted().map(dancer => audition.dancer(dancer)),
    followers: placed.classes(:follower)[at].sorted().map(dancer => audition.dancer(dancer)),
  })

  ClassesReply { classes }
}

// It doesn't wait for those near a boundary, since the evening may have run out.
fn publish(caller: SignedIn<Text>, request: Request, id: Str) -> Response {
  database.write(request, caller, (state, tx) => {
    is_repeat = state.placement(caller, id) is not none
    placed = state.publish(tx, id) catch Refusal(refusal) { fail refusals.for_classes(refusal) }
    http.json_of(
      if is_repeat { 200 } else { 201 },
      classes_reply(state.audition(caller, id), placed),
    )
  })
}

fn show_classes(caller: SignedIn<Text>, request: Request, id: Str) -> ClassesReply {
  database.read(request, state => {
    audition = state.audition(caller, id)
    placed = state.placement(caller, id)
      else fail error.new(404, "The classes haven't been published.", code: "not_published")
    classes_reply(audition, placed)
  })
}

// ## The draft

data MoveReply is Json { dancer: Person, role: Role, from: Text, to: Text, why: Why }

data DraftReply is Json {
  classes: List<ClassReply>,
  moves: List<MoveReply>,
  separate_teachers: List<List<Int>>,
}

fn show_draft(caller: SignedIn<Text>, request: Request, id: Str) -> DraftReply {
  database.read(request, state => {
    audition = state.audition(caller, id)
    placed = state.draft(caller, id) catch Refusal(refusal) { fail refusals.for_classes(refusal) }
    draft_reply(audition, state.rounds_of(caller, id), placed)
  })
}

fn draft_reply(audition: Audition, played: [Round], placed: Placement) -> DraftReply {
  moves = decisions.moves(audition, played, placed).map(move => MoveReply {
    dancer: audition.dancer(move.entry.dancer),
    role: move.entry.role,
    from: audition.setup.levels[move.from].name,
    to: audition.setup.levels[move.to].name,
    why: move.why,
  })

  DraftReply {
    classes: classes_reply(audition, placed).classes,
    moves,
    separate_teachers: links.separate_teachers(played),
  }
}
