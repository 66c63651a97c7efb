// The routes by which an organizer starts each song, and sees who is on the floor.
import error
import json { Json }
import server/http { Request, Response, SignedIn }
import server/verbs { Verbs }
import /src/core/audition { Audition, Entry, Person, Role }
import /src/core/placement { Cause }
import /src/core/planner { NoRound }
import /src/core/round { Round, RoundNumber, Scores }
import /src/core/setup { max_rounds }
import /src/state { database }

pub fn add_routes(edit router: http.Router<Text>) {
  router.read("GET /auditions/:id/rounds/:number", show)
  router.with(
    http.Options { cpu: 1s },
    group => group.write("PUT /auditions/:id/rounds/:number", start),
  )
}

data WatchReply { teacher: Person, scores: Scores? }
WatchReply is Json { writes_null = true }

data CoupleReply is Json { leader: Person, follower: Person, watches: List<WatchReply> }
data RoundReply is Json { number: Int, couples: List<CoupleReply>, sitting_out: List<Person> }

fn reply_for(number: Int, round: Round, audition: Audition) -> RoundReply {
  couples = round.couples.map(couple => CoupleReply {
    leader: audition.dancer(couple.leader),
    follower: audition.dancer(couple.follower),
    watches: round.watches
      .filter(watch => watch.couple == couple)
      .map(watch => WatchReply { teacher: audition.teacher(watch.teacher), scores: watch.scores }),
  })

  RoundReply {
    number,
    couples,
    sitting_out: round.sitting_out().map(dancer => audition.dancer(dancer)),
  }
}

fn show(caller: SignedIn<Text>, request: Request, id: Str, number: RoundNumber) -> RoundReply {
  database.read(request, state => {
    reply_for(number, state.round(caller, id, number), state.audition(caller, id))
  })
}

// The request names the round, so that a double click or a retry can't skip a song. The round is
// planned inside the change, so that it can't pair someone who has just withdrawn.
fn start(caller: SignedIn<Text>, request: Request, id: Str, number: RoundNumber) -> Response {
  database.write(request, caller, (state, tx) => {
    audition = state.audition_to_change(tx, id)
    next = state.round_count(caller, id) + 1
    if number < next {
      return http.json_of(200, reply_for(number, state.round(caller, id, number), audition))
    }

    if number > next {
      fail error.conflict("The next round is {next}.", code: "not_next")
    }

    round = state.add_round(tx, id) catch NoRound(reason) { fail error_for(reason) }
    http.json_of(201, reply_for(number, round, audition))
  })
}

fn error_for(reason: NoRound) -> error.Error {
  match reason {
    :all_settled =>
      error.conflict("Everyone is settled, so publish the classes.", code: "all_settled")
    :too_few_partners => error.conflict(
      "Some dancers have too few possible partners. The standings say who.",
      code: "too_few_partners",
    )
    :too_few_teachers => error.conflict("Too few teachers are watching.", code: "too_few_teachers")
    :held_up_by_lists(Entry { dancer, role }) => error.conflict(
      "Dancer {dancer} can't be seen enough as a {role}, because of the teachers' lists of students.",
      code: "too_few_teachers",
    )
    :does_not_fit(role, cause) => does_not_fit(role, cause)
    :too_many_rounds =>
      error.conflict("An audition has at most {max_rounds} rounds.", code: "too_many_rounds")
  }
}

pub fn does_not_fit(role: Role, cause: Cause) -> error.Error {
  match cause {
    :headcount =>
      error.conflict("The number of {role}s doesn't fit the levels' limits.", code: "does_not_fit")
    :decisions => error.conflict(
      "The {role}s' decisions can't be honored within the levels' limits.",
      code: "does_not_fit",
    )
  }
}
