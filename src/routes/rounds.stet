// The routes by which an organizer starts each song, and sees who is on the floor.
import error
import json { Json }
import server/http { Request, Response, SignedIn }
import server/verbs { Verbs }
import /src/core/audition { Audition, Person }
import /src/core/planner { NoRound }
import /src/core/round { Round, RoundNumber, Scores }
import /src/state { database }
import ./refusals

pub fn add_routes(edit router: http.Router<Text>) {
  router.read("GET /auditions/:id/rounds/:number", show)
  router.with(
    http.Options { cpu: 1s },
    group => group.write("PUT /auditions/:id/rounds/:number", start),
  )
}

data WatchReply { teacher: Person, scores: Scores? }
WatchReply is Json { writes_null = true }

data CoupleReply is Json { leader: Person, follower: Person, watches: List<WatchReply> }
data RoundReply is Json { number: Int, couples: List<CoupleReply>, sitting_out: List<Person> }

fn reply_for(number: Int, round: Round, audition: Audition) -> RoundReply {
  couples = round.couples.map(couple => CoupleReply {
    leader: audition.dancer(couple.leader),
    follower: audition.dancer(couple.follower),
    watches: round.watches
      .filter(watch => watch.couple == couple)
      .map(watch => WatchReply { teacher: audition.teacher(watch.teacher), scores: watch.scores }),
  })

  RoundReply {
    number,
    couples,
    sitting_out: round.sitting_out().map(dancer => audition.dancer(dancer)),
  }
}

fn show(caller: SignedIn<Text>, request: Request, id: Str, number: RoundNumber) -> RoundReply {
  database.read(request, state => {
    reply_for(number, state.round(caller, id, number), state.audition(caller, id))
  })
}

// The request names the round, so that a double click or a retry can't skip a song. The round is
// planned inside the change, so that it can't pair someone who has just withdrawn.
fn start(caller: SignedIn<Text>, request: Request, id: Str, number: RoundNumber) -> Response {
  database.write(request, caller, (state, tx) => {
    audition = state.audition_to_change(tx, id)
    next = state.round_count(caller, id) + 1
    if number < next {
      return http.json_of(200, reply_for(number, state.round(caller, id, number), audition))
    }

    if number > next {
      fail error.conflict("The next round is {next}.", code: "not_next")
    }

    round = state.add_round(tx, id) catch NoRound(reason) { fail refusals.for_round(reason) }
    http.json_of(201, reply_for(number, round, audition))
  })
}
