// Puts the next round together: roles, then turns, then partners, and then who watches.
import ./attention
import ./audition { Audition, DancerNumber, Entry, Role }
import ./pairing
import ./rotation
import ./round { Round }
import ./setup { Setup, max_rounds }
import ./sides { Sides }
import ./standings { Standings }

// Why there's no next round. With `:all_settled`, the classes are ready to be published.
pub type NoRound =
  | all_settled
  | too_few_partners
  | too_few_teachers
  | does_not_fit(Role)
  | too_many_rounds

pub fn next_round(audition: Audition, rounds: [Round]) -> Round {
  // Everyone dances a role that they're registered for, so nobody who has withdrawn is called.
  claim if succeeds {
    every couple in result.couples {
      audition.has(Entry { dancer: couple.leader, role: :leader })
        and audition.has(Entry { dancer: couple.follower, role: :follower })
    }
  }

  // Only teachers who are watching are told to, only couples who dance are watched, and there are
  // no scores yet.
  claim if succeeds {
    every watch in result.watches {
      audition.watching_teachers().has(watch.teacher)
        and result.couples.has(watch.couple)
        and watch.scores is none
    }
  }

  so_far = Standings.of(audition, rounds)
  if so_far.entries.all((_, standing) => standing.status.urgency == 0) { fail why_finished(so_far) }
  teachers = audition.watching_teachers()
  if teachers.is_empty() { fail NoRound.too_few_teachers }
  if rounds.size >= max_rounds { fail NoRound.too_many_rounds }

  var called = sides.choose(audition, so_far, seed: rounds.size)

  // At most one role has too many dancers, so it doesn't matter which comes first.
  var turns_off = List<DancerNumber>()
  for role in Role.all {
    invariant called.are_registered(audition)

    turns_off += give_turns_off(edit called, role, so_far, audition.setup, rounds)
  }

  couples = pairing.pair(called, so_far, audition.setup, rounds)
  watches = attention.assign(couples, teachers, so_far, audition.setup)
  Round.of(couples, turns_off, watches)
    else panic("each dancer is on one side, and is matched once")
}

// Leaves no more assessed dancers in `role` than it has places for. Returns those whose turn off it
// is, in order, whether they sit out or cross over.
fn give_turns_off(
  edit called: Sides,
  role: Role,
  so_far: Standings,
  setup: Setup,
  rounds: [Round],
) -> List<DancerNumber> {
  claim every side: Role {
    every dancer: DancerNumber {
      not called.side(side).has(dancer)
        or (old called).side(side).has(dancer)
        or so_far.urgency(Entry { dancer, role: side }) > 0
    }
  }

  places = called.places(role, so_far, setup)
  turns = rotation.take_turns(called.side(role).assessed, role, places, rounds)
  called.side(role).assessed = turns.dancing
  called.cross_over(turns.sitting_out, role, so_far, setup)
}

fn why_finished(so_far: Standings) -> NoRound {
  statuses = so_far.entries.map((_, standing) => standing.status)
  if statuses.has(:too_few_partners) { return :too_few_partners }
  if statuses.has(:too_few_teachers) { return :too_few_teachers }
  if so_far.misfits.first() is some(role) { :does_not_fit(role) } else { :all_settled }
}
