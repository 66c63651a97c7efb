// Puts the next round together: roles, then turns, then partners, and then who watches.
import ./attention
import ./audition { Audition, Role }
import ./pairing
import ./rotation
import ./round { Round }
import ./setup { max_rounds }
import ./sides
import ./standings { Standings }

// Why there's no next round. With `:all_settled`, the classes are ready to be published.
pub type NoRound =
  | all_settled
  | too_few_partners
  | too_few_teachers
  | does_not_fit(Role)
  | too_many_rounds

pub fn next_round(audition: Audition, rounds: [Round]) -> Round {
  so_far = Standings.of(audition, rounds)
  if so_far.entries.all((_, standing) => standing.status.urgency == 0) { fail why_finished(so_far) }
  teachers = audition.watching_teachers()
  if teachers.is_empty() { fail NoRound.too_few_teachers }
  if rounds.size >= max_rounds { fail NoRound.too_many_rounds }

  var called = sides.choose(audition, so_far, seed: rounds.size)
  leading = rotation.take_turns(
    called.leaders.assessed,
    called.places(:leader, so_far, audition.setup),
    rounds,
  )
  following = rotation.take_turns(
    called.followers.assessed,
    called.places(:follower, so_far, audition.setup),
    rounds,
  )
  called.leaders.assessed = leading.dancing
  called.followers.assessed = following.dancing

  couples = pairing.pair(called, so_far, audition.setup, rounds)
  watches = attention.assign(couples, teachers, so_far, audition.setup)
  Round.of(couples, leading.sitting_out + following.sitting_out, watches)
    else panic("each dancer is on one side, and is matched once")
}

fn why_finished(so_far: Standings) -> NoRound {
  statuses = so_far.entries.map((_, standing) => standing.status)
  if statuses.has(:too_few_partners) { return :too_few_partners }
  if statuses.has(:too_few_teachers) { return :too_few_teachers }
  if so_far.misfits.first() is some(role) { :does_not_fit(role) } else { :all_settled }
}
