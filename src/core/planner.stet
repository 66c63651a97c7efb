// Puts the next round together: roles, then turns, then partners, and then who watches.
part proofs/planner

import ./attention
import ./audition { Audition, DancerNumber, Entry, Role }
import ./fairness
import ./pairing
import ./placement { Cause }
import ./rotation
import ./round { Couple, Round }
import ./setup { Setup, max_rounds }
import ./sides { Sides }
import ./standings { Standings }

// Why there's no next round. With `:all_settled`, the classes are ready to be published.
pub type NoRound =
  | all_settled
  | too_few_partners
  | too_few_teachers
  | held_up_by_lists(Entry)
  | does_not_fit(Role, Cause)
  | too_many_rounds

pub fn next_round(audition: Audition, rounds: [Round]) -> Round {
  // There's a round whenever someone is being assessed, a teacher is watching and the limit allows.
  claim succeeds
    == ((any _, standing in Standings.of(audition, rounds).entries { standing.status.urgency > 0 })
      and audition.teachers.any(teacher => teacher.is_watching)
      and rounds.size < max_rounds)

  // When it says that everyone is settled, the classes can be published.
  claim if fails :all_settled {
    placement.is_ready(audition, rounds, :leader)
      and placement.is_ready(audition, rounds, :follower)
  }

  // A role that's blamed doesn't fit, and the fault is said to be where it is.
  claim if fails :does_not_fit(role, cause) { placement.is_to_blame(cause, audition, role) }

  // Everyone dances a role that they're registered for, so nobody who has withdrawn is called.
  claim if succeeds {
    every couple in result.couples {
      audition.has(Entry { dancer: couple.leader, role: :leader })
        and audition.has(Entry { dancer: couple.follower, role: :follower })
    }
  }

  // Only teachers who are watching are told to, only couples who dance are watched, and there are
  // no scores yet.
  claim if succeeds {
    every watch in result.watches {
      audition.watching_teachers().has(watch.teacher)
        and result.couples.has(watch.couple)
        and watch.scores is none
    }
  }

  // No teacher is told to watch one of their students, in either role.
  claim if succeeds {
    every watch in result.watches {
      every student in audition.teachers[watch.teacher - 1].students {
        watch.couple.leader != student and watch.couple.follower != student
      }
    }
  }

  // Sitting out rotates, each turn off is recorded, no helper has a sitter's place, and no two
  // sitters could dance together.
  claim if succeeds {
    fairness.is_fair(result, audition, Standings.of(audition, rounds), rounds)
  }

  so_far = Standings.of(audition, rounds)
  if so_far.entries.all((_, standing) => standing.status.urgency == 0) {
    fail why_finished(so_far, audition, rounds)
  }

  teachers = audition.watching_teachers()
  if teachers.is_empty() { fail NoRound.too_few_teachers }
  if rounds.size >= max_rounds { fail NoRound.too_many_rounds }

  var called = sides.choose(audition, so_far, rounds)
  turns_off = give_turns_off(edit called, audition, so_far, rounds)
  couples = pairing.pair(called, so_far, audition.setup, rounds)
  if not is_everyone_paired(called, couples) {
    panic("each side has partners for the other's assessed dancers")
  }

  watches = attention.assign(couples, teachers, so_far, audition)
  round = Round.of(couples, turns_off, watches)
    else panic("each dancer is on one side, and is matched once")
  spec crowded: Role = if is_fair_cut(called, round.turns_off, :leader, audition, so_far, rounds) {
    :leader
  } else {
    :follower
  }

  proof pairing_keeps_turns(round, called, crowded, audition, so_far, rounds)
  round
}

// Leaves no more assessed dancers in either role than it has places for. Returns those whose turn
// off it is, in order, whether they sit out or cross over.
fn give_turns_off(
  edit called: Sides,
  audition: Audition,
  so_far: Standings,
  rounds: [Round],
) -> List<DancerNumber> {
  proved require every entry: Entry { so_far.entries.has(entry) == audition.has(entry) }
  proved require called.are_registered(audition), called.call_everyone(so_far)
  claim is_fair_cut(called, result, :leader, audition, so_far, rounds)
    or is_fair_cut(called, result, :follower, audition, so_far, rounds)
  claim has_same_helpers(called, old called)

  leaders = cut_side(edit called, :leader, audition, so_far, rounds)
  spec between = called

  // At most one role has too many dancers, so it doesn't matter which comes first.
  followers = cut_side(edit called, :follower, audition, so_far, rounds)
  proof if not leaders.is_empty() {
    order_is_ignored(between, called, leaders, audition, so_far, rounds)
  }

  leaders + followers
}

// Gives the turns off in one role. It only reorders a side that has places for everyone.
fn cut_side(
  edit called: Sides,
  role: Role,
  audition: Audition,
  so_far: Standings,
  rounds: [Round],
) -> List<DancerNumber> {
  proved require every entry: Entry { so_far.entries.has(entry) == audition.has(entry) }
  proved require every dancer: DancerNumber { called.times_called(dancer) <= 1 }
  claim if (old called).are_registered(audition) and (old called).call_everyone(so_far) {
    is_fair_cut(called, result, role, audition, so_far, rounds)
  }

  claim if has_places(old called, role, so_far, audition.setup) {
    result.is_empty() and has_same_dancers(called, old called)
  }

  claim has_same_helpers(called, old called)
  claim result.is_empty() or has_places(called, role.other(), so_far, audition.setup)
  claim every dancer: DancerNumber { called.times_called(dancer) <= 1 }

  spec before = called
  places = called.places(role, so_far, audition.setup)
  turns = rotation.take_turns(called.side(role).assessed, role, places, rounds)
  spec due = turns.due
  called.side(role).assessed = turns.dancing
  spec cut = called
  turns_off = called.cross_over(turns.due, role, so_far, audition.setup)
  proof if before.are_registered(audition) and before.call_everyone(so_far) {
    prove every dancer: DancerNumber {
      due.count_of(dancer) + cut.times_called(dancer) == Int(so_far.is_assessing(dancer))
    }

    if not due.is_empty() {
      crowded_role_is_full(before, cut, called, due, role, so_far, audition.setup, rounds)
    }

    prove leaves_no_place(called, turns_off, role, so_far, audition.setup)
    crossing_keeps_turns(before, cut, called, due, turns_off, role, audition, so_far, rounds)
  }

  turns_off
}

// Anyone whom the matching left out would miss a song that isn't recorded as their turn off.
fn is_everyone_paired(called: Sides, couples: [Couple]) -> Bool {
  called.leaders.assessed.all(dancer => couples.any(couple => couple.leader == dancer))
    and called.followers.assessed.all(dancer => couples.any(couple => couple.follower == dancer))
}

fn why_finished(so_far: Standings, audition: Audition, rounds: [Round]) -> NoRound {
  claim if result is :all_settled {
    so_far.misfits.is_empty() and every _, standing in so_far.entries {
      standing.status is not :too_few_partners | :too_few_teachers
    }
  }

  claim if result is :does_not_fit(role, cause) {
    so_far.misfits.has(role)
      and (placement.fits(audition, role) or placement.is_to_blame(cause, audition, role))
  }

  statuses = so_far.entries.map((_, standing) => standing.status)
  if statuses.has(:too_few_partners) { return :too_few_partners }
  if statuses.has(:too_few_teachers) {
    entry = first_freed_without_lists(audition, rounds) else return :too_few_teachers
    return :held_up_by_lists(entry)
  }

  role = so_far.misfits.first() else return :all_settled
  :does_not_fit(role, placement.cause_of_misfit(audition, role))
}

// The lowest-numbered dancer who would need seeing if no students were listed. It's for when nobody
// does as things are.
fn first_freed_without_lists(take audition: Audition, rounds: [Round]) -> Entry? {
  for edit teacher in audition.teachers { teacher.students.clear() }
  entries = Standings.of(audition, rounds).entries
  freed = entries.keys().filter(entry => entries[entry].status is :needs_seeing)
  freed.min_by(entry => entry.dancer)
}
