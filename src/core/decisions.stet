// The teachers' last word on a dancer's level, as the organizer records it.
import ./audition { Audition, Decision, Entry }
import ./placement { Refusal }
import ./round { Round }
import ./standings { Standings }

// Returns the audition with this decision, in place of any earlier one for the entry.
pub fn decide(
  take audition: Audition,
  rounds: [Round],
  entry: Entry,
  take decision: Decision,
) -> Audition {
  audition.decisions[entry] = decision
  so_far = Standings.of(audition, rounds)
  if so_far.entries[entry].status is not :decided { fail Refusal.not_seen_enough(entry) }
  if so_far.misfits.has(entry.role) { fail Refusal.does_not_fit(entry.role) }
  audition
}
