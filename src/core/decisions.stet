// The teachers' last word on a dancer's level, as the organizer records it.
import json { Json }
import ./audition { Audition, Decision, Entry, Role }
import ./division { Division, Placing }
import ./evidence
import ./placement { Placement }
import ./round { Round }
import ./standings { Standings }

// Why a decision is refused.
pub type NoDecision = not_seen_enough(Entry) | does_not_fit(Role)

// Returns the audition with this decision, in place of any earlier one for the entry.
pub fn decide(audition: Audition, rounds: [Round], entry: Entry, decision: Decision) -> Audition {
  require audition.dancers_in(entry.role).has(entry.dancer)
  require audition.setup.level_named(decision.level) is not none

  // It's refused exactly if the dancer hasn't been seen enough in that role, or if with it the role
  // wouldn't fit.
  claim succeeds
    == (evidence.was_seen_enough(entry, rounds, audition.setup)
      and placement.fits(with_decision(audition, entry, decision), entry.role))

  // Nothing else changes, and so the dancer's other role doesn't.
  claim if succeeds {
    result.decisions.get(entry) == decision
      and (every other: Entry {
        other == entry or result.decisions.get(other) == audition.decisions.get(other)
      })
      and identical(result, Audition { ..audition, decisions: result.decisions })
  }

  decided = with_decision(audition, entry, decision)
  so_far = Standings.of(decided, rounds)
  if so_far.entries[entry].status is not :decided { fail NoDecision.not_seen_enough(entry) }
  if so_far.misfits.has(entry.role) { fail NoDecision.does_not_fit(entry.role) }
  decided
}

fn with_decision(take audition: Audition, entry: Entry, take decision: Decision) -> Audition {
  audition.decisions[entry] = decision
  audition
}

pub type Why = decision | room
pub Why is Json

// `from` and `to` are the positions of levels.
pub data Move { entry: Entry, from: Size, to: Size, why: Why }

// Everyone whose class isn't the one that the estimates alone give. Leaders come first, and each
// role goes by number. `placed` has to be from this audition and these rounds.
pub fn moves(audition: Audition, rounds: [Round], placed: Placement) -> List<Move> {
  fitted = placement.estimate_for(audition, rounds)
  var found = List<Move>()
  for role in Role.all {
    divided = Division.of(audition, fitted, role, placed) else panic("the role was placed")
    for dancer in audition.dancers_in(role) {
      Placing { starting, final } = divided.placing_of(dancer)
      if starting == final { continue }
      entry = Entry { dancer, role }
      why: Why = if audition.decisions.has(entry) { :decision } else { :room }
      found.push(Move { entry, from: starting, to: final, why })
    }
  }

  found
}
