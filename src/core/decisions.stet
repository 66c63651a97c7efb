// The teachers' last word on a dancer's level, as the organizer records it.
import json { Json }
import ./audition { Audition, Decision, Entry, Role }
import ./placement { Placement, Refusal }
import ./round { Round }
import ./standings { Standings }

// Returns the audition with this decision, in place of any earlier one for the entry.
pub fn decide(
  take audition: Audition,
  rounds: [Round],
  entry: Entry,
  take decision: Decision,
) -> Audition {
  audition.decisions[entry] = decision
  so_far = Standings.of(audition, rounds)
  if so_far.entries[entry].status is not :decided { fail Refusal.not_seen_enough(entry) }
  if so_far.misfits.has(entry.role) { fail Refusal.does_not_fit(entry.role) }
  audition
}

pub type Why = decision | room
pub Why is Json

// `from` and `to` are the positions of levels.
pub data Move { entry: Entry, from: Size, to: Size, why: Why }

// Everyone whose class isn't the one that the estimates alone give. Leaders come first, and each
// role goes by number. `placed` has to be from this audition and these rounds.
pub fn moves(audition: Audition, rounds: [Round], placed: Placement) -> List<Move> {
  fitted = placement.estimate_for(audition, rounds)
  var found = List<Move>()
  for role in Role.all {
    starting = placement.classes_for(audition, fitted, role) else panic("the role was placed")
    for dancer in audition.dancers_in(role) {
      entry = Entry { dancer, role }
      from =
        starting.find_where(class => class.has(dancer)) else panic("everyone starts in a class")
      to = placed.level_of(entry) else panic("everyone was placed")
      why: Why = if audition.decisions.has(entry) { :decision } else { :room }
      if from != to { found.push(Move { entry, from, to, why }) }
    }
  }

  found
}
