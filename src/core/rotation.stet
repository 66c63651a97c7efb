// Who is due a turn off when a role has more dancers to assess than the other has partners for
// them.
import ./audition { DancerNumber, Role }
import ./round { Round }

// Those who are `due` a turn off sit out, unless someone crosses over.
pub data Turns { due: List<DancerNumber>, dancing: List<DancerNumber> }

// Those who are due a turn off are the ones who have gone longest without one in `role`.
pub fn take_turns(assessed: [DancerNumber], role: Role, places: Size, rounds: [Round]) -> Turns {
  claim is_permutation(result.due + result.dancing, assessed)
  claim result.dancing.size == min(places, assessed.size)

  // Nobody is due another turn off while someone dances who hasn't had one since they last did.
  claim every sitter in result.due {
    every dancer in result.dancing {
      last_turn_off(sitter, role, rounds) <= last_turn_off(dancer, role, rounds)
    }
  }

  // Those who are due are in the order that their turns came.
  claim every j, later in result.due {
    every earlier in result.due[..j] {
      last_turn_off(earlier, role, rounds) <= last_turn_off(later, role, rounds)
    }
  }

  queue = assessed.sorted_by(dancer => place_in_queue(dancer, role, rounds))
  surplus = queue.size - min(places, queue.size)
  Turns { due: queue[..surplus], dancing: queue[surplus..] }
}

// The number of the latest round that was their turn off in `role`, or 0 if there's none. Sitting
// out counts in both roles, and crossing over only in the one that they missed.
pub spec fn last_turn_off(dancer: DancerNumber, role: Role, rounds: [Round]) -> Int {
  latest = rounds.last() else return 0
  missed_role = every couple in latest.couples { couple.dancer(role) != dancer }
  if latest.turns_off.has(dancer) and missed_role {
    rounds.size
  } else {
    last_turn_off(dancer, role, rounds[..rounds.size - 1])
  }
}

// A turn off sends a dancer to the back of the queue. Those who have one together keep their order,
// or one of them could be passed over twice running.
pub fn place_in_queue(dancer: DancerNumber, role: Role, rounds: [Round]) -> (Int, Int) {
  claim result.0 == last_turn_off(dancer, role, rounds)

  for at, round in reverse rounds {
    position = round.turns_off.find(dancer) else continue
    if round.couples.all(couple => couple.dancer(role) != dancer) { return (at + 1, position) }
  }

  (0, dancer)
}
