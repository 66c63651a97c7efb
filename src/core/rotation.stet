// Who sits out when a role has more dancers to assess than the other has partners for them.
import ./audition { DancerNumber }
import ./round { Round }

pub data Turns { sitting_out: List<DancerNumber>, dancing: List<DancerNumber> }

// Those who sit out are the ones who have gone longest without doing so.
pub fn take_turns(assessed: [DancerNumber], places: Size, rounds: [Round]) -> Turns {
  claim is_permutation(result.sitting_out + result.dancing, assessed)
  claim result.dancing.size == min(places, assessed.size)

  // Nobody sits out again while another dances who hasn't sat out since they last did.
  claim every sitter in result.sitting_out {
    every dancer in result.dancing { last_sat_out(sitter, rounds) <= last_sat_out(dancer, rounds) }
  }

  queue = assessed.sorted_by(dancer => place_in_queue(dancer, rounds))
  surplus = queue.size - min(places, queue.size)
  Turns { sitting_out: queue[..surplus], dancing: queue[surplus..] }
}

// The number of the latest round that they sat out, or 0 if there's none.
spec fn last_sat_out(dancer: DancerNumber, rounds: [Round]) -> Int {
  latest = rounds.last() else return 0
  if latest.sitting_out.has(dancer) {
    rounds.size
  } else {
    last_sat_out(dancer, rounds[..rounds.size - 1])
  }
}

// Sitting out sends a dancer to the back of the queue. Those who sit out together keep their order,
// or one of them could be passed over twice running.
fn place_in_queue(dancer: DancerNumber, rounds: [Round]) -> (Int, Int) {
  claim result.0 == last_sat_out(dancer, rounds)

  for at, round in reverse rounds {
    if round.sitting_out.find(dancer) is some(position) { return (at + 1, position) }
  }

  (0, dancer)
}
