// Matches leaders with followers, by giving each possible couple a cost and finding the cheapest
// set of couples.
import graph
import random
import ./audition { DancerNumber, Entry, Role }
import ./round { Couple, Round }
import ./setup { Setup, max_rounds }
import ./sides { Side, Sides }
import ./standings { Standings }

// What to avoid, from the worst thing to the least.
// - Giving a helper a place that someone who is being assessed could have.
const helper_cost = 1_000_000_000

// - Giving someone who still needs seeing in their role a partner who is no use for that: one whom
//   they've used up, or one for whom the teachers that they need would step aside.
const no_progress_cost = 100_000_000

// - Giving someone who is being assessed in their role a partner with whom they can't be watched.
const ruled_out_cost = 10_000_000

// - Repeating a couple, since it's a change of partner that shows whose ability is whose.
const repeat_cost = 10_000

// - Calling a helper to the floor at all.
const call_back_cost = 200

// - Each song that a helper has danced. A change of helper changes the jitter of two places.
const song_cost = 2 * max_jitter

// - Following the order of registration, in which friends stand next to each other.
const max_jitter = 10

// Two helpers are called before a couple is repeated, however much they've danced.
expect repeat_cost > 2 * (call_back_cost + song_cost * max_rounds + max_jitter)

// Two couples are repeated before one goes unwatched, however often they've danced.
expect ruled_out_cost > 2 * repeat_cost * (max_rounds + 1)

// How often each couple, and each dancer, has been on the floor.
data Danced { together: Map<Couple, Int> = Map(), songs: Map<DancerNumber, Int> = Map() }

fn danced_in(rounds: [Round]) -> Danced {
  var danced = Danced {}
  for round in rounds {
    for couple in round.couples {
      danced.together.increment(couple)
      for role in Role.all { danced.songs.increment(couple.dancer(role)) }
    }
  }

  danced
}

data Candidate { dancer: DancerNumber, is_helper: Bool }

fn candidates(side: Side) -> List<Candidate> {
  side.assessed.map(dancer => Candidate { dancer, is_helper: false })
    + side.helpers.map(dancer => Candidate { dancer, is_helper: true })
}

// Returns a couple for everyone who is being assessed, as long as the other side has enough
// dancers. They're in the order of the leaders' numbers.
pub fn pair(called: Sides, so_far: Standings, setup: Setup, rounds: [Round]) -> List<Couple> {
  claim every couple in result {
    called.leaders.has(couple.leader) and called.followers.has(couple.follower)
  }

  (leaders, followers) = (candidates(called.leaders), candidates(called.followers))
  danced = danced_in(rounds)
  var costs = List<u32>(), rng = random.new(rounds.size)
  for leader in leaders {
    for follower in followers {
      costs.push(u32(cost_of(leader, follower, so_far, setup, danced) + rng.below(max_jitter)))
    }
  }

  var couples = List<Couple>()
  for row, column in graph.min_cost_assignment(leaders.size, followers.size, costs) {
    (leader, follower) = (leaders[row], followers[column else continue])
    if leader.is_helper and follower.is_helper { continue }
    couples.push(Couple { leader: leader.dancer, follower: follower.dancer })
  }

  couples.sorted_by(couple => couple.leader)
}

fn cost_of(
  leader: Candidate,
  follower: Candidate,
  so_far: Standings,
  setup: Setup,
  danced: Danced,
) -> Int {
  // Two helpers stand for a place on the floor that's left empty.
  if leader.is_helper and follower.is_helper { return 2 * helper_cost }

  couple = Couple { leader: leader.dancer, follower: follower.dancer }
  var cost = repeat_cost * (danced.together.get(couple) else 0)
  for role in Role.all {
    Candidate { dancer, is_helper } = if role is :leader { leader } else { follower }
    (standing, partner) = (so_far.entries[Entry { dancer, role }], couple.dancer(role.other()))
    if is_helper {
      cost += helper_cost + call_back_cost + song_cost * (danced.songs.get(dancer) else 0)
    } else if standing.status is :needs_seeing and standing.has_no_use_for(partner, setup) {
      cost += no_progress_cost
    }

    if standing.status.urgency > 0 and standing.ruled_out.has(partner) { cost += ruled_out_cost }
  }

  cost
}
