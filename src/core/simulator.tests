// Plays evenings with the real planner and made-up scores, and has checker.tests check every round.
import random
import ./audition { Audition, Decision, Entry, Role }
import ./checker
import ./decisions
import ./planner { NoRound, next_round }
import ./round { Round, Scores }
import ./samples { random_lists, with_students }
import ./setup { Setup }
import ./standings { Standings }

// An audition whose true abilities are known. `abilities` has each dancer's, by role.
pub data Evening {
  audition: Audition,
  abilities: List<[F64; 2]>,
  rng: random.Rng,
  rounds: List<Round> = [],
}

pub fn evening_of(audition: Audition, seed: Int) -> Evening {
  var rng = random.new(seed)
  abilities = audition.dancers.map(_ => [1.6 * rng.normal(), 1.6 * rng.normal()])
  Evening { audition, abilities, rng }
}

// ## Playing

// Plays one song, in which each rating is forgotten with chance `forgetting`. Teachers differ in
// strictness by up to 2 points.
pub fn Evening.play_song(edit self, forgetting: F64 = 0.0) {
  var round = next_round(@audition, @rounds)
  checker.check_round(round, @audition, @rounds)
  for watch in copy round.watches {
    if @rng.chance(forgetting) { continue }
    (lead, follow) =
      (@abilities[watch.couple.leader - 1][0], @abilities[watch.couple.follower - 1][1])
    strictness = F64(watch.teacher % 3 - 1)
    scores = [lead + 0.3 * follow, follow + 0.3 * lead].map(dancing => {
      (5.5 + dancing - strictness + 0.8 * @rng.normal()).round().to_int_clamped(1, 10)
    })

    expect round.rate(watch.teacher, watch.couple.leader, Scores {
      leader: scores[0],
      follower: scores[1],
    })
  }

  @rounds.push(round)
}

pub fn Evening.play_to_the_end(edit self) -> NoRound {
  loop {
    @play_song() catch reason { return reason }
  }
}

// Plays to the end, which has to come before the limit, with everyone seen enough who could be.
pub fn Evening.check_ends_with_everyone_seen(edit self) -> NoRound {
  reason = @play_to_the_end()
  expect reason != :too_many_rounds
  for role in Role.all {
    for dancer in @audition.dancers_in(role) {
      checker.check_seen_if_possible(Entry { dancer, role }, @audition, @rounds)
    }
  }

  reason
}

// Sitting out goes all the way round in as many songs as there are dancers.
pub fn Evening.play_until_seen(edit self) {
  var left = @steps_left(), wasted = 0
  while left > 0 {
    @play_song()
    before = replace(edit left, @steps_left())
    wasted = if left < before { 0 } else { wasted + 1 }
    expect wasted < @audition.dancers.size
  }
}

// How many partners and teachers are still missing, for those who can be seen enough.
pub fn Evening.steps_left(self) -> Int {
  Setup { required_partners, required_teachers, .. } = @audition.setup
  Standings.of(@audition, @rounds).entries
    .values()
    .filter(standing => standing.status is :needs_seeing)
    .sum(standing => {
      max(required_partners - standing.seen.partners.size, 0)
        + max(required_teachers - standing.seen.teachers.size, 0)
    })
}

// ## What an organizer does between songs

// Decides about half of those who have been seen enough, each into any level.
pub fn Evening.decide_some(edit self) {
  for entry, standing in Standings.of(@audition, @rounds).entries {
    if standing.level is none or @rng.chance(0.5) { continue }
    level = @audition.setup.levels[@rng.below(@audition.setup.levels.size)].name
    @audition = decisions.decide(@audition, @rounds, entry, Decision { level }) catch _ {
      panic("either level has room for everyone")
    }
  }
}

pub fn Evening.list_students(edit self) {
  @audition = with_students(@audition, random_lists(edit @rng, @audition))
}
