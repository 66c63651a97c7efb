// Works out each dancer's own ability from scores that also depend on their partner and on the
// teacher. The model is
//
//     score = the role's average + ability + influence * partner's ability - strictness + noise
//
// where ability is in points above the role's average. It's fitted by least squares, with a pull
// toward the ordinary on each unknown, so that a few scores don't give an extreme answer.
import ./audition { DancerNumber, Entry, Role, TeacherNumber }
import ./evidence { Sighting }

// What's assumed before there are any scores. Each spread is a standard deviation.
const middle_score = 5.5
const ability_spread = 2.0
const strictness_spread = 1.0
const usual_influence = 0.25
const influence_spread = 0.15
const usual_noise = 1.0
const usual_noise_weight = 20.0  // It counts for as much as this many scores.

// A good partner doesn't lower a dancer's score, or matter nearly as much as the dancer does.
const max_influence = 0.6

// The part of the noise that comes from having a good or a bad song. All who watch that song see
// the same thing, so several teachers in one song say less than they would in different ones.
const song_part_of_noise = 0.4

// Fitting stops once no ability moves by more than this many points.
const tolerance = 0.001
const max_sweeps = 100

// Abilities that are closer than this only differ by rounding in the sums. One point in one of the
// most scores that an entry can have is worth thousands of times as much.
const rounding_error = 1e-9

pub type Estimate {
  // By role.
  averages: List<F64>,
  // By `slot`. A precision is 1 over the variance, in units of the noise.
  abilities: List<F64>,
  precisions: List<F64>,
  // By teacher.
  strictnesses: List<F64>,
  // How many points a dancer gains for each point that their partner is above average.
  pub readonly influence: F64 = usual_influence,
  noise: F64 = usual_noise,
}

fn slot(entry: Entry) -> Int { (entry.dancer - 1) * 2 + Int(entry.role) }

// The score that an average teacher would give this entry, with an average partner.
pub fn Estimate.ability(self, entry: Entry) -> F64 {
  @averages[Int(entry.role)] + @abilities[slot(entry)]
}

// The standard error of `ability`.
pub fn Estimate.uncertainty(self, entry: Entry) -> F64 { @noise / @precisions[slot(entry)].sqrt() }

// How many points below the average teacher this one marks.
pub fn Estimate.strictness(self, teacher: TeacherNumber) -> F64 { @strictnesses[teacher - 1] }

// A sighting, as positions in an Estimate's lists.
data Observation { role: Role, own: Int, partner: Int, teacher: Int, score: F64, weight: F64 }

fn observations_of(sightings: [Sighting]) -> List<Observation> {
  var watchers = Map<(Int, Int), Int>()
  for sighting in sightings { watchers.increment((sighting.song, slot(sighting.entry))) }

  sightings.map(sighting => {
    Sighting { entry, partner, teacher, song, score } = sighting
    count = watchers.get((song, slot(entry))) else panic("it was just counted")
    Observation {
      role: entry.role,
      own: slot(entry),
      partner: slot(Entry { dancer: partner, role: entry.role.other() }),
      teacher: teacher - 1,
      score: F64(score),
      weight: 1.0 / (1.0 + song_part_of_noise * F64(count - 1)),
    }
  })
}

pub fn fit(sightings: [Sighting], dancer_count: Size, teacher_count: Size) -> Estimate {
  observations = observations_of(sightings)
  var estimate = Estimate {
    averages: [middle_score, middle_score],
    abilities: List.filled(2 * dancer_count, 0.0),
    precisions: List.filled(2 * dancer_count, precision_of(ability_spread)),
    strictnesses: List.filled(teacher_count, 0.0),
  }

  // Each step finds the best values for one kind of unknown, given all the others.
  for _ in 0..max_sweeps {
    estimate.fit_averages(observations)
    estimate.fit_strictnesses(observations)
    leaders_moved = estimate.fit_abilities(observations, :leader)
    followers_moved = estimate.fit_abilities(observations, :follower)
    estimate.fit_influence(observations)
    if max(leaders_moved, followers_moved) < tolerance { break }
  }

  estimate.fit_noise(observations)
  for role in Role.all { estimate.restore_ties(role) }
  estimate
}

fn precision_of(spread: F64) -> F64 { 1.0 / (spread * spread) }

// How much higher the score is than the model expects.
fn Estimate.surprise(self, seen: Observation) -> F64 {
  dancing = @abilities[seen.own] + @influence * @abilities[seen.partner]
  seen.score - (@averages[Int(seen.role)] + dancing - @strictnesses[seen.teacher])
}

fn Estimate.fit_averages(edit self, observations: [Observation]) {
  var pulls = [0.0, 0.0], weights = [0.0, 0.0]
  for seen in observations {
    pulls[Int(seen.role)] += seen.weight * @surprise(seen)
    weights[Int(seen.role)] += seen.weight
  }

  for at, weight in weights {
    if weight > 0.0 { @averages[at] += pulls[at] / weight }
  }
}

fn Estimate.fit_strictnesses(edit self, observations: [Observation]) {
  prior = precision_of(strictness_spread)
  var pulls = @strictnesses.map(strictness => -strictness * prior)
  var precisions = List.filled(pulls.size, prior)
  for seen in observations {
    pulls[seen.teacher] -= seen.weight * @surprise(seen)
    precisions[seen.teacher] += seen.weight
  }

  for at, pull in pulls { @strictnesses[at] += pull / precisions[at] }
}

// Each score depends on just one dancer in `role`, as its subject or as the partner, so they can
// all be fitted at once. Returns how far the one that moved most did.
fn Estimate.fit_abilities(edit self, observations: [Observation], role: Role) -> F64 {
  prior = precision_of(ability_spread)
  var pulls = @abilities.map(ability => -ability * prior)
  var precisions = List.filled(pulls.size, prior)
  for seen in observations {
    (at, effect) = if seen.role == role { (seen.own, 1.0) } else { (seen.partner, @influence) }
    pulls[at] += seen.weight * effect * @surprise(seen)
    precisions[at] += seen.weight * effect * effect
  }

  var moved = 0.0
  for at in Int(role)..pulls.size by 2 {
    step = pulls[at] / precisions[at]
    @abilities[at] += step
    @precisions[at] = precisions[at]
    moved = max(moved, step.abs())
  }

  moved
}

fn Estimate.fit_influence(edit self, observations: [Observation]) {
  var precision = precision_of(influence_spread)
  var pull = (usual_influence - @influence) * precision
  for seen in observations {
    // A partner's ability is itself uncertain. Without `doubt`, chance would pass for influence.
    (ability, doubt) = (@abilities[seen.partner], 1.0 / @precisions[seen.partner])
    pull += seen.weight * (ability * @surprise(seen) - @influence * doubt)
    precision += seen.weight * (ability * ability + doubt)
  }

  @influence = (@influence + pull / precision).clamp(0.0, max_influence)
}

// Teachers who agree with each other make every ability more certain.
fn Estimate.fit_noise(edit self, observations: [Observation]) {
  var squares = usual_noise_weight * usual_noise * usual_noise, spare = usual_noise_weight
  for seen in observations {
    squares += seen.weight * @surprise(seen).powi(2)

    // A score says nothing about the noise to the extent that it was used up on an ability.
    spare += 1.0 - seen.weight / @precisions[seen.own]
  }

  @noise = (squares / spare).sqrt()
}

// The same scores add up differently in another order, which mustn't decide a class. Neighbors are
// compared, since rounding each ability could put two equal ones on either side of a digit.
fn Estimate.restore_ties(edit self, role: Role) {
  fitted = copy @abilities
  slots = List.filled_by(fitted.size / 2, at => slot(Entry { dancer: at + 1, role }))
  ranked = slots.sorted_by(at => fitted[at])
  for i in 1..ranked.size {
    (below, above) = (ranked[i - 1], ranked[i])
    if fitted[above] - fitted[below] < rounding_error { @abilities[above] = @abilities[below] }
  }
}
