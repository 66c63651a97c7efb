// Divides one role's dancers among the levels.
import ./audition { DancerNumber }
import ./setup { Level }

// Whether the levels' limits can be met with this many dancers.
pub spec fn has_room(levels: [Level], count: Int) -> Bool {
  levels.sum(level => level.min_per_role) <= count <= levels.sum(level => level.max_per_role)
}

pub fn can_be_divided(levels: [Level], count: Size) -> Bool {
  claim result == has_room(levels, count)

  levels.sum(level => Int(level.min_per_role)) <= count
    and count <= levels.sum(level => Int(level.max_per_role))
}

// How many of `count` dancers each level gets. Every level starts with its minimum. Each remaining
// place goes to the level that's furthest below its share and isn't full, as in the Sainte-Laguë
// method, and to the lower level in a tie.
fn sizes_for(levels: [Level], count: Size) -> List<Size>? {
  claim (result is not none) == has_room(levels, count)
  claim if result is some(sizes) {
    sizes.size == levels.size
      and sizes.sum() == count
      and every i, level in levels { level.min_per_role <= sizes[i] <= level.max_per_role }
  }

  var sizes: List<Size> = levels.map(level => level.min_per_role)
  if sizes.sum() > count { return none }
  for _ in sizes.sum()..count { sizes[try neediest(levels, sizes)] += 1 }

  sizes
}

// Returns none if every level is full.
fn neediest(levels: [Level], sizes: [Size]) -> Size? {
  require sizes.size == levels.size
  claim if result is some(at) {
    at < levels.size and sizes[at] < levels[at].max_per_role
  } else {
    every i, level in levels { sizes[i] >= level.max_per_role }
  }

  var best: Size? = none
  for at, level in levels {
    if sizes[at] >= level.max_per_role { continue }
    if best is some(rival)
        and (2 * sizes[rival] + 1) * level.share <= (2 * sizes[at] + 1) * levels[rival].share {
      continue
    }

    best = at
  }

  best
}

// Returns each level's dancers, or none if there are too few or too many for the levels' limits.
// `ranked` goes from the weakest dancer to the strongest.
pub fn divide(levels: [Level], ranked: [DancerNumber]) -> List<List<DancerNumber>>? {
  claim (result is not none) == has_room(levels, ranked.size)
  claim if result is some(classes) {
    classes.size == levels.size
      and every i, level in levels { level.min_per_role <= classes[i].size <= level.max_per_role }
  }

  // Nobody is left out, is in two classes or is moved past someone stronger.
  claim if result is some(classes) { classes.flat_map(class => class) == ranked }

  cut(ranked, try sizes_for(levels, ranked.size))
}

fn cut(ranked: [DancerNumber], sizes: [Size]) -> List<List<DancerNumber>> {
  require sizes.sum() == ranked.size
  claim result.size == sizes.size and every i, size in sizes { result[i].size == size }
  claim result.flat_map(class => class) == ranked

  var classes = List<List<DancerNumber>>(), start = 0
  for at, size in sizes {
    invariant start == sizes[..at].sum() and classes.flat_map(class => class) == ranked[..start]

    classes.push(ranked[start..start + size])
    start += size
  }

  classes
}

// ## Making room for decided dancers

// A level once the decisions are applied, and before anyone else moves. `undecided` is those who
// are left of its starting class, from the weakest to the strongest.
pub data Class {
  level: Level,
  starting_size: Size,
  decided: List<DancerNumber>,
  undecided: List<DancerNumber>,
}

// The fewest and the most undecided dancers that the class can have.
fn Class.fewest(self) -> Size { max(@level.min_per_role - @decided.size, 0) }
fn Class.most(self) -> Int { @level.max_per_role - @decided.size }

// Whether the class is within its limits with this many undecided dancers.
pub spec fn Class.allows(self, count: Int) -> Bool {
  @level.min_per_role <= count + @decided.size <= @level.max_per_role
}

// Whether the limits can be met with this many undecided dancers in all.
pub spec fn can_take(classes: [Class], count: Int) -> Bool {
  (every class in classes { class.decided.size <= class.level.max_per_role })
    and classes.sum(class => max(class.level.min_per_role - class.decided.size, 0)) <= count
    and count <= classes.sum(class => class.level.max_per_role - class.decided.size)
}

// Returns each class's undecided dancers, who move only if a class is outside its limits, and keep
// their order. Returns none if no way of moving them meets the limits.
pub fn make_room(classes: [Class]) -> List<List<DancerNumber>>? {
  claim (result is not none) == can_take(classes, classes.flat_map(class => class.undecided).size)
  claim if result is some(moved) {
    moved.size == classes.size
      and (every i, class in classes { class.allows(moved[i].size) })
      and moved.flat_map(class => class) == classes.flat_map(class => class.undecided)
  }

  claim if every class in classes { class.allows(class.undecided.size) } {
    result is some(moved) and every i, class in classes { moved[i] == class.undecided }
  }

  unmoved = classes.map(class => copy class.undecided)
  if classes.all(class => class.fewest() <= class.undecided.size <= class.most()) { return unmoved }

  ranked = unmoved.flat_map(class => class)
  cut(ranked, try undecided_sizes(classes, ranked.size))
}

// Every class starts with its fewest, and each remaining place goes where it upsets the classes
// least. That ends at the best sizes of all, since the upset is a sum of convex costs on nested
// groups of classes: each class alone, and all of those below each boundary.
fn undecided_sizes(classes: [Class], count: Size) -> List<Size>? {
  claim (result is not none) == can_take(classes, count)
  claim if result is some(sizes) {
    sizes.size == classes.size
      and sizes.sum() == count
      and every i, class in classes { class.allows(sizes[i]) }
  }

  var sizes: List<Size> = classes.map(class => class.fewest())
  if sizes.sum() > count or classes.any(class => class.most() < 0) { return none }
  for _ in sizes.sum()..count { sizes[try least_upset(classes, sizes)] += 1 }

  sizes
}

// A tie goes to the lower class. Returns none if every class is full.
fn least_upset(classes: [Class], sizes: [Size]) -> Size? {
  require sizes.size == classes.size
  claim if result is some(at) {
    at < classes.size and sizes[at] < classes[at].most()
  } else {
    every i, class in classes { sizes[i] >= class.most() }
  }

  var best: Size? = none, least = (0, 0)
  for at, class in classes {
    if sizes[at] >= class.most() { continue }
    upset = upset_with_one_more(classes, sizes, at)
    if best is none or upset < least {
      best = at
      least = upset
    }
  }

  best
}

// The steps that dancers take, and then how far the sizes are from the starting ones, if the class
// at `grown` has one more undecided dancer than `sizes` gives it.
fn upset_with_one_more(classes: [Class], sizes: [Size], grown: Size) -> (Int, Int) {
  var steps = 0, difference = 0
  var moving_down = 0  // across the boundary above this class, or up if it's negative
  for at, class in classes {
    size = sizes[at] + Int(at == grown)
    moving_down += size - class.undecided.size
    steps += moving_down.abs()
    difference += (size + class.decided.size - class.starting_size).abs()
  }

  (steps, difference)
}
