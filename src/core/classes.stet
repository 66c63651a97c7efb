// Divides one role's dancers among the levels.
import ./audition { DancerNumber }
import ./setup { Level }

// Whether the levels' limits can be met with this many dancers.
pub spec fn has_room(levels: [Level], count: Int) -> Bool {
  levels.sum(level => level.min_per_role) <= count <= levels.sum(level => level.max_per_role)
}

// How many of `count` dancers each level gets. Every level starts with its minimum. Each remaining
// place goes to the level that's furthest below its share and isn't full, as in the Sainte-Laguë
// method, and to the lower level in a tie.
fn sizes_for(levels: [Level], count: Size) -> List<Size>? {
  claim (result is not none) == has_room(levels, count)
  claim if result is some(sizes) {
    sizes.size == levels.size
      and sizes.sum() == count
      and every i, level in levels { level.min_per_role <= sizes[i] <= level.max_per_role }
  }

  var sizes: List<Size> = levels.map(level => level.min_per_role)
  if sizes.sum() > count { return none }
  for _ in sizes.sum()..count { sizes[try neediest(levels, sizes)] += 1 }

  sizes
}

// Returns none if every level is full.
fn neediest(levels: [Level], sizes: [Size]) -> Size? {
  require sizes.size == levels.size
  claim if result is some(at) {
    at < levels.size and sizes[at] < levels[at].max_per_role
  } else {
    every i, level in levels { sizes[i] >= level.max_per_role }
  }

  var best: Size? = none
  for at, level in levels {
    if sizes[at] >= level.max_per_role { continue }
    if best is some(rival)
        and (2 * sizes[rival] + 1) * level.share <= (2 * sizes[at] + 1) * levels[rival].share {
      continue
    }

    best = at
  }

  best
}

// Returns each level's dancers, or none if there are too few or too many for the levels' limits.
// `ranked` goes from the weakest dancer to the strongest.
pub fn divide(levels: [Level], ranked: [DancerNumber]) -> List<List<DancerNumber>>? {
  claim (result is not none) == has_room(levels, ranked.size)
  claim if result is some(classes) {
    classes.size == levels.size
      and every i, level in levels { level.min_per_role <= classes[i].size <= level.max_per_role }
  }

  // Nobody is left out, is in two classes or is moved past someone stronger.
  claim if result is some(classes) { classes.flat_map(class => class) == ranked }

  sizes = try sizes_for(levels, ranked.size)
  var classes = List<List<DancerNumber>>(), start = 0
  for at, size in sizes {
    invariant start == sizes[..at].sum() and classes.flat_map(class => class) == ranked[..start]

    classes.push(ranked[start..start + size])
    start += size
  }

  classes
}
