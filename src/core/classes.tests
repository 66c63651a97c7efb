import random
import ./setup { Headcount, Share }

fn level(share: Share, min_per_role: Headcount = 1, max_per_role: Headcount = 500) -> Level {
  Level { name: "Level", share, min_per_role, max_per_role }
}

test "places follow the shares, and a tie goes to the lower level" {
  expect sizes_for([level(1), level(2), level(1)], 40) == [10, 20, 10]
  expect sizes_for([level(1), level(1), level(1)], 50) == [17, 17, 16]
  expect sizes_for([level(3), level(1)], 500) == [375, 125]
}

test "limits come before shares" {
  expect sizes_for([level(10), level(1, 6)], 20) == [14, 6]
  expect sizes_for([level(10, 0, 8), level(1), level(1)], 20) == [8, 6, 6]
  expect sizes_for([level(1, 0), level(1, 0)], 0) == [0, 0]
}

test "too few or too many dancers can't be divided" {
  levels = [level(1, 2, 3), level(1, 2, 3)]
  count = each(0..9)
  expect (sizes_for(levels, count) is not none) == (4 <= count <= 6)
}

test "the weakest dancers go to the first level" {
  expect divide([level(1), level(2)], [6, 2, 5, 1, 4, 3]) == [[6, 2], [5, 1, 4, 3]]
}

// ## Making room

// Dancers are numbered from the weakest, and `sizes` has the starting classes' sizes. `decided` has
// the level of each dancer who is decided.
data Situation { levels: List<Level>, sizes: List<Size>, decided: Map<DancerNumber, Size> }

fn Situation.classes(self) -> List<Class> {
  List.filled_by(@levels.size, at => Class {
    level: @levels[at],
    starting_size: @sizes[at],
    decided: @decided.keys().filter(dancer => @decided[dancer] == at),
    undecided: List
      .filled_by(@sizes[at], i => DancerNumber(@sizes[..at].sum() + i + 1))
      .filter(dancer => not @decided.has(dancer)),
  })
}

// Every way to give `count` dancers a level from `lowest` up, with nobody below someone weaker.
fn ways_to_place(count: Int, lowest: Int, level_count: Int) -> List<List<Int>> {
  if count == 0 { return [[]] }

  var ways = List<List<Int>>()
  for first in lowest..level_count {
    for rest in ways_to_place(count - 1, first, level_count) { ways.push([first] + rest) }
  }

  ways
}

// The level of each dancer in `by_level`, in order.
fn levels_in(by_level: [List<DancerNumber>]) -> List<Int> {
  var levels = List<Int>()
  for at, class in by_level { levels.grow_by(class.size, at) }
  levels
}

// Returns each undecided dancer's level, by trying every way that keeps their order and meets the
// limits. The best takes the fewest steps, then changes the sizes least, and then puts dancers
// lower.
fn Situation.best_way(self) -> List<Int>? {
  start = levels_in(@classes().map(class => copy class.undecided))
  var ways = List<((Int, Int), List<Int>)>()
  for way in ways_to_place(start.size, 0, @levels.size) {
    var steps = 0, difference = 0, is_within_limits = true
    for i, to in way { steps += (to - start[i]).abs() }
    for at, limits in @levels {
      size = way.count(to => to == at) + @decided.count((_, to) => to == at)
      if not (limits.min_per_role <= size <= limits.max_per_role) { is_within_limits = false }
      difference += (size - @sizes[at]).abs()
    }

    if is_within_limits { ways.push(((steps, difference), way)) }
  }

  least = try ways.map(((cost, _)) => cost).min()
  equals = ways.filter(((cost, _)) => cost == least).map(((_, way)) => copy way)

  // One of the equal ways puts every dancer at least as low as any other does.
  lowest =
    List.filled_by(start.size, i => equals.map(way => way[i]).min() else panic("one is best"))
  expect equals.has(lowest)
  lowest
}

test "room is made in the best of all ways, and only refused if there's none" {
  var moved = 0, refused = 0
  for seed in 0..20_000 {
    var rng = random.new(seed)
    sizes = List.filled_by(1 + rng.below(5), _ => Size(rng.below(4)))
    levels = sizes.map(size => level(1, size - rng.below(size + 1), size + rng.below(3)))
    var situation = Situation { levels, sizes, decided: Map() }
    for dancer in 1..=sizes.sum() {
      if rng.chance(0.35) { situation.decided[dancer] = rng.below(levels.size) }
    }

    classes = situation.classes()
    found = make_room(classes)
    expect found.map(by_level => levels_in(by_level)) == situation.best_way()
    if found is some(by_level) {
      expect by_level.flat_map(class => class) == classes.flat_map(class => class.undecided)
      moved += Int(by_level != classes.map(class => copy class.undecided))
    } else {
      refused += 1
    }
  }

  expect moved > 2_000 and refused > 1_000
}

test "room is made across twenty full levels" {
  situation = Situation {
    levels: List.filled(20, level(1, 25, 25)),
    sizes: List.filled(20, Size(25)),
    decided: Map.of_pairs([(DancerNumber(500), Size(0))]),
  }

  by_level = make_room(situation.classes()) else panic("there's room")
  expect by_level.map(class => class[0]) == List.filled_by(20, at => DancerNumber(max(25 * at, 1)))
}
