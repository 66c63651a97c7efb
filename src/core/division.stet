// How one role's dancers are divided among the levels so far, whether or not they've been seen
// enough.
import ./audition { Audition, DancerNumber, Entry, Role }
import ./estimate { Estimate }
import ./placement { Placement }

// The positions of the level that the estimates alone give a dancer, and of the one that they get.
pub data Placing { starting: Size, final: Size }

// The boundaries lie between the starting classes, so decisions don't move them.
pub type Division { placings: Map<DancerNumber, Placing>, boundaries: List<F64> }

// Returns none if the role doesn't fit the levels' limits. Any `published` classes have to be from
// this audition.
pub fn Division.of(
  audition: Audition,
  fitted: Estimate,
  role: Role,
  published: Placement?,
) -> Division? {
  claim (result is not none) == placement.fits(audition, role)

  final = try placement.final_classes(audition, fitted, role)
  starting = try placement.classes_for(audition, fitted, role)
  var placings = Map<DancerNumber, Placing>()
  for at, class in starting {
    for dancer in class { placings[dancer] = Placing { starting: at, final: at } }
  }

  for at, class in final {
    for dancer in class { placings[dancer].final = at }
  }

  if published is some(placed) { keep_as_published(edit placings, placed.classes(role)) }
  Division { placings, boundaries: boundaries_between(starting, fitted, role) }
}

// Published levels stand. They only differ from today's if an earlier version broke a tie the other
// way, and that's no move, so someone whom no decision moves also starts where they were published.
fn keep_as_published(edit placings: Map<DancerNumber, Placing>, published: [List<DancerNumber>]) {
  for at, class in published {
    for dancer in class {
      Placing { starting, final } = placings[dancer]
      placings[dancer] = Placing {
        starting: if starting == final { at } else { starting },
        final: at,
      }
    }
  }
}

// The dancer has to be registered in the role.
pub fn Division.placing_of(self, dancer: DancerNumber) -> Placing { @placings[dancer] }

// Within one standard error, there's at least about one chance in six of being on the wrong side.
pub fn Division.is_near_boundary(self, entry: Entry, fitted: Estimate) -> Bool {
  (ability, uncertainty) = (fitted.ability(entry), fitted.uncertainty(entry))
  @boundaries.any(boundary => (ability - boundary).abs() < uncertainty)
}

// A boundary is halfway between the strongest of one class and the weakest of the next.
fn boundaries_between(by_level: [List<DancerNumber>], fitted: Estimate, role: Role) -> List<F64> {
  var boundaries = List<F64>(), strongest_below: F64? = none
  for class in by_level {
    abilities = class.map(dancer => fitted.ability(Entry { dancer, role }))
    weakest = abilities.first() else continue
    if strongest_below is some(below) { boundaries.push((below + weakest) / 2.0) }
    strongest_below = abilities.last()
  }

  boundaries
}
