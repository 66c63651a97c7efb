// How one role's dancers are divided among the levels so far, whether or not they've been seen
// enough.
import ./audition { Audition, DancerNumber, Entry, Role }
import ./estimate { Estimate }
import ./placement

pub type Division {
  // The classes with the decisions honored.
  final: List<List<DancerNumber>>,
  // These come from the classes that the estimates alone give, so decisions don't move them.
  boundaries: List<F64>,
}

// Returns none if the role doesn't fit the levels' limits.
pub fn Division.of(audition: Audition, fitted: Estimate, role: Role) -> Division? {
  claim (result is not none) == placement.fits(audition, role)

  final = try placement.final_classes(audition, fitted, role)
  starting = try placement.classes_for(audition, fitted, role)
  Division { final, boundaries: boundaries_between(starting, fitted, role) }
}

// The position of a dancer's level. They have to be registered in the role.
pub fn Division.level_of(self, dancer: DancerNumber) -> Size {
  @final.find_where(class => class.has(dancer)) else panic("everyone in the role has a class")
}

// Within one standard error, there's at least about one chance in six of being on the wrong side.
pub fn Division.is_near_boundary(self, entry: Entry, fitted: Estimate) -> Bool {
  (ability, uncertainty) = (fitted.ability(entry), fitted.uncertainty(entry))
  @boundaries.any(boundary => (ability - boundary).abs() < uncertainty)
}

// A boundary is halfway between the strongest of one class and the weakest of the next.
fn boundaries_between(by_level: [List<DancerNumber>], fitted: Estimate, role: Role) -> List<F64> {
  var boundaries = List<F64>(), strongest_below: F64? = none
  for class in by_level {
    abilities = class.map(dancer => fitted.ability(Entry { dancer, role }))
    weakest = abilities.first() else continue
    if strongest_below is some(below) { boundaries.push((below + weakest) / 2.0) }
    strongest_below = abilities.last()
  }

  boundaries
}
