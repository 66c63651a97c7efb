// Plays an ordinary evening, and two with as many people as the limits allow.
import ./evening { Evening }

fn roles_for(at: Int) -> List<Text> {
  if at < 40 { ["leader"] } else if at < 94 { ["follower"] } else { ["leader", "follower"] }
}

fn main() {
  ordinary = Evening {
    roles: List.filled_by(100, at => roles_for(at)),
    teachers: 8,
    levels: 4,
    options: `"required_partners":3`,
    decided: 10,
  }

  if ordinary.play() > 20 { panic("the ordinary evening is too long") }

  crowded = Evening {
    roles: List.filled(500, ["leader", "follower"]),
    teachers: 40,
    levels: 20,
    options: `"couples_per_teacher":10`,
    decided: 481,  // This leaves just one for each of the other levels.
  }

  if crowded.play() > 25 { panic("the crowded evening is too long") }

  // Each dancer is the student of all but two teachers, which is the most that lets them be placed.
  everyone = List.filled_by(500, at => at + 1)
  students = List.filled_by(40, at => everyone.filter(dancer => dancer % 20 != at / 2))
  familiar = Evening { ..crowded, students, decided: 10 }
  if familiar.play() > 30 { panic("the evening with the longest lists is too long") }
}
