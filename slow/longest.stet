// Plays the largest evening that the limits allow, which has 80,000 ratings and takes about a
// minute.
import ../test/evening { Evening }

fn main() {
  // Nearly everyone stays near one of the 19 boundaries, so this runs to the limit on rounds.
  longest = Evening {
    roles: List.filled(500, ["leader", "follower"]),
    teachers: 40,
    levels: 20,
    options: `"required_partners":50,"required_teachers":40,"couples_per_teacher":10,"max_songs":200`,
    decided: 481,
  }

  if longest.play() != 200 { panic("the evening stopped short") }
}
