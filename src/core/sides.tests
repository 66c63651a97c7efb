import ./round { Round }
import ./samples { audition_of, rated, round_of, songs_of, two_levels }
import ./setup { Level, PartnerCount }

// With one level there's no boundary, so whoever has been seen enough is settled.
fn one_level(required_partners: PartnerCount) -> Setup {
  Setup { name: "Camp", levels: [Level { name: "All" }], required_partners, required_teachers: 1 }
}

fn sides_for(roles: Str, required_partners: PartnerCount, rounds: [Round]) -> Sides {
  audition = audition_of(one_level(required_partners), roles, 1)
  choose(audition, Standings.of(audition, rounds), rounds)
}

// ## Choosing roles

test "someone in both roles takes the one that's short of dancers" {
  expect sides_for("LFFB-", 1, []).leaders == Side { assessed: [1, 4] }
  expect sides_for("LLFB-", 1, []).followers == Side { assessed: [3, 4] }
}

test "once they're settled in one role they take the other, and the settled become helpers" {
  sides = sides_for("LFFB", 1, [round_of([rated(1, (1, 2), (5, 5)), rated(1, (4, 3), (5, 5))])])
  expect sides.leaders == Side { helpers: [1] }
  expect sides.followers == Side { assessed: [4], helpers: [2, 3] }
}

test "if the only useful partner wants the same role, they're switched" {
  // Dancers 1 and 2 are settled as leaders, and each still has to follow the other.
  rounds = songs_of([(1, 3), (1, 4), (2, 3), (2, 4), (5, 1), (5, 2)])
  sides = sides_for("BB--L", 2, rounds)
  expect (sides.followers.assessed, sides.leaders.assessed) is ([1], [2]) | ([2], [1])
}

// ## Crossing over

// Returns who is to lead, once the followers in `due` have had the chance to cross over. Dancers 1
// to 3 have both roles, 4 and 5 lead, and 6 and 7 follow.
fn leaders_after(take called: Sides, due: [DancerNumber], rounds: [Round]) -> List<DancerNumber> {
  audition = audition_of(two_levels(), "BBBLLFF", 2)
  called.followers.assessed.retain(dancer => not due.has(dancer))
  _ = called.cross_over(due, :follower, Standings.of(audition, rounds), audition.setup)
  called.leaders.assessed
}

test "those who are first in line cross over, until everyone has a partner" {
  called = Sides { leaders: Side { assessed: [4] }, followers: Side { assessed: [1, 2, 3, 6, 7] } }
  expect leaders_after(called, [3, 6, 1, 2], []) == [4, 3, 1]
  expect leaders_after(called, [6, 7, 1, 2], []) == [4, 1]
}

test "the only one who would sit out takes a helper's place, unless it's the kept one" {
  called = Sides {
    leaders: Side { assessed: [4], helpers: [5] },
    followers: Side { assessed: [1, 6, 7] },
  }

  expect leaders_after(called, [1], []) == [4, 1]

  // Follower 6 has been rated with one leader, and then with both.
  rounds = songs_of([(4, 6), (1, 6)])
  expect leaders_after(called, [1], rounds[..1]) == [4, 1]
  expect leaders_after(called, [1], rounds) == [4]
}

// Returns who crosses over from `due`, and which followers get a place. Dancers 1 and 2 are settled
// as leaders, 3 has yet to lead, 4 stands by to lead, and 5 to 7 only follow.
fn crossings(due: [DancerNumber]) -> (List<DancerNumber>, List<DancerNumber>) {
  audition = audition_of(one_level(1), "BBBLFFF--", 1)
  so_far = Standings.of(audition, [round_of([rated(1, (1, 8), (5, 5)), rated(1, (2, 9), (5, 5))])])
  var called = Sides { leaders: Side { helpers: [4] } }
  _ = called.cross_over(due, :follower, so_far, audition.setup)
  (called.leaders.assessed, called.followers.assessed)
}

test "those who are being assessed cross first, and then the others while they'd have a partner" {
  expect crossings([2, 1, 3, 5]) == ([3, 2], [1, 5])
  expect crossings([5, 2, 1, 6, 7]) == ([2, 1], [6, 7])
  expect crossings([1, 3, 5]) == ([3], [5])
  expect crossings([5, 1]) == ([1], [5])
  expect crossings([1]) == ([], [])
}
