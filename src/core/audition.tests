import ./samples { audition_of, follower, leader, two_levels }
import ./setup { Level }

test "people are numbered from 1 until there's no room" {
  var audition = Audition { setup: Setup { name: "Camp", levels: [Level { name: "All" }] } }
  dancer = Dancer { name: "Dee", roles: [:leader] }
  for number in 1..=500 { expect audition.add_dancer(dancer) == some(number) }
  expect audition.add_dancer(dancer) is none and audition.dancers.size == 500

  teacher = Teacher { name: "Tom", is_watching: true }
  for number in 1..=40 { expect audition.add_teacher(teacher) == some(number) }
  expect audition.add_teacher(teacher) is none and audition.teachers.size == 40
}

// Dancer 1 is decided in both roles, and dancer 2 as a leader.
fn decided_audition() -> Audition {
  var audition = audition_of(two_levels(), "BL", 1)
  for (entry, level) in [(leader(1), "Upper"), (follower(1), "Upper"), (leader(2), "Upper")] {
    audition.decisions[entry] = Decision { level }
  }

  audition
}

test "leaving a role ends that decision for good, and no other" {
  var audition = decided_audition()
  both = Dancer { name: "A new name", roles: [:follower, :leader] }
  audition.change_dancer(1, both)
  expect audition.decisions == decided_audition().decisions

  audition.change_dancer(1, Dancer { name: "Dee", roles: [:follower] })
  audition.change_dancer(1, both)
  expect audition.decisions.keys() == [follower(1), leader(2)]
}

test "decisions follow their level's name into a new setup, which has to have it" {
  var audition = decided_audition()
  expect audition.decided_level(leader(1)) == 1 and audition.decided_level(follower(2)) is none

  renamed = Setup { name: "Camp", levels: [Level { name: "Lower" }, Level { name: "upper" }] }
  expect not audition.change_setup(renamed) and audition == decided_audition()

  reordered = Setup { name: "Camp", levels: [Level { name: "Upper" }, Level { name: "Top" }] }
  expect audition.change_setup(reordered) and audition.setup == reordered
  expect audition.decided_level(leader(1)) == 0
}
