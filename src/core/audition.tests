import ./setup { Level }

test "people are numbered from 1 until there's no room" {
  var audition = Audition { setup: Setup { name: "Camp", levels: [Level { name: "All" }] } }
  dancer = Dancer { name: "Dee", roles: [:leader] }
  for number in 1..=500 { expect audition.add_dancer(dancer) == some(number) }
  expect audition.add_dancer(dancer) is none and audition.dancers.size == 500

  teacher = Teacher { name: "Tom", is_watching: true }
  for number in 1..=40 { expect audition.add_teacher(teacher) == some(number) }
  expect audition.add_teacher(teacher) is none and audition.teachers.size == 40
}
