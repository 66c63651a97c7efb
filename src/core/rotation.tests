import ./round { Couple }

fn after(turns: Turns) -> Round { Round.of([], turns.due, []) else panic("it's valid") }

test "sitting out goes round in order" {
  var rounds = List<Round>()
  for _ in 0..4 {
    rounds.push(after(take_turns([1, 2, 3, 4, 5], :leader, 3, rounds)))
  }

  expect rounds.map(round => round.sitting_out()) == [[1, 2], [3, 4], [5, 1], [2, 3]]
}

test "a latecomer sits out once, and doesn't have to catch up" {
  var rounds = List<Round>()
  for _ in 0..6 { rounds.push(after(take_turns([1, 2], :leader, 1, rounds))) }
  for _ in 0..3 {
    rounds.push(after(take_turns([1, 2, 3], :leader, 2, rounds)))
  }

  expect rounds[6..].map(round => round.sitting_out()[0]) == [3, 1, 2]
}

test "crossing over is a turn off only in the role that was missed, and keeps its place in line" {
  // Dancer 2 led when it was their turn off as a follower.
  round = Round.of([Couple { leader: 2, follower: 4 }], [1, 2, 3], []) else panic("it's valid")
  expect round.sitting_out() == [1, 3]
  expect take_turns([1, 2, 3, 4], :follower, 0, [round]).due == [4, 1, 2, 3]
  expect take_turns([1, 2, 3, 4], :leader, 0, [round]).due == [2, 4, 1, 3]
}

type Places = Int where 0 <= it <= 8

test "nobody sits out twice more than another, however the places vary" (all_places: List<Places>) {
  var rounds = List<Round>(), counts = List.filled(7, 0)
  for places in all_places {
    turns = take_turns([3, 1, 4, 7, 5, 2, 6], :leader, places, rounds)
    for dancer in turns.due { counts[dancer - 1] += 1 }
    rounds.push(after(turns))
    expect counts.all(count => counts.all(other => count <= other + 1))
  }
}
