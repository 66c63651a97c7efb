import ./setup { Headcount, Share }

fn level(share: Share, min_per_role: Headcount = 1, max_per_role: Headcount = 500) -> Level {
  Level { name: "Level", share, min_per_role, max_per_role }
}

test "places follow the shares, and a tie goes to the lower level" {
  expect sizes_for([level(1), level(2), level(1)], 40) == [10, 20, 10]
  expect sizes_for([level(1), level(1), level(1)], 50) == [17, 17, 16]
  expect sizes_for([level(3), level(1)], 500) == [375, 125]
}

test "limits come before shares" {
  expect sizes_for([level(10), level(1, 6)], 20) == [14, 6]
  expect sizes_for([level(10, 0, 8), level(1), level(1)], 20) == [8, 6, 6]
  expect sizes_for([level(1, 0), level(1, 0)], 0) == [0, 0]
}

test "too few or too many dancers can't be divided" {
  levels = [level(1, 2, 3), level(1, 2, 3)]
  count = each(0..9)
  expect (sizes_for(levels, count) is not none) == (4 <= count <= 6)
}

test "the weakest dancers go to the first level" {
  expect divide([level(1), level(2)], [6, 2, 5, 1, 4, 3]) == [[6, 2], [5, 1, 4, 3]]
}
