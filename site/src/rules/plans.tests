import ./samples { floor_with_rug, turn_at }

test "a quarter turn takes a rug from east of the center to south of it" {
  expect floor_with_rug(66, 56, 12, 8).after([turn_at(5, 5, 2, 3)]) == floor_with_rug(56, 66, 8, 12)
}

// Turned back by 30° about (60, 60), the point (71, 61) is at (70.03, 55.37).
test "a cell takes the color of the cell that its middle came from" {
  plan = Plan.painted_by(point => Color(point.at_0 * 256 + point.at_90))
  turned = plan.after([turn_at(5, 5, 2, 1)])
  expect turned.cells[cell_at(71, 61) else panic("it's on the plan")] == Color(71 * 256 + 55)
}

test "turns and then their reverse leave every cell as it was" {
  plan = Plan.painted_by(point => Color(point.at_0 * 256 + point.at_90))
  turns = [turn_at(5, 5, 5, 1), turn_at(11, 6, 5, 7), turn_at(8, 4, 4, 10), turn_at(7, 7, 3, 5)]
  expect plan.after(turns) != plan
  expect plan.after(turns + reversed(turns)) == plan
}

test "the longest list of the largest circles, against the plan's edges, keeps all the floor" {
  corners = [turn_at(5, 5, 5, 1), turn_at(11, 6, 5, 5), turn_at(11, 5, 5, 7), turn_at(5, 6, 5, 11)]
  bare = floor_with_rug(0, 0, 0, 0)
  expect bare.after(List.filled_by(longest_list, index => corners[index % 4])) == bare
}

test "a visible difference takes a square foot of plainly different color" {
  bare = floor_with_rug(0, 0, 0, 0)
  expect bare.is_visibly_unlike(floor_with_rug(0, 0, 12, 12))
  expect not bare.is_visibly_unlike(floor_with_rug(0, 0, 14, 10))
  expect not bare.is_visibly_unlike(floor_with_rug(0, 0, 99, 99, color: Color(0xe0e0e0)))

  // These differ from white by 100 and by 99.
  expect bare.is_visibly_unlike(floor_with_rug(0, 0, 12, 12, color: Color(0xdededd)))
  expect not bare.is_visibly_unlike(floor_with_rug(0, 0, 99, 99, color: Color(0xdedede)))
}

expect cell_at(0, 0) == 0 and cell_at(191, 131) == cell_count - 1
expect cell_at(-1, 5) is none and cell_at(192, 5) is none and cell_at(5, 132) is none
