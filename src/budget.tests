test "a path that fits keeps its folders" {
  expect share([3, 5], 4, room: 14) == some([3, 5])
  expect share([3, 5], 4, room: 20) == some([3, 5])
}

test "the longest folders are cut first, and leave the file room to spare" {
  expect share([3, 200, 100], 10, room: 100) == some([3, 36, 36])
}

test "a very long file name is cut before ordinary folders are" {
  expect share([8, 20], 250, room: 100) == some([8, 20])
}

test "folders go down to one letter before a path is impossible" {
  expect share([9, 9], 9, room: 5) == some([1, 1])
  expect share([9, 9], 9, room: 4) is none
}
