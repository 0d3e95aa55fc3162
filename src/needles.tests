import ./helpers { back, front }

expect "{front(3)} {back(12)}" == "f3 b12"

test "a positive rack slides the back bed to the right" {
  expect back(1).facing(2, 10) == front(3)
  expect front(3).facing(2, 10) == back(1)
}

test "a needle that sticks out past the other bed faces nothing" {
  expect front(2).facing(2, 10) is none
  expect back(9).facing(2, 10) is none
}
