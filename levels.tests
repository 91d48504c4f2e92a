import ./helpers { ions }

test "arithmetic works on each ion by itself" {
  expect ions(400.0, 7.0, 1300.0) + ions(20.0, 1.0, 50.0) == ions(420.0, 8.0, 1350.0)
  expect ions(400.0, 7.0, 1300.0) - ions(20.0, 1.0, 50.0) * 0.5 == ions(390.0, 6.5, 1275.0)
}

test "each ion has its own field" {
  expect Ion.all.map(ion => ions(400.0, 7.0, 1300.0).get(ion)) == [400.0, 7.0, 1300.0]
}

test "at_most and at_least apply to each ion by itself" {
  bound = ions(420.0, 8.0, 1350.0)
  expect ions(400.0, 9.0, 1300.0).at_most(bound) == ions(400.0, 8.0, 1300.0)
  expect ions(400.0, 9.0, 1300.0).at_least(bound) == ions(420.0, 9.0, 1350.0)
}
