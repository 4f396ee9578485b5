test "the hues close into a wheel, and the neutrals don't" {
  expect Color.peacock.steps_to(:blue) == 1 and Color.peacock.steps_to(:green) == 1
  expect Color.green.steps_to(:aubergine) == 3 and Color.green.steps_to(:cherry) == 4
  expect Color.silver.steps_to(:black) == 2
  expect Color.silver.steps_to(:peacock) is none
}

test "only the same color is no steps away, and steps are the same both ways" {
  (a, b) = (each(Color.all), each(Color.all))
  expect (a.steps_to(b) == 0) == (a == b)
  expect a.steps_to(b) == b.steps_to(a)
}
