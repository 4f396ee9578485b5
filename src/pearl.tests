test "the hues close into a wheel, and the neutrals don't" {
  expect Color.peacock.steps_to(:blue) == 1 and Color.peacock.steps_to(:green) == 1
  expect Color.green.steps_to(:aubergine) == 3 and Color.green.steps_to(:cherry) == 4
  expect Color.silver.steps_to(:black) == 2
  expect Color.silver.steps_to(:peacock) is none
}

test "only the same color is no steps away, and steps are the same both ways" {
  (a, b) = (each(Color.all), each(Color.all))
  expect (a.steps_to(b) == 0) == (a == b)
  expect a.steps_to(b) == b.steps_to(a)
}

test "every two colors are the right number of steps apart" {
  chart = Color.all.map(a => {
    steps = Color.all.map(b => if a.steps_to(b) is some(count) { "{count}" } else { "-" })
    "{steps.join(" ")} {a.name}"
  })

  expect chart.join("\n") == """
    0 1 2 3 4 3 2 1 - - - peacock
    1 0 1 2 3 4 3 2 - - - green
    2 1 0 1 2 3 4 3 - - - pistachio
    3 2 1 0 1 2 3 4 - - - gold
    4 3 2 1 0 1 2 3 - - - bronze
    3 4 3 2 1 0 1 2 - - - cherry
    2 3 4 3 2 1 0 1 - - - aubergine
    1 2 3 4 3 2 1 0 - - - blue
    - - - - - - - - 0 1 2 silver
    - - - - - - - - 1 0 1 gray
    - - - - - - - - 2 1 0 black
    """
}
