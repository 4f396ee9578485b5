test "a family is the colors that a blend can join, by way of those that there are" {
  colors: List<Color> = [:green, :gold, :gray, :blue, :peacock, :black]
  (blend, expected) = each(
    (none, "black blue gold gray green peacock"),
    (some(2), "black gray, blue gold green peacock"),
    (some(1), "black gray, blue green peacock, gold"),
  )

  families = Palette(blend).families(colors)
  expect families
      .map(family => family.map(color => color.name).sorted().join(" "))
      .sorted()
      .join(", ")
    == expected
}
